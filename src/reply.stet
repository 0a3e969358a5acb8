// The text of each reply. A reply is any number of rows, and then a line that begins with "ok".
import ./mount { Mount }

pub fn status(mount: Mount) -> Text { "ok time={mount.now}\n" }

pub fn passes(mount: Mount) -> Text {
  rows = mount.schedule.passes.map(pass => "pass {pass.name} {pass.start} {pass.end()}\n")
  "{rows.join("")}ok passes={rows.size}\n"
}
