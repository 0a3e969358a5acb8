// The text of each reply. A reply is any number of rows, and then a line that begins with "ok".
import ./angle
import ./forecast { Plan }
import ./gaps { Gaps }
import ./link
import ./mount { Mount }
import ./timeline { Timeline }

// Stands for a value that doesn't exist at the moment.
const absent = "-"

pub fn status(mount: Mount) -> Text {
  fields: List<Text> = [
    "time={mount.now}",
    "mode={mount.mode().name}",
    "pass={mount.reported()?.name else absent}",
    "azimuth={angle.format(mount.dish.azimuth())}",
    "elevation={angle.format(mount.dish.elevation)}",
    "twist={angle.format(mount.dish.twist)}",
    "pointing_error={link.pointing_error(mount).map(error => angle.format(error)) else absent}",
    "signal={link.signal(mount).map(decibels => decibels.to_fixed(1)) else absent}",
    "transmitter={link.transmitter(mount).name}",
    "outage={link.outage(mount).map(outage => outage.name) else absent}",
    "wind={mount.wind.speed}",
  ]

  "ok {fields.join(" ")}\n"
}

pub fn passes(mount: Mount) -> Text {
  rows = mount.schedule.bookings.map(booking => {
    pass = booking.pass
    priority = pass.priority.map(number => " priority={number}") else ""
    "pass {pass.name} {pass.start} {pass.end()}{priority}\n"
  })

  "{rows.join("")}ok passes={rows.size}\n"
}

pub fn gaps(gaps: Gaps) -> Text {
  var text = ""
  add_gap_rows(edit text, gaps)
  text.add("ok {gap_totals(gaps)}\n")
  text
}

pub fn timeline(timeline: Timeline) -> Text {
  rows = timeline.list.map(it => "follow {it.name} {it.from} {it.until} {it.covered}\n")
  "{rows.join("")}ok stretches={rows.size} covered={timeline.covered()}\n"
}

// This can run to megabytes, so it's built in one text.
pub fn plan(plan: Plan) -> Text {
  var text = ""
  for leg in plan.legs.list {
    text.add("{leg.kind.name} {leg.time} {angle.format(leg.twist)}\n")
  }

  add_gap_rows(edit text, plan.gaps)
  unwinds = plan.legs.list.count(leg => leg.kind is :unwind)
  covered = plan.seconds - plan.gaps.seconds()
  text.add("ok unwinds={unwinds} {gap_totals(plan.gaps)} covered={covered}\n")
  text
}

fn add_gap_rows(edit text: Text, gaps: Gaps) {
  for gap in gaps.list { text.add("gap {gap.from} {gap.until} {gap.outage.name}\n") }
}

fn gap_totals(gaps: Gaps) -> Text { "gaps={gaps.list.size} lost={gaps.seconds()}" }
