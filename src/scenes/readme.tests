// The examples in README.md.
import server/scenarios
import ../main { with_server }
import ./client { ask }

const readme: [u8] = embed "../../README.md"

test "the examples in README.md run as shown, one after another" with scenarios {
  text = readme.utf8_lossy()
  examples = text.split_text("\n\n").filter(paragraph => paragraph.starts_with("    > "))
  expect not examples.is_empty()
  with_server(() => {
    for exchange in examples.join("\n").trim_prefix("    > ").split_text("\n    > ") {
      lines = exchange.lines().map(line => line.trim())
      expect (lines[0], ask(lines[0])) == (lines[0], lines[1..].join("\n"))
    }
  })
}
