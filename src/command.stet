// Parses a request, and checks the range of each number in it.
import ./clock { Time }
import ./refusal { Refusal }

pub type Command = status | advance(seconds: Time) | reset(now: Time)

type Verb = status | advance | reset

pub fn parse(line: [u8]) -> Command fails Refusal {
  text = line.utf8_lossy()
  words = text.words().list()
  verb = Verb.from_name(words.first() else "") else fail Refusal.unknown_command
  match (verb, words[1..]) {
    (:status, []) => :status
    (:advance, [seconds]) => :advance(parse_time(seconds))
    (:reset, []) => :reset(0)
    (:reset, [now]) => :reset(parse_time(now))
    else => fail Refusal.bad_arguments
  }
}

fn parse_time(word: Str) -> Time {
  Time.of(word.to_int() else fail Refusal.bad_time) else fail Refusal.bad_time
}
