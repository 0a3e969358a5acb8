// Parses a request, and checks the range of each number in it.
import ./angle { Azimuth, Elevation }
import ./clock { Time }
import ./mount { CarrierSeconds }
import ./pass { Pass, Point, Priority }
import ./refusal { Refusal }
import ./skyline { Obstacle, Skyline }
import ./wind { WindSpeed }

const max_name_size = 64

pub type Command =
  | status
  | advance(seconds: Time)
  | reset(now: Time)
  | book(pass: Frozen<Pass>)
  | cancel(name: Text)
  | passes
  | set_skyline(skyline: Frozen<Skyline>)
  | set_wind(speed: WindSpeed)
  | set_carrier(seconds: CarrierSeconds)
  | gaps(from: Time, until: Time)
  | timeline(from: Time, until: Time)
  | plan(name: Text)

type Verb =
  | status
  | advance
  | reset
  | pass
  | cancel
  | passes
  | skyline
  | wind
  | carrier
  | gaps
  | timeline
  | plan

// Only a plain status is sure to be quick. This is asked of the line and not of its command, since
// parsing a long pass takes time too.
pub fn may_be_slow(line: [u8]) -> Bool { line != Verb.status.name }

// This takes the line, so that a request doesn't hold that memory while it waits for its turn.
pub fn parse(take line: List<u8>) -> Command fails Refusal {
  text = line.utf8_lossy()
  words = text.words().list()
  verb = Verb.from_name(words.first() else "") else fail Refusal.unknown_command
  match (verb, words[1..]) {
    (:status, []) => :status
    (:advance, [seconds]) => :advance(parse_time(seconds))
    (:reset, []) => :reset(0)
    (:reset, [now]) => :reset(parse_time(now))
    (:pass, [name, ..]) => :book(Frozen.of(parse_pass(parse_name(name), words[2..])))
    (:cancel, [name]) => :cancel(parse_name(name))
    (:passes, []) => :passes
    (:skyline, obstacles) =>
      :set_skyline(Frozen.of(Skyline.new(obstacles.map(word => parse_obstacle(word)))))
    (:wind, [speed]) => :set_wind(parse_wind_speed(speed))
    (:carrier, [seconds]) => :set_carrier(parse_carrier_seconds(seconds))
    (:gaps, [from, until]) => :gaps(parse_time(from), parse_time(until))
    (:timeline, [from, until]) => :timeline(parse_time(from), parse_time(until))
    (:plan, [name]) => :plan(parse_name(name))
    else => fail Refusal.bad_arguments
  }
}

fn parse_pass(name: Str, words: [Str]) -> Pass {
  priority = words.first()?.strip_prefix("priority=")
    else return Pass.new(name, words.map(word => parse_point(word)))
  number = parse_priority(priority)
  Pass.new(name, words[1..].map(word => parse_point(word)), number)
}

fn parse_priority(word: Str) -> Priority {
  Priority.of(word.to_int() else fail Refusal.bad_priority) else fail Refusal.bad_priority
}

fn parse_time(word: Str) -> Time {
  Time.of(word.to_int() else fail Refusal.bad_time) else fail Refusal.bad_time
}

fn parse_wind_speed(word: Str) -> WindSpeed {
  WindSpeed.of(word.to_int() else fail Refusal.bad_wind) else fail Refusal.bad_wind
}

fn parse_carrier_seconds(word: Str) -> CarrierSeconds {
  CarrierSeconds.of(word.to_int() else fail Refusal.bad_carrier) else fail Refusal.bad_carrier
}

fn parse_azimuth(word: Str) -> Azimuth {
  Azimuth.of(angle.parse(word) else fail Refusal.bad_azimuth) else fail Refusal.bad_azimuth
}

fn parse_elevation(word: Str) -> Elevation {
  Elevation.of(angle.parse(word) else fail Refusal.bad_elevation) else fail Refusal.bad_elevation
}

fn parse_name(word: Str) -> Str {
  is_name = 1 <= word.size <= max_name_size
    and (word[0].is_letter() or word[0].is_digit())
    and word.bytes.all(byte => byte.is_letter() or byte.is_digit() or byte is '_' | '-')
  if not is_name { fail Refusal.bad_name }
  word
}

fn parse_point(word: Str) -> Point {
  [time, azimuth, elevation] = word.split(',').list() else fail Refusal.bad_point
  Point {
    time: parse_time(time),
    azimuth: parse_azimuth(azimuth),
    elevation: parse_elevation(elevation),
  }
}

fn parse_obstacle(word: Str) -> Obstacle {
  [from, to, height] = word.split(',').list() else fail Refusal.bad_obstacle
  Obstacle { from: parse_azimuth(from), to: parse_azimuth(to), height: parse_elevation(height) }
}
