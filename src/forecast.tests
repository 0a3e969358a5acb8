// Generated passes and weather, checked against plain models that share no code with the mount.
import ./dish { Limits }
import ./link { Outage }
import ./mount { CarrierSeconds }
import ./pass { Pass, Point }
import ./skyline { Obstacle, Skyline }

// Angles here are multiples of 10°, so that paths often touch a limit or an obstacle's edge.
type Tens = Int where 0 <= it <= 36
type Height = Int where 0 <= it <= 9
type Turn = Int where -17 <= it <= 18
type Limit = Int where 18 <= it <= 72
type Pause = Int where 1 <= it <= 40

// The satellite turns by `turn` at 10° a second, and then moves to `height` over `pause` seconds.
data Move { turn: Turn, height: Height, pause: Pause }
data Track { azimuth: Tens, first: Move, more: List<Move> }

fn Track.moves(self) -> List<Move> { [@first] + copy @more.first_items(12) }

fn Track.pass(self, name: Str, start: Time) -> Frozen<Pass> {
  var point = Point { time: start, azimuth: @azimuth * 10_000, elevation: @first.height * 10_000 }
  var points: List<Point> = [point]
  for move in @moves() {
    point.time += max(move.turn.abs(), 1)
    point.azimuth = (point.azimuth + move.turn * 10_000).floor_mod(360_000)
    points.push(point)
    point.time += move.pause
    point.elevation = move.height * 10_000
    points.push(point)
  }

  Frozen.of(Pass.new(name, points))
}

fn new_mount(limit: Limit) -> Mount {
  Mount.new(Limits { twist: limit * 10_000, azimuth_speed: 12_000, elevation_speed: 5000 }, 0)
}

// Tries every way to follow a track. `cost` has the fewest unwinds that reach each twist.
fn fewest_unwinds(track: Track, limit: Limit) -> Int {
  var cost = Map<Int, Int>(), azimuth: Int = track.azimuth
  for twist in -limit..=limit {
    if (twist - azimuth) % 36 == 0 { cost[twist] = 0 }
  }

  for move in track.moves() {
    for _ in 0..move.turn.abs() {
      azimuth += move.turn.sign()
      after_unwinding = (cost.values().min() else panic("some twist faces each azimuth")) + 1
      var next = Map<Int, Int>()
      for twist in -limit..=limit {
        if (twist - azimuth) % 36 != 0 { continue }
        next[twist] = min(cost.get(twist - move.turn.sign()) else after_unwinding, after_unwinding)
      }

      cost = next
    }
  }

  cost.values().min() else panic("some twist faces each azimuth")
}

test "each pass has the fewest unwinds possible" (earlier: Track, track: Track, limit: Limit) {
  var mount = new_mount(limit)
  mount.book(earlier.pass("earlier", 10))
  mount.book(track.pass("later", 1000))
  for (name, expected) in [("earlier", earlier), ("later", track)] {
    legs = plan(mount, name).legs.list
    expect legs.count(leg => leg.kind is :begin) == 1
    expect legs.count(leg => leg.kind is :unwind) == fewest_unwinds(expected, limit)
  }
}

test "a satellite that circles four times from north takes four unwinds" {
  half_turn = Move { turn: 18, height: 3, pause: 1 }
  track = Track { azimuth: 0, first: half_turn, more: List.filled(7, half_turn) }
  var mount = new_mount(27)
  mount.book(track.pass("a", 10))
  expect fewest_unwinds(track, 27) == 4
  expect plan(mount, "a").legs.list.count(leg => leg.kind is :unwind) == 4
}

type Wind = calm | fresh | gale
data Shed { from: Tens, to: Tens, height: Height }

type Step =
  | book(Pause, Track)
  | cancel_next
  | build(List<Shed>)
  | blow(Wind)
  | carrier(CarrierSeconds)
  | wait(Pause)

fn is_hidden(sheds: [Shed], twist: Int, elevation: Int) -> Bool {
  sheds.any(shed => {
    to = if shed.to < shed.from { shed.to + 36 } else { shed.to }
    elevation < shed.height * 10_000 and [0, 360_000].any(turn => {
      shed.from * 10_000 <= twist.floor_mod(360_000) + turn <= to * 10_000
    })
  })
}

// Runs the mount a second at a time, and compares what it does with what was predicted.
fn watch(edit mount: Mount, seconds: Int, limit: Limit, sheds: [Shed]) {
  predicted = gaps_between(mount, mount.now, mount.now + seconds).list
  for _ in 0..seconds {
    outage: Outage? = link.outage(mount)
    gaps_now = predicted.filter(gap => gap.from <= mount.now < gap.until)
    expect gaps_now.size <= 1 and gaps_now.first()?.outage == outage

    (before, was_transmitting) = (mount.dish, link.transmitter(mount) is not :off)
    mount.advance(1)
    (turn, climb) = (mount.dish.twist - before.twist, mount.dish.elevation - before.elevation)
    expect mount.dish.twist.abs() <= limit * 10_000
    expect turn.abs() <= 12_000 and climb.abs() <= 5000
    if not was_transmitting { continue }
    for tenth in 0..=10 {
      expect not is_hidden(
        sheds,
        before.twist + turn * tenth / 10,
        before.elevation + climb * tenth / 10,
      )
    }
  }
}

test "whatever callers do, the mount is safe and does as predicted" (
  limit: Limit,
  steps: List<Step>,
) {
  var mount = new_mount(limit), sheds = List<Shed>()
  for i, step in steps.first_items(20) {
    match step {
      :book(pause, track) => {
        free_from = mount.schedule.bookings.last()?.pass.end() else mount.now
        mount.book(track.pass("pass-{i}", free_from + pause - 1))
      }
      :cancel_next => if mount.schedule.bookings.first() is some(next) {
        mount.cancel(copy next.pass.name)
      }
      :build(built) => {
        sheds = built
        mount.set_skyline(Frozen.of(Skyline.new(sheds.map(shed => Obstacle {
          from: shed.from * 10_000,
          to: shed.to * 10_000,
          height: shed.height * 10_000,
        }))))
      }
      :blow(wind) => mount.set_wind(match wind {
        :calm => 0
        :fresh => 60
        :gale => 70
      })
      :carrier(seconds) => mount.set_carrier(seconds)
      :wait(pause) => watch(edit mount, pause * 10, limit, sheds)
    }

    watch(edit mount, 30, limit, sheds)
  }
}
