// Makes up callers' requests, and asks the plain model what the reply to each should be.
//
// Angles are multiples of half a degree, so that they often touch a limit, an obstacle's edge or
// the edge of the beam.
import random { Rng }
import ./model { Flight, Model, Shed, Spot, degrees }

// The tests at the end of this file check what the runs from the seeds below this one reach.
pub const known_seeds = 40

const requests_drawn = 60
const timeline_seconds = 100

// What a run's requests are drawn from. Rivals are short passes that compete for a slower dish.
pub table Mix | has_priorities: Bool | has_carriers: Bool | has_rivals: Bool {
  plain       | false                | false              | false
  priorities  | true                 | false              | false
  carriers    | true                 | true               | false
  rivals      | true                 | false              | true
}

// For a refusal, `reply` ends with its code.
pub data Exchange { request: Text, reply: Text }

// `options` are for the server, and `models` has the model as each drawn request left it.
pub data Run { options: List<Text>, exchanges: List<Exchange> = [], models: List<Model> = [] }

// Draws a mount and its requests, and asks for the status and the timeline after each.
pub fn Run.new(mix: Mix, seed: u64) -> Run {
  var rng = random.new(seed)
  var model = some_mount(edit rng, mix)
  var run = Run { options: options_for(model) }
  for _ in 0..requests_drawn {
    drawn = some_exchange(edit rng, edit model, mix)
    (from, until) = (model.now + 1, model.now + timeline_seconds)
    run.exchanges.append([
      drawn,
      Exchange { request: "status", reply: model.status() },
      Exchange { request: "timeline {from} {until}", reply: model.timeline(from, until) },
    ])
    run.models.push(model)
  }

  run
}

fn one_of(edit rng: Rng, choices: [Int]) -> Int { choices[rng.below(choices.size)] }

fn some_mount(edit rng: Rng, mix: Mix) -> Model {
  slowdown = if mix.has_rivals { 5 } else { 1 }  // So that the dish has to leave well ahead.
  Model {
    limit: one_of(edit rng, [180_000, 200_500, 270_000, 360_000, 540_000, 720_000]),
    azimuth_speed: one_of(edit rng, [11_500, 12_000, 30_000, 90_000]) / slowdown,
    elevation_speed: one_of(edit rng, [2500, 3000, 20_000]),
  }
}

fn options_for(model: Model) -> List<Text> {
  [
    "--twist-limit",
    degrees(model.limit),
    "--azimuth-speed",
    degrees(model.azimuth_speed),
    "--elevation-speed",
    degrees(model.elevation_speed),
  ]
}

// The satellite mostly turns one way, so that it often has to be unwound, at up to 12.5° a second.
fn book(edit rng: Rng, edit model: Model, name: Str, priority: Int?) -> Exchange {
  free_from = model.flights.last()?.end() else model.now
  start = if priority is none {
    one_of(edit rng, [model.now, free_from, free_from]) + one_of(edit rng, [0, 0, 1, 40])
  } else {
    latest = max(model.flights.last()?.start else 0, model.now)
    one_of(edit rng, [model.now, latest]) + one_of(edit rng, [0, 0, 1, 5, 20, 40])
  }

  drift = one_of(edit rng, [-1, 1])
  var spot = Spot { bearing: rng.below(72) * 5000, elevation: rng.below(19) * 5000 }
  var spots: List<Spot> = [spot], points: List<Text> = [point(start, spot)]
  for _ in 0..one_of(edit rng, [1, 2, 5, 15, 40]) {
    seconds = one_of(edit rng, [1, 2, 2, 7, 14, 14])
    turn = drift * one_of(edit rng, [-5000, 0, 500, 5000, 10_000, 12_000, 12_000, 12_500])
    fastest = model.elevation_speed
    wanted =
      one_of(edit rng, [-1, 1]) * one_of(edit rng, [0, 500, fastest, fastest + 500, fastest + 1000])
    climb = if 0 <= spot.elevation + wanted * seconds <= 90_000 { wanted } else { 0 }
    for _ in 0..seconds {
      spot = Spot { bearing: spot.bearing + turn, elevation: spot.elevation + climb }
      spots.push(spot)
    }

    points.push(point(start + spots.size - 1, spot))
  }

  reply = model.book(Flight { name, priority, start, spots })
  if priority is some(number) { points.insert(0, "priority={number}") }
  Exchange { request: "pass {name} {points.join(" ")}", reply }
}

// Books a short pass that climbs, and starts soon. A few of these compete for every second.
fn book_rival(edit rng: Rng, edit model: Model) -> Exchange {
  (name, priority) = ("p{rng.below(16)}", 1 + rng.below(5))
  (start, bearing) = (model.now + rng.below(40), rng.below(8) * 45_000)
  spots = List.filled_by(2 + rng.below(20), i => Spot { bearing, elevation: 20_000 + 2500 * i })
  flight = Flight { name, priority, start, spots }
  points = "{point(start, spots[0])} {point(flight.end(), spots[spots.size - 1])}"
  Exchange { request: "pass {name} priority={priority} {points}", reply: model.book(flight) }
}

fn point(time: Int, spot: Spot) -> Text {
  "{time},{degrees(spot.bearing.floor_mod(360_000))},{degrees(spot.elevation)}"
}

fn build(edit rng: Rng, edit model: Model) -> Exchange {
  var sheds = List<Shed>()
  for _ in 0..rng.below(5) {
    from = rng.below(73) * 5000
    to = (from + one_of(edit rng, [0, 500, 20_000, 150_000])) % 360_500
    sheds.push(Shed { from, to, height: rng.below(19) * 5000 })
  }

  model.build(sheds)
  words = sheds.map(it => "{degrees(it.from)},{degrees(it.to)},{degrees(it.height)}")
  Exchange { request: "skyline {words.join(" ")}", reply: "ok" }
}

// Priorities are often equal, so that ties have to be settled.
fn some_priority(edit rng: Rng) -> Int? {
  if rng.below(8) == 0 { none } else { one_of(edit rng, [1, 1, 2, 2, 5, 9]) }
}

fn carrier(edit rng: Rng, edit model: Model) -> Exchange {
  seconds = one_of(edit rng, [-1, 0, 1, 2, 10, 20, 40, 300, 600, 600, 601])
  request = "carrier {seconds}"
  if seconds < 0 or seconds > 600 { return Exchange { request, reply: "error bad_carrier" } }
  model.carrier_seconds_left = seconds
  Exchange { request, reply: "ok until={model.now + seconds}" }
}

fn some_exchange(edit rng: Rng, edit model: Model, mix: Mix) -> Exchange {
  if mix.has_rivals and rng.below(3) != 0 { return book_rival(edit rng, edit model) }
  if mix.has_carriers and rng.below(8) == 0 { return carrier(edit rng, edit model) }
  if mix.has_priorities and rng.below(3) == 0 {
    name = "p{rng.below(8)}"
    priority = some_priority(edit rng)
    return book(edit rng, edit model, name, priority)
  }

  name = "p{rng.below(if mix.has_priorities { 8 } else { 4 })}"
  match rng.below(16) {
    0..=3 => book(edit rng, edit model, name, none)
    4 => Exchange { request: "cancel {name}", reply: model.cancel(name) }
    5 => Exchange { request: "passes", reply: model.passes() }
    6 => build(edit rng, edit model)
    7 => {
      // A gale is usually brief, or the dish would seldom be out of its stow.
      model.blow(one_of(edit rng, if model.wind >= 70 { [0, 49, 49, 50] } else { [0, 50, 69, 70] }))
      Exchange { request: "wind {model.wind}", reply: "ok" }
    }
    8..=10 => Exchange { request: "plan {name}", reply: model.plan(name) }
    11 => {
      from = model.now + one_of(edit rng, [0, 1, 30])
      until = from + one_of(edit rng, [1, 50, 400])
      Exchange { request: "gaps {from} {until}", reply: model.gaps(from, until) }
    }
    else => {
      seconds = one_of(edit rng, [0, 1, 2, 5, 10, 10, 20, 20, 40, 290])
      for _ in 0..seconds { model.tick() }
      Exchange { request: "advance {seconds}", reply: "ok time={model.now}" }
    }
  }
}

fn known_runs(mix: Mix) -> List<Run> {
  List.filled_by(known_seeds, seed => Run.new(mix, u64(seed)))
}

fn replies_in(runs: [Run]) -> Text {
  runs.flat_map(run => run.exchanges.map(it => "{it.reply}\n")).join("")
}

// Whether an overruled pass would have called, in any of the statuses or timelines.
fn Run.reaches_overruled_call(self) -> Bool {
  @models.any(it => it.ignores_a_call_before(it.now + timeline_seconds))
}

test "the known seeds reach every mode, every reason for a gap and the rarer plans" {
  replies = replies_in(known_runs(:plain))
  for mode in "idle preparing tracking unwinding stowing stowed".words() {
    expect replies.contains("mode={mode}")
  }

  for reason in "no_pass wind skyline unwinding slewing".words() {
    expect replies.contains("outage={reason}") and replies.contains(" {reason}\n")
  }

  for part in ["transmitter=on", "signal=12.0", "unwinds=0", "unwinds=2", "overlap", "name_taken"] {
    expect replies.contains(part)
  }
}

test "with priorities, the known seeds reach passes that share the dish" {
  replies = replies_in(known_runs(:priorities))
  for part in [" busy\n", "stretches=4", "unwinds=1", "mode=unwinding", "mode=stowed", "overlap"] {
    expect replies.contains(part)
  }

  expect replies.contains("outage=handover") and replies.contains(" handover\n")
}

test "the known seeds reach a carrier in each kind of gap but a stow" {
  replies = replies_in(known_runs(:carriers))
  for reason in "no_pass skyline handover unwinding slewing".words() {
    expect replies.contains("transmitter=carrier outage={reason}")
  }

  expect replies.contains("bad_carrier") and not replies.contains("transmitter=carrier outage=wind")
}

test "with rivals, the known seeds reach overruled passes and many handovers" {
  runs = known_runs(:rivals)
  replies = replies_in(runs)
  for part in ["outage=handover", " busy\n", "stretches=6"] { expect replies.contains(part) }
  expect runs.count(run => run.reaches_overruled_call()) >= 5
}
