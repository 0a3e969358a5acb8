// A slow, plain mount, written from README.md and NOTES.md, which gives the reply to each request.
// It imports nothing from the real one, so that a slip there can't change both.

// Angles are thousandths of a degree.
const turn = 360_000
const up = 90_000

// `bearing` keeps counting past north.
pub data Spot { bearing: Int, elevation: Int }
pub data Shed { from: Int, to: Int, height: Int }

// `spots` has where the satellite is at each second, from `start` to the end. It's up from the
// first of `clear_seconds` through the last.
pub data Flight {
  name: Text,
  priority: Int?,
  start: Int,
  spots: List<Spot>,
  clear_seconds: List<Int> = [],
}

pub fn Flight.end(self) -> Int { @start + @spots.size - 1 }

// These are for a flight that's up at some time.
fn Flight.rise(self) -> Int { @clear_seconds[0] }

fn Flight.set(self) -> Int { @clear_seconds[@clear_seconds.size - 1] + 1 }

// The dish follows the named flight at a twist of its bearing plus `offset`. `row` is for a plan.
pub data Way { name: Text, offset: Int, row: Text, is_unwinding: Bool }

pub data Model {
  limit: Int,
  azimuth_speed: Int,
  elevation_speed: Int,
  now: Int = 0,
  dish: Spot = Spot { bearing: 0, elevation: up },
  flights: List<Flight> = [],
  sheds: List<Shed> = [],
  wind: Int = 0,
  calm_seconds_needed: Int = 0,
  carrier_seconds_left: Int = 0,
  way: Way? = none,
  called: Text? = none,  // The flight that the dish left another early for.
}

pub fn degrees(angle: Int) -> Text {
  "{if angle < 0 { "-" } else { "" }}{angle.abs() / 1000}.{(angle.abs() % 1000).zero_pad(3)}"
}

fn Model.under_way(self, second: Int) -> List<read Flight> {
  var found = List<read Flight>()
  for flight in @flights {
    if flight.start <= second < flight.end() { found.push(flight) }
  }

  found
}

pub fn Model.book(edit self, flight: Flight) -> Text {
  if @flights.any(other => other.name == flight.name) { return "error name_taken" }
  for second in flight.start..flight.end() {
    for other in @under_way(second) {
      if flight.priority is none or other.priority is none { return "error overlap" }
    }
  }

  for second in flight.start..flight.end() {
    if @under_way(second).size == 16 { return "error too_crowded" }
  }

  @flights.push(@surveyed(flight))
  @flights.sort_by(other => (other.start, other.name[..]))
  @choose_way()
  "ok"
}

fn Model.surveyed(self, flight: Flight) -> Flight {
  seconds = List.filled_by(flight.end() - flight.start, i => flight.start + i)
  clear_seconds = seconds.filter(second => flight.priority is none or not @hides(flight, second))
  Flight { ..flight, clear_seconds }
}

pub fn Model.build(edit self, sheds: List<Shed>) {
  before = @holder()?.clear_seconds.first()
  @sheds = sheds
  @flights = @flights.map(flight => @surveyed(flight))
  if before is some(was) and @holder()?.clear_seconds.first() is some(rise) {
    if rise != was and (was > @now or rise > @now) { @let_go() }
  }

  @choose_way()
}

pub fn Model.cancel(edit self, name: Str) -> Text {
  if not @flights.any(flight => flight.name == name) { return "error no_such_pass" }
  @flights.retain(flight => flight.name != name)
  @choose_way()
  "ok"
}

pub fn Model.blow(edit self, speed: Int) {
  @wind = speed
  if speed >= 70 or (speed >= 50 and @is_stowing()) { @calm_seconds_needed = 300 }
  @choose_way()
}

fn Model.is_stowing(self) -> Bool { @calm_seconds_needed > 0 }

pub fn Model.tick(edit self) {
  moved = @moved_dish()
  has_caught_up = moved.bearing == @target().bearing
  if has_caught_up and edit @way is some(way) { way.is_unwinding = false }
  @dish = moved
  if @wind < 50 and @is_stowing() { @calm_seconds_needed -= 1 }
  if @carrier_seconds_left > 0 { @carrier_seconds_left -= 1 }
  @now += 1
  now = @now
  @flights.retain(flight => flight.end() > now)
  @choose_way()
}

fn Flight.rank(self) -> Int { @priority else 100 }

fn Model.holder(self) -> read Flight? { @flights.first_where(flight => @way?.name == flight.name) }

fn Model.followed(self) -> read Flight? {
  flight = try @holder()
  if flight.rise() <= @now { flight } else { none }
}

// The highest priority, then the one that the dish has, then the last to set, then the first by
// name.
fn Model.best_of(self, flights: [Flight]) -> Flight? {
  top = try flights.map(it => it.rank()).max()
  equals = flights.filter(it => it.rank() == top)
  if equals.first_where(it => @way?.name == it.name) is some(kept) { return kept }
  try equals.min_by(it => (-it.set(), it.name[..]))
}

// The flights that are up, or have yet to rise.
fn Model.hopefuls(self) -> List<Flight> {
  @flights.filter(it => not it.clear_seconds.is_empty() and @now < it.set())
}

fn Model.first_to_rise(self, flights: [Flight]) -> Flight? {
  next = try flights.map(it => it.rise()).min()
  @best_of(flights.filter(it => it.rise() == next))
}

fn Model.entitled(self) -> Flight? {
  @best_of(@hopefuls().filter(it => it.rise() <= @now or @called == it.name))
    else @first_to_rise(@hopefuls())
}

fn Model.let_go(edit self) {
  @way = none
  @called = none
}

fn Model.choose_way(edit self) {
  if @is_stowing() or @hopefuls().is_empty() { return @let_go() }
  var flight = @entitled() else panic("there are flights")
  var is_called = @called == flight.name
  while @caller_over(flight) is some(caller) {
    flight = caller
    is_called = true
  }

  @way = @way_for(flight)
  @called = if is_called { flight.name } else { none }
}

// The higher flights that another second on this one would make the dish late for.
fn Model.late_for(self, flight: Flight) -> List<Flight> {
  var trial = copy self
  trial.way = @way_for(flight)
  trial.dish = trial.moved_dish()
  trial.now += 1
  trial.way = none
  @hopefuls().filter(it => it.rank() > flight.rank() and not trial.can_meet(it))
}

// The flight that the dish would leave this one early for.
fn Model.caller_over(self, flight: Flight) -> Flight? {
  callers = @late_for(flight).filter(it => not @rises_under_higher(it))
  top = try callers.map(it => it.rank()).max()
  @first_to_rise(callers.filter(it => it.rank() == top))
}

// Whether the dish will let itself be late for a flight that's overruled, which no reply shows.
pub fn Model.ignores_a_call_before(self, until: Int) -> Bool {
  var ahead = copy self
  while ahead.now < until {
    if ahead.holder() is some(flight) and not ahead.late_for(flight).is_empty() { return true }
    ahead.tick()
  }

  false
}

fn Model.rises_under_higher(self, flight: Flight) -> Bool {
  up_then = @hopefuls().filter(it => it.rise() <= flight.rise() < it.set())
  up_then.any(it => it.rank() > flight.rank())
}

// Turns a copy of the dish to the flight's rising point, to see whether it's there as it rises.
fn Model.can_meet(self, flight: Flight) -> Bool {
  spot = flight.spots[flight.rise() - flight.start]
  point = Spot { ..spot, bearing: spot.bearing + @best_offset(flight, flight.rise()) }
  var dish = @dish
  for _ in @now..flight.rise() { dish = @turned(dish, point) }
  dish == point
}

// The longest lasting, then the nearest, then the furthest counterclockwise.
fn Model.best_offset(self, flight: Flight, time: Int) -> Int {
  rest = flight.spots[time - flight.start..]
  List
      .filled_by(41, i => (i - 20) * turn)
      .min_by(
        it => (
          -(rest.find_where(spot => (spot.bearing + it).abs() > @limit) else rest.size),
          (rest[0].bearing + it - @dish.bearing).abs(),
          it,
        )
      )
    else panic("there are offsets")
}

fn Model.way_for(self, flight: Flight) -> Way {
  is_unwinding = @way?.name == flight.name
  if is_unwinding and @target().bearing.abs() <= @limit and @way is some(way) { return way }

  time = max(@now + 1, flight.rise())
  offset = @best_offset(flight, time)
  kind = if is_unwinding { "unwind" } else { "begin" }
  row = "{kind} {time} {degrees(flight.spots[time - flight.start].bearing + offset)}\n"
  Way { name: flight.name, offset, row, is_unwinding }
}

fn Model.target(self) -> Spot {
  if @is_stowing() { return Spot { bearing: @dish.bearing, elevation: up } }
  way = @way else return @dish
  flight = @holder() else panic("a way is for a flight")
  spot = flight.spots[max(@now + 1, flight.rise()) - flight.start]
  Spot { bearing: spot.bearing + way.offset, elevation: spot.elevation }
}

fn Model.turned(self, dish: Spot, target: Spot) -> Spot {
  (across, upward) = (target.bearing - dish.bearing, target.elevation - dish.elevation)
  Spot {
    bearing: dish.bearing + across.sign() * min(across.abs(), @azimuth_speed),
    elevation: dish.elevation + upward.sign() * min(upward.abs(), @elevation_speed),
  }
}

fn Model.moved_dish(self) -> Spot { @turned(@dish, @target()) }

// Where the satellite is at each end of the coming second.
fn Model.satellite(self, flight: Flight) -> (Spot, Spot) {
  (flight.spots[@now - flight.start], flight.spots[@now + 1 - flight.start])
}

fn Model.hides(self, flight: Flight, second: Int) -> Bool {
  @is_hidden(flight.spots[second - flight.start], flight.spots[second + 1 - flight.start])
}

fn Model.is_hidden(self, a: Spot, b: Spot) -> Bool {
  (left, right) = (min(a.bearing, b.bearing), max(a.bearing, b.bearing))
  for shed in @sheds {
    to = if shed.to < shed.from { shed.to + turn } else { shed.to }
    for turns in left / turn - 3..=right / turn {
      is_crossed = shed.from + turns * turn <= right and left <= to + turns * turn
      if is_crossed and min(a.elevation, b.elevation) < shed.height { return true }
    }
  }

  false
}

fn unit_vector(spot: Spot) -> (F64, F64, F64) {
  (across, upward) = (F64(spot.bearing) / 1000.0, F64(spot.elevation) / 1000.0)
  level = upward.to_radians().cos()
  (level * across.to_radians().sin(), level * across.to_radians().cos(), upward.to_radians().sin())
}

// Works out the angle from the chord between the two directions.
fn angle_between(a: Spot, b: Spot) -> Int {
  (u, v) = (unit_vector(a), unit_vector(b))
  chord = ((u.0 - v.0).powi(2) + (u.1 - v.1).powi(2) + (u.2 - v.2).powi(2)).sqrt()
  (min(chord / 2.0, 1.0).asin().to_degrees() * 2000.0).round().to_int() else panic("it's finite")
}

fn Model.outage(self) -> Text? {
  if @under_way(@now).is_empty() { return "no_pass" }
  if @is_stowing() { return "wind" }
  (now, next) = @satellite(@followed() else {
    return if @under_way(@now).all(it => @hides(it, @now)) { "skyline" } else { "handover" }
  })

  if @is_hidden(now, next) { return "skyline" }
  if max(angle_between(@dish, now), angle_between(@moved_dish(), next)) > 1000 {
    return if @way?.is_unwinding == true { "unwinding" } else { "slewing" }
  }

  if @is_hidden(@dish, @moved_dish()) { "skyline" } else { none }
}

fn Model.outage_for(self, flight: Flight) -> Text? {
  if @followed()?.name == flight.name { return @outage() }
  if @is_stowing() { "wind" } else if @hides(flight, @now) { "skyline" } else { "busy" }
}

fn Model.mode(self) -> Text {
  if @is_stowing() {
    return if @dish.elevation == up { "stowed" } else { "stowing" }
  }

  if @way is none { return "idle" }
  if @followed() is none { return "preparing" }
  if @way?.is_unwinding == true { "unwinding" } else { "tracking" }
}

fn Model.may_send_carrier(self) -> Bool {
  @carrier_seconds_left > 0 and not @is_stowing() and not @is_hidden(@dish, @moved_dish())
}

pub fn Model.status(self) -> Text {
  named: read Flight? = if @is_stowing() { @flights.first() } else { @holder() }
  measured = if @is_stowing() and named is some(first) and first.start <= @now {
    named
  } else {
    @followed()
  }

  error = measured.map(flight => angle_between(@dish, @satellite(flight).0))
  link = if @outage() is some(reason) {
    "signal=- transmitter={if @may_send_carrier() { "carrier" } else { "off" }} outage={reason}"
  } else {
    off = F64(error else panic("a link has a satellite")) / 1000.0
    "signal={(15.0 - 3.0 * off * off).to_fixed(1)} transmitter=on outage=-"
  }

  "ok time={@now} mode={@mode()} pass={named?.name else "-"}"
    + " azimuth={degrees(@dish.bearing.floor_mod(turn))} elevation={degrees(@dish.elevation)}"
    + " twist={degrees(@dish.bearing)} pointing_error={error.map(it => degrees(it)) else "-"}"
    + " {link} wind={@wind}"
}

pub fn Model.passes(self) -> Text {
  rows = @flights.map(flight => match flight.priority {
    some(priority) => "pass {flight.name} {flight.start} {flight.end()} priority={priority}\n"
    none => "pass {flight.name} {flight.start} {flight.end()}\n"
  })

  "{rows.join("")}ok passes={rows.size}"
}

// Returns the rows for the gaps in a span, and how many seconds they lose.
fn Model.gap_rows(self, from: Int, until: Int, outage_of: fn(Model) -> Text?) -> (List<Text>, Int) {
  var ahead = copy self, outages = List<Text?>()
  while ahead.now < until {
    if ahead.now >= from { outages.push(outage_of(ahead)) }
    ahead.tick()
  }

  var rows = List<Text>(), began = 0
  for i, outage in outages {
    if i + 1 < outages.size and outages[i + 1] == outage { continue }
    if outage is some(reason) { rows.push("gap {from + began} {from + i + 1} {reason}\n") }
    began = i + 1
  }

  (rows, outages.count(outage => outage is not none))
}

pub fn Model.gaps(self, from: Int, until: Int) -> Text {
  (rows, lost) = @gap_rows(from, until, then => then.outage())
  "{rows.join("")}ok gaps={rows.size} lost={lost}"
}

pub fn Model.timeline(self, from: Int, until: Int) -> Text {
  var ahead = copy self, names = List<Text?>(), links = List<Bool>()
  while ahead.now < until {
    if ahead.now >= from {
      names.push(ahead.followed()?.name)
      links.push(ahead.outage() is none)
    }

    ahead.tick()
  }

  var rows = List<Text>(), began = 0
  for i, name in names {
    if i + 1 < names.size and names[i + 1] == name { continue }
    if name is some(followed) {
      covered = links[began..i + 1].count(link => link)
      rows.push("follow {followed} {from + began} {from + i + 1} {covered}\n")
    }

    began = i + 1
  }

  "{rows.join("")}ok stretches={rows.size} covered={links.count(link => link)}"
}

pub fn Model.plan(self, name: Str) -> Text {
  flight = @flights.first_where(it => it.name == name) else return "error no_such_pass"
  var ahead = copy self, legs = List<Text>()
  if edit ahead.way is some(way) and not way.is_unwinding {
    way.row = way.row.replace("unwind", "begin")
  }

  while ahead.now < flight.end() {
    before = ahead.way
    if ahead.followed()?.name == name and before is some(way) { legs.push_unique(way.row) }
    ahead.tick()

    // The way that the dish waited on counts once it follows the flight.
    if ahead.followed()?.name == name and before is some(way) and way.name == name {
      legs.push_unique(way.row)
    }
  }

  from = max(flight.start, @now)
  (rows, lost) = @gap_rows(from, flight.end(), then => then.outage_for(flight))
  "{legs.join("")}{rows.join("")}ok unwinds={legs.count(leg => leg.starts_with("unwind"))}"
    + " gaps={rows.size} lost={lost} covered={flight.end() - from - lost}"
}
