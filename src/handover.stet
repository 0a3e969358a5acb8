// Decides which pass has the dish.
import ./clock { Time }
import ./course { Course }
import ./dish { Dish }
import ./pass { Pass }
import ./schedule { Schedule }

// Returns the course for the pass that should have the dish. `held` is the one that it's on.
pub fn decide(schedule: Schedule, held: Course?, now: Time, dish: Dish) -> Course? {
  course_for(try first_in_line(schedule, held, now), held, now, dish)
}

fn has_dish(pass: Pass, held: Course?) -> Bool {
  held is some(course) and course.pass.name == pass.name
}

// A pass that gets the dish, or gets it back, has its way around chosen afresh.
fn course_for(pass: Frozen<Pass>, held: Course?, now: Time, dish: Dish) -> Course {
  if held is some(course) and has_dish(pass, held) {
    var kept = copy course
    kept.follow(now, dish)
    kept
  } else {
    Course.new(pass, now, dish)
  }
}

// Of the passes that are up, or else of those that are next, returns the one that comes first.
fn first_in_line(schedule: Schedule, held: Course?, now: Time) -> read Frozen<Pass>? {
  var best: read Frozen<Pass>? = none
  for pass in schedule.passes {
    if best is some(other) {
      if pass.start > max(other.start, now) { break }
      if place(other, held, now) < place(pass, held, now) { continue }
    }

    best = pass
  }

  best
}

// The least of these comes first.
fn place(pass: Pass, held: Course?, now: Time) -> (Int, Int, Bool, Int, Str) {
  (max(pass.start, now), -pass.rank(), not has_dish(pass, held), -pass.end(), pass.name)
}
