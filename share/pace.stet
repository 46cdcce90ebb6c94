// Estimates a runner's next arrival from their pace so far.
import time
import ./course { Km }
import ./journey { Journey, Stop }

// How far a runner went on the legs that were timed, and how long those took in all.
pub data Pace { distance: Km, took: Duration } where distance > 0 and took > 0s

// What's assumed of a runner who hasn't been timed yet.
pub const walking_pace = Pace { distance: 5.0, took: 1h }

pub fn Pace.km_per_hour(self) -> F64 {
  F64(@distance.units) / 10.0 / (@took.float_seconds() / 3600.0)
}

// To the nearest minute.
fn Pace.time_for(self, distance: Km) -> Duration {
  (@took * distance.units / @distance.units + 30s).round_down(1m)
}

// `expected` is none until it's known when the runner set off, as while they're asleep in a camp.
pub data Forecast { next: Stop, travel: time.Seconds, expected: Moment? }

// Returns none if the runner has finished or withdrawn. `start` is when the race starts.
pub fn forecast(journey: Journey, start: Moment?) -> Forecast? {
  // A runner is never expected at a checkpoint that they've already reached or passed.
  claim if result is some(found) {
    every seen in journey.stops {
      if seen.visit is not none { seen.distance < found.next.distance }
    }
  }

  // They're expected at the nearest one that's ahead, and at none just when none is.
  claim if result is some(found) {
    journey.stops.has(found.next) and every stop in journey.stops {
      if is_ahead(journey, stop) { found.next.distance <= stop.distance }
    }
  }

  claim (result is none)
    == (journey.is_withdrawn or every stop in journey.stops { not is_ahead(journey, stop) })

  if journey.is_withdrawn { return none }
  last_seen = journey.furthest()
  covered: Km = last_seen?.distance else 0.0
  next = try journey.stops.first_where(stop => stop.distance > covered)
  travel = (measured_pace(journey, start) else walking_pace).time_for(next.distance - covered)
  setting_off = if last_seen is some(stop) { set_off_from(stop) } else { start }
  Forecast { next, travel, expected: setting_off.map(moment => moment + travel) }
}

spec fn is_ahead(journey: Journey, stop: Stop) -> Bool {
  every seen in journey.stops {
    if seen.visit is not none { seen.distance < stop.distance }
  }
}

// Rests don't count, so a leg runs from setting off to the next recorded arrival. Returns none if
// no leg has been timed.
pub fn measured_pace(journey: Journey, start: Moment?) -> Pace? {
  var distance: Km = 0.0, took = 0s
  var leg_began = start, leg_from: Km = 0.0
  for stop in journey.stops {
    // A leg goes on past a checkpoint that missed the runner, unless they slept there.
    if stop.visit is none and not stop.is_camp { continue }
    if stop.visit is some(visit) and leg_began is some(began) and began < visit.arrived {
      distance += stop.distance - leg_from
      took += visit.arrived - began
    }

    (leg_began, leg_from) = (set_off_from(stop), stop.distance)
  }

  if distance > 0 and took > 0s { Pace { distance, took } } else { none }
}

// With no departure recorded, a runner is taken to have gone straight on, except from a camp.
fn set_off_from(stop: Stop) -> Moment? {
  visit = try stop.visit
  if stop.is_camp { visit.left } else { visit.latest() }
}
