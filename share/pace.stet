// Estimates a runner's next arrival from their pace so far.
import time
import ./course { Km }
import ./journey { Journey, Stop, Visit }

// How far a runner went on the legs that were timed, and how long those took in all.
pub data Pace { distance: Km, took: Duration } where distance > 0 and took > 0s

// What's assumed of a runner who hasn't been timed yet.
pub const walking_pace = Pace { distance: 5.0, took: 1h }

pub fn Pace.km_per_hour(self) -> F64 {
  F64(@distance.units) / 10.0 / (@took.float_seconds() / 3600.0)
}

// To the nearest minute, with half a minute rounded up.
fn Pace.time_for(self, distance: Km) -> Duration {
  // A Duration has a limit, which a longer time or distance could reach.
  claim if @took <= 2400h and 0 <= distance <= 10_000 {
    spec error = result.micros() * @distance.units - @took.micros() * distance.units
    spec half_a_minute = 30_000_000 * @distance.units
    result.micros() % 60_000_000 == 0 and -half_a_minute < error <= half_a_minute
  }

  claim if distance >= 0 { result >= 0s }

  (@took * distance.units / @distance.units + 30s).round_down(1m)
}

// `expected` is none until it's known when the runner set off, as while they're asleep in a camp.
pub data Forecast { next: Stop, travel: time.Seconds, expected: Moment? }

// Returns none if the runner has finished or withdrawn. `start` is when the race starts.
pub fn forecast(journey: Journey, start: Moment?) -> Forecast? {
  // A runner is never expected at a checkpoint that they've already reached or passed.
  claim if result is some(found) {
    every seen in journey.stops {
      if seen.visit is not none { seen.distance < found.next.distance }
    }
  }

  // They're expected at the nearest one that's ahead, and at none just when none is.
  claim if result is some(found) {
    journey.stops.has(found.next) and every stop in journey.stops {
      if is_ahead(journey, stop) { found.next.distance <= stop.distance }
    }
  }

  claim (result is none)
    == (journey.is_withdrawn or every stop in journey.stops { not is_ahead(journey, stop) })

  // The rest of the way is taken at their own pace, from where and when they set off.
  claim if result is some(found) {
    spec pace = measured_pace(journey, start) else walking_pace
    spec (from, began) = if journey.furthest() is some(stop) {
      leg_after(stop)
    } else {
      (Km.units(0), start)
    }

    found.travel == pace.time_for(found.next.distance - from)
      and found.expected == began.map(moment => moment + found.travel)
  }

  // They're never expected before they were last seen.
  claim if result?.expected is some(expected) and journey.furthest()?.visit is some(visit) {
    expected >= visit.latest()
  }

  if journey.is_withdrawn { return none }
  last_seen = journey.furthest()
  covered: Km = last_seen?.distance else 0.0
  next = try journey.stops.first_where(stop => stop.distance > covered)
  travel = (measured_pace(journey, start) else walking_pace).time_for(next.distance - covered)
  setting_off = if last_seen is some(stop) { set_off_from(stop) } else { start }
  Forecast { next, travel, expected: setting_off.map(moment => moment + travel) }
}

spec fn is_ahead(journey: Journey, stop: Stop) -> Bool {
  every seen in journey.stops {
    if seen.visit is not none { seen.distance < stop.distance }
  }
}

// Rests don't count, so a leg runs from setting off to the next recorded arrival. Returns none if
// no leg has been timed.
pub fn measured_pace(journey: Journey, start: Moment?) -> Pace? {
  spec units = range_list(0, journey.stops.size).sum(i => timed_leg(journey, start, i).0)
  spec micros = range_list(0, journey.stops.size).sum(i => timed_leg(journey, start, i).1)
  claim (result is none) == (micros == 0)
  claim if result is some(pace) {
    pace.distance.units == units and pace.took.micros() == min(micros, 1 << 60)
  }

  var distance: Km = 0.0, took = 0s
  var leg_began = start, leg_from: Km = 0.0
  for done, stop in journey.stops {
    invariant (leg_from, leg_began) == leg_to(journey, start, done)
    invariant distance.units == range_list(0, done).sum(i => timed_leg(journey, start, i).0)
    invariant took.micros()
      == min(range_list(0, done).sum(i => timed_leg(journey, start, i).1), 1 << 60)
    invariant (distance > 0) == (took > 0s)
    invariant distance >= 0 and took >= 0s
    invariant if done < journey.stops.size { leg_from < journey.stops[done].distance }

    // A leg goes on past a checkpoint that missed the runner, unless they slept there.
    if stop.visit is none and not stop.is_camp { continue }
    if stop.visit is some(visit) and leg_began is some(began) and began < visit.arrived {
      distance += stop.distance - leg_from
      took += visit.arrived - began
    }

    (leg_began, leg_from) = (set_off_from(stop), stop.distance)
  }

  if distance > 0 and took > 0s { Pace { distance, took } } else { none }
}

// With no departure recorded, a runner is taken to have gone straight on, except from a camp.
fn set_off_from(stop: Stop) -> Moment? {
  visit = try stop.visit
  if stop.is_camp { visit.left } else { visit.latest() }
}

// ## What the claims mean by a leg

// Where a leg that begins at this stop starts, and when, if that's known.
spec fn leg_after(stop: Stop) -> (Km, Moment?) {
  match stop.visit {
    some(Visit { left: some(left), .. }) => (stop.distance, left)
    some(visit) if not stop.is_camp => (stop.distance, visit.arrived)
    else => (stop.distance, none)
  }
}

// The leg to a stop begins at the last camp or sighting before it, or else at the start.
spec fn leg_to(journey: Journey, start: Moment?, index: Int) -> (Km, Moment?) {
  require 0 <= index <= journey.stops.size

  if index == 0 { return (0.0, start) }
  previous = journey.stops[index - 1]
  if previous.is_camp or previous.visit is not none {
    leg_after(previous)
  } else {
    leg_to(journey, start, index - 1)
  }
}

// That leg's length in Km's units and its time in microseconds, or zeros if it wasn't timed.
spec fn timed_leg(journey: Journey, start: Moment?, index: Int) -> (Int, Int) {
  stop = journey.stops.get(index) else return (0, 0)
  (from, began) = leg_to(journey, start, index)
  if began is some(moment) and stop.visit is some(visit) and moment < visit.arrived {
    (stop.distance.units - from.units, visit.arrived.micros() - moment.micros())
  } else {
    (0, 0)
  }
}
