// Where a note waits. That's worked out afresh each time and never saved, so a note can't be left
// behind when a runner moves on, a time is corrected or the course changes.
import ./course { Distance }
import ./journey { Journey, Stop, has_left }

// Returns where a note that's held until `hold` waits, or none if it's returned.
pub fn waiting_stop(journey: Journey, hold: Distance?) -> read Stop? {
  from journey

  // It waits at the first checkpoint that meets its distance and that its runner hasn't left.
  claim if result is some(found) {
    journey.stops.has(found) and could_wait(journey, found, hold) and every stop in journey.stops {
      if could_wait(journey, stop, hold) { found.distance <= stop.distance }
    }
  }

  // It's returned just when none remains.
  claim (result is none) == every stop in journey.stops { not could_wait(journey, stop, hold) }

  var first: read Stop? = none
  for stop in journey.stops {
    if hold is some(least) and stop.distance < least { continue }
    if first is some(nearer) and nearer.distance <= stop.distance { continue }
    if journey.remains(stop) { first = stop }
  }

  first
}

pub type ReturnReason = withdrawn | no_course | beyond_finish | left_finish

// Says why no checkpoint remains, for a note that has no `waiting_stop`.
pub fn return_reason(journey: Journey, hold: Distance?) -> ReturnReason {
  // The reason that a writer is given is true.
  claim if waiting_stop(journey, hold) is none {
    match result {
      :withdrawn => journey.is_withdrawn
      :no_course => journey.stops.is_empty()
      :beyond_finish => hold is some(least)
        and every stop in journey.stops { stop.distance < least }
      :left_finish => not journey.stops.is_empty()
        and every stop in journey.stops { has_left(journey, stop) }
    }
  }

  if journey.is_withdrawn { return :withdrawn }
  finish = journey.stops.last() else return :no_course
  if hold is some(least) and least > finish.distance { :beyond_finish } else { :left_finish }
}

spec fn could_wait(journey: Journey, stop: Stop, hold: Distance?) -> Bool {
  not journey.is_withdrawn
    and not has_left(journey, stop)
    and (if hold is some(least) { stop.distance >= least })
}

// A surprise that's meant for kilometer 100 is never spoiled at kilometer 99.
pub proof fn never_waits_too_early(journey: Journey, hold: Distance) {
  claim if waiting_stop(journey, hold) is some(stop) { stop.distance >= hold }
}

// A note is never stranded behind anywhere that its runner has been seen.
pub proof fn never_waits_behind(journey: Journey, hold: Distance?) {
  claim if waiting_stop(journey, hold) is some(stop) {
    every seen in journey.stops {
      if seen.visit is not none { seen.distance <= stop.distance }
    }
  }
}

// A runner who has come far enough never finds that their note has gone on without them.
pub proof fn meets_a_runner_who_is_there(journey: Journey, here: Stop, hold: Distance?) {
  claim if journey.stops.has(here)
      and journey.is_at(here)
      and (hold else here.distance) <= here.distance {
    waiting_stop(journey, hold) == here
  }
}
