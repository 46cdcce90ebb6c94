// One runner's way along the course, as the marshals have recorded it.
import ./course { Distance }

pub data Visit { arrived: Moment, left: Moment? = none }
  where arrived <= (left else arrived), "They can't leave before they arrive."

// The last time that the runner is known to have been at the checkpoint.
pub fn Visit.latest(self) -> Moment { @left else @arrived }

// A checkpoint, and the runner's visit to it if one was recorded.
pub data Stop {
  key id: Text,
  name: Text,
  distance: Distance,
  is_camp: Bool = false,
  visit: Visit? = none,
}

// There's a stop for every checkpoint, in the order of the course. No two share a distance.
pub data Journey { stops: List<Stop>, is_withdrawn: Bool = false }
  where every i in 1..stops.size { stops[i - 1].distance < stops[i].distance }

// The furthest checkpoint at which the runner has been recorded.
pub fn Journey.furthest(self) -> read Stop? {
  from self
  claim if result is some(found) { @stops.has(found) and found.visit is not none }
  claim every stop in @stops {
    if stop.visit is not none { result is some(found) and stop.distance <= found.distance }
  }

  var furthest: read Stop? = none
  for stop in @stops {
    if stop.visit is none { continue }
    if furthest is some(known) and known.distance >= stop.distance { continue }
    furthest = stop
  }

  furthest
}

// Whether the runner has arrived at this stop, and is still there.
pub fn Journey.is_at(self, stop: Stop) -> Bool {
  claim result == (not @is_withdrawn and stop.visit is not none and not has_left(self, stop))

  stop.visit is not none and @remains(stop)
}

pub fn Journey.is_at_checkpoint(self, id: Str) -> Bool {
  claim result == any stop in @stops {
    stop.id == id and stop.visit is not none and not @is_withdrawn and not has_left(self, stop)
  }

  @stops.any(stop => stop.id == id and @is_at(stop))
}

// Whether the times put the runner at this checkpoint at `moment`. Withdrawing has no time, so it
// makes no difference.
pub fn Journey.was_at(self, id: Str, moment: Moment) -> Bool {
  // The rules and the code both call this, so only this claim would notice a mistake in it.
  claim result == any stop in @stops {
    stop.id == id
      and stop.visit is some(visit)
      and visit.arrived <= moment
      and not had_left(self, stop, moment)
  }

  @stops.any(stop => {
    visit = stop.visit else return false
    stop.id == id and visit.arrived <= moment <= (visit.left else moment) and @stops.all(other => {
      other.distance <= stop.distance or moment <= (other.visit?.arrived else moment)
    })
  })
}

// Whether the runner is at this stop, or has yet to reach it.
pub fn Journey.remains(self, stop: Stop) -> Bool {
  claim result == (not @is_withdrawn and not has_left(self, stop))

  if @is_withdrawn or stop.visit?.left is not none { return false }
  (@furthest()?.distance else stop.distance) <= stop.distance
}

// Whether the times begin no earlier than `start`, and follow the order of the course.
pub fn Journey.is_in_order(self, start: Moment?) -> Bool {
  claim result == every stop in @stops {
    if stop.visit is some(visit) {
      (start else visit.arrived) <= visit.arrived and every nearer in @stops {
        if nearer.distance < stop.distance and nearer.visit is some(earlier) {
          earlier.latest() <= visit.arrived
        }
      }
    }
  }

  var last_seen = start
  for done, stop in @stops {
    invariant if start is some(began) { last_seen is some(moment) and began <= moment }
    invariant every i in 0..done {
      if @stops[i].visit is some(earlier) {
        last_seen is some(moment) and earlier.latest() <= moment
      }
    }

    invariant last_seen == start or any i in 0..done { @stops[i].visit?.latest() == last_seen }
    invariant every j in 0..done {
      if @stops[j].visit is some(later) {
        (start else later.arrived) <= later.arrived and every i in 0..j {
          if @stops[i].visit is some(earlier) { earlier.latest() <= later.arrived }
        }
      }
    }

    visit = stop.visit else continue
    if last_seen is some(moment) and moment > visit.arrived { return false }
    last_seen = visit.latest()
  }

  true
}

// Returns a stop whose times rule out this visit to the checkpoint at `distance`.
pub fn Journey.clash_with(self, distance: Distance, visit: Visit) -> read Stop? {
  from self

  @stops.first_where(stop => {
    other = stop.visit else return false
    (stop.distance < distance and other.latest() > visit.arrived)
      or (stop.distance > distance and other.arrived < visit.latest())
  })
}

// A marshal can miss a runner, so being recorded further on counts as having left.
pub spec fn has_left(journey: Journey, stop: Stop) -> Bool {
  (stop.visit is some(visit) and visit.left is not none)
    or any other in journey.stops { other.distance > stop.distance and other.visit is not none }
}

// Whether the times show that the runner had left before `moment`.
spec fn had_left(journey: Journey, stop: Stop, moment: Moment) -> Bool {
  (stop.visit?.left is some(left) and left < moment) or any other in journey.stops {
    other.distance > stop.distance and other.visit is some(later) and later.arrived < moment
  }
}
