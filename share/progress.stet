// A journey in brief, which is all that a list of runners needs.
import ./journey { Journey, Stop }
import ./pace { Forecast, forecast }

pub table Standing | label: Str {
  not_seen         | "Not seen yet"
  at_checkpoint    | "At a checkpoint"
  on_trail         | "On the trail"
  finished         | "Finished"
  withdrawn        | "Withdrawn"
}

pub data Progress { standing: Standing, last_seen: Stop?, forecast: Forecast? }

pub fn progress_of(journey: Journey, start: Moment?) -> Progress {
  Progress {
    standing: standing_of(journey),
    last_seen: journey.furthest(),
    forecast: forecast(journey, start),
  }
}

fn standing_of(journey: Journey) -> Standing {
  spec is_seen = any stop in journey.stops { stop.visit is not none }
  spec is_somewhere = any stop in journey.stops { journey.is_at(stop) }
  claim result
    == if journey.is_withdrawn {
      Standing.withdrawn
    } else if not is_seen {
      :not_seen
    } else if journey.stops.last()?.visit is not none {
      :finished
    } else if is_somewhere {
      :at_checkpoint
    } else {
      :on_trail
    }

  if journey.is_withdrawn { return :withdrawn }
  last_seen = journey.furthest() else return :not_seen
  if journey.stops.all(stop => stop.distance <= last_seen.distance) { return :finished }
  if journey.is_at(last_seen) { :at_checkpoint } else { :on_trail }
}
