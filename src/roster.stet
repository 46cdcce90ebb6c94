// The runners, as one checkpoint's desk sees them.
import json { Json }
import server/backend { User }
import ../share/course { Km }
import ../share/journey { Journey, Stop }
import ../share/progress { Progress, progress_of }
import ./access
import ./desk { Bundle, bundles_of }
import ./state { State }
import ./tracking { Entrant, entrant }

// `gone` covers anyone who won't be here again, including those who have withdrawn.
pub type Presence = here | expected | gone

// `stop` has their visit to this checkpoint, and `unread` counts their notes that are waiting at
// it and aren't on paper.
pub data RunnerAtDesk {
  runner: Entrant,
  presence: Presence,
  stop: Stop,
  progress: Progress,
  unread: Int,
  on_paper: List<Bundle>,
}

pub data Roster { checkpoint: Stop, runners: List<RunnerAtDesk> }

// This is the name that pages which are already open know it by.
pub Roster is Json { runners as "entries" }

export query for_checkpoint(user: User, db: State, checkpoint_id: Text) -> Roster {
  caller = access.asking(user)
  access.check_desk(db, caller, checkpoint_id)
  checkpoint = db.checkpoint(checkpoint_id).stop(checkpoint_id, none)
  runner_ids = db.runners.all_by(it => it.bib).keys()
  runners = runner_ids.map(id => runner_at_desk(db, caller, checkpoint_id, id))
  Roster { checkpoint, runners: runners.sorted_by(urgency) }
}

fn runner_at_desk(
  db: State,
  caller: access.Caller,
  checkpoint_id: Str,
  runner_id: Str,
) -> RunnerAtDesk {
  // The desk is told of a runner's unread notes whenever there are any, so none is overlooked.
  claim if succeeds {
    (result.unread > 0) == any id: Text {
      access.is_at_desk(db, checkpoint_id, runner_id, id)
        and db.deliveries.row(id) is none
        and db.on_paper.row(id) is none
    }
  }

  claim if succeeds {
    (result.presence is :here) == db.journey(runner_id).is_at_checkpoint(checkpoint_id)
  }

  journey = db.journey(runner_id)
  stop = journey.stops.first_where(it => it.id == checkpoint_id) else panic("it's on the course")
  presence = presence_at(journey, stop)
  var unread = 0, on_paper = List<Bundle>()
  if presence is not :gone {
    at_desk = access.notes_at_desk(db, caller, checkpoint_id, runner_id)
    unread = at_desk.count(((id, _)) => not db.deliveries.has(id) and not db.on_paper.has(id))
    on_paper = bundles_of(db, at_desk)
  }

  runner = entrant(runner_id, db.runner(runner_id))
  progress = progress_of(journey, db.race.start)
  RunnerAtDesk { runner, presence, stop, progress, unread, on_paper }
}

fn presence_at(journey: Journey, stop: Stop) -> Presence {
  if journey.is_at(stop) { :here } else if journey.remains(stop) { :expected } else { :gone }
}

// Those who are expected go in the order that they should come, and the rest by the latest arrival.
fn urgency(listed: RunnerAtDesk) -> (Km, Int) {
  if listed.presence is not :expected {
    return (0.0, -(listed.stop.visit?.arrived.seconds() else 0))
  }

  forecast = listed.progress.forecast else panic("a runner who's expected has a next checkpoint")
  (listed.stop.distance - forecast.next.distance, forecast.expected?.seconds() else Int.max_value())
}
