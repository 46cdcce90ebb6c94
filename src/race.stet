// The race's name and start time.
import calls { Edit }
import server/backend { Staff, User }
import ../share/course { Name }
import ./state { Race, State }
import ./visits { to_minute }

pub data Details { name: Name, start: Moment? }

fn details_of(saved: Race) -> Details { Details { name: saved.name, start: saved.start } }

export query details(_: User, db: State) -> Details { details_of(db.race) }

export mutation update(_: Staff, edit db: State, change: Edit<Details>) -> Details {
  typed = change.over(details_of(db.race))
  db.race = Race { name: typed.name, start: typed.start.map(to_minute) }
  details_of(db.race)
}
