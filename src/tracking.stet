// Where the runners are. Everyone who's signed in may see this.
import server/backend { User }
import ../share/journey { Journey, Stop }
import ../share/progress { Progress, progress_of }
import ./state { Runner, State }

pub data Entrant { key id: Text, bib: Int, name: Text, country: Text }

pub fn entrant(id: Str, runner: Runner) -> Entrant {
  Entrant { id, bib: runner.bib, name: runner.name, country: runner.country }
}

pub data Tracked { runner: Entrant, progress: Progress }

pub data Board { course: List<Stop>, runners: List<Tracked> }

export query board(_: User, db: State) -> Board {
  runners = db.runners.all_by(it => it.bib).map(row => Tracked {
    runner: entrant(row.key(), row.value()),
    progress: progress_of(db.journey(row.key()), db.race.start),
  })

  Board { course: db.course().map(((id, checkpoint)) => checkpoint.stop(id, none)), runners }
}

pub data RunnerPage { runner: Entrant, journey: Journey, start: Moment? }

export query runner(_: User, db: State, id: Text) -> RunnerPage {
  RunnerPage { runner: entrant(id, db.runner(id)), journey: db.journey(id), start: db.race.start }
}
