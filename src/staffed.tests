// A race with no camp, whose marshals and supporters have all signed in.
import calls { Edit }
import server/scenarios { TestClient }
import ../share/course { Distance, Name }
import ./account { joined, signed_in }
import ./checkpoints
import ./example { today }
import ./people { invited }
import ./posts
import ./race
import ./roster
import ./runners

// It starts at 08:00. Well is at 10 km, Ridge at 25 and Finish at 40. Mo and Pat work Well, and Nia
// works Ridge and Finish. Rosa has bib 17, and Omar 71. Ann and Bo are supporters.
pub data Staffed {
  organizer: TestClient,
  mo: TestClient,
  pat: TestClient,
  nia: TestClient,
  ann: TestClient,
  bo: TestClient,
  well: Text,
  ridge: Text,
  finish: Text,
  rosa: Text,
  omar: Text,
}

pub fn staffed_race() -> Staffed {
  organizer = signed_in("admin")
  details = organizer.send(Server.race.details())
  started = race.Details { ..details, start: today("08:00") }
  _ = organizer.send(Server.race.update(Edit.of(details, started)))
  well = add_checkpoint(organizer, "Well", 10.0)
  ridge = add_checkpoint(organizer, "Ridge", 25.0)
  finish = add_checkpoint(organizer, "Finish", 40.0)
  Staffed {
    mo: posted(organizer, "mo", [copy well]),
    pat: posted(organizer, "pat", [copy well]),
    nia: posted(organizer, "nia", [copy ridge, copy finish]),
    ann: joined("ann"),
    bo: joined("bo"),
    rosa: organizer.send(Server.runners.add(runners.Details { bib: 17, name: "Rosa" })),
    omar: organizer.send(Server.runners.add(runners.Details { bib: 71, name: "Omar" })),
    organizer,
    well,
    ridge,
    finish,
  }
}

fn add_checkpoint(organizer: TestClient, name: Name, distance: Distance) -> Text {
  organizer.send(Server.checkpoints.add(checkpoints.Details { name, distance }))
}

fn posted(organizer: TestClient, name: Str, checkpoint_ids: [Text]) -> TestClient {
  (marshal, id) = invited(name, :marshal)
  for checkpoint_id in checkpoint_ids { organizer.send(Server.posts.add(checkpoint_id, id)) }
  marshal
}

// How many of a runner's notes a desk says are waiting there.
pub fn unread_at(marshal: TestClient, checkpoint_id: Str, runner_id: Str) -> Int? {
  entries = marshal.send(Server.roster.for_checkpoint(checkpoint_id)).entries
  entries.first_where(it => it.runner.id == runner_id)?.unread
}
