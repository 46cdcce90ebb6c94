// The races that scenes start from. Start with `staffed_race`, or with one of the three that add
// notes to it. `camp_race` is for a scene that needs a camp or a fourth checkpoint, or that
// signs in its own people. A checkpoint's name has the same distance in all of them, and a runner's
// the same bib.
//
// Beside this file are actions.tests for what people do, answers.tests for what they're told, and
// clock.tests. `play` is in main.tests, and people come from account.tests and people.tests.
import server/scenarios { TestClient }
import ../account { joined, signed_in }
import ../packs
import ../people { id_of }
import ../posts
import ../runners
import ../visits
import ./actions { add_checkpoint, posted, set_start, write }
import ./clock { today, wait_until }

// ## The staffed race

// It starts at 08:00. Well is at 10 km, Ridge at 25 and Finish at 40. Mo and Pat work Well, and Nia
// works Ridge and Finish. Rosa has bib 17, and Omar 71. Ann and Bo are supporters.
pub data Staffed {
  organizer: TestClient,
  mo: TestClient,
  pat: TestClient,
  nia: TestClient,
  ann: TestClient,
  bo: TestClient,
  well: Text,
  ridge: Text,
  finish: Text,
  rosa: Text,
  omar: Text,
}

pub fn staffed_race(has_start: Bool = true) -> Staffed {
  organizer = signed_in("admin")
  if has_start { set_start(organizer, today("08:00")) }
  well = add_checkpoint(organizer, "Well", 10.0)
  ridge = add_checkpoint(organizer, "Ridge", 25.0)
  finish = add_checkpoint(organizer, "Finish", 40.0)
  (mo, pat) = (posted(organizer, "mo", well), posted(organizer, "pat", well))
  nia = posted(organizer, "nia", ridge)
  organizer.send(Server.posts.add(finish, id_of(organizer, "nia")))
  (ann, bo) = (joined("ann"), joined("bo"))
  rosa = organizer.send(Server.runners.add(runners.Details { bib: 17, name: "Rosa" }))
  omar = organizer.send(Server.runners.add(runners.Details { bib: 71, name: "Omar" }))
  Staffed { organizer, mo, pat, nia, ann, bo, well, ridge, finish, rosa, omar }
}

// A note waits at each checkpoint. Ann writes A, B and C to Rosa, with B held until 25 km and C
// until 40. Kofi has bib 171.
pub data HeldNotes { race: Staffed, kofi: Text, a: Text }

pub fn held_notes_race(has_start: Bool = true) -> HeldNotes {
  race = staffed_race(has_start: has_start)
  kofi = race.organizer.send(Server.runners.add(runners.Details { bib: 171, name: "Kofi" }))
  a = write(race.ann, race.rosa, "Note A")
  _ = write(race.ann, race.rosa, "Note B", hold: 25.0)
  _ = write(race.ann, race.rosa, "Note C", hold: 40.0)
  HeldNotes { race, kofi, a }
}

// Three notes are ready for Well's pack, which hasn't been made. Ann writes A to Omar, and then B,
// C and D to Rosa. D is held until 25 km.
pub data Packable { race: Staffed, a: Text, b: Text, c: Text, d: Text }

pub fn packable_race(is_b_from_bo: Bool = false) -> Packable {
  race = staffed_race()
  a = write(race.ann, race.omar, "Note A")
  b = write(if is_b_from_bo { race.bo } else { race.ann }, race.rosa, "Note B")
  c = write(race.ann, race.rosa, "Note C")
  d = write(race.ann, race.rosa, "Note D", hold: 25.0)
  Packable { race, a, b, c, d }
}

// Mo makes Well's pack, at 09:00 unless the scene has waited. Returns its id.
pub fn Packable.make_pack(self) -> Text { @race.mo.send(Server.packs.make(@race.well)) }

// Ann has notes to move. She writes A to Rosa at 09:30, Bo writes B to Omar at 09:40, and Ann
// writes C to Rosa at 09:50, held until 25 km.
pub data Misaddressed { race: Staffed, a: Text, c: Text }

pub fn misaddressed_race() -> Misaddressed {
  race = staffed_race()
  wait_until(today("09:30"))
  a = write(race.ann, race.rosa, "Note A")
  wait_until(today("09:40"))
  _ = write(race.bo, race.omar, "Note B")
  wait_until(today("09:50"))
  c = write(race.ann, race.rosa, "Note C", hold: 25.0)
  Misaddressed { race, a, c }
}

// ## The camp race

// Well is at 10 km, Camp at 25, Dunes at 42.5 and Coast at 60. Rosa has bib 17, and Kofi 171. It
// has no start time, and only its organizer has signed in.
pub data CampRace {
  organizer: TestClient,
  well: Text,
  camp: Text,
  dunes: Text,
  coast: Text,
  rosa: Text,
  kofi: Text,
}

// Everything is added backward, so that nothing can rely on the order of the ids.
pub fn camp_race() -> CampRace {
  organizer = signed_in("admin")
  coast = add_checkpoint(organizer, "Coast", 60.0)
  dunes = add_checkpoint(organizer, "Dunes", 42.5)
  camp = add_checkpoint(organizer, "Camp", 25.0, is_camp: true)
  well = add_checkpoint(organizer, "Well", 10.0)
  kofi = organizer.send(Server.runners.add(runners.Details { bib: 171, name: "Kofi" }))
  rosa =
    organizer.send(Server.runners.add(runners.Details { bib: 17, name: "Rosa", country: "Peru" }))
  CampRace { organizer, well, camp, dunes, coast, rosa, kofi }
}

// It has no marshals, so the organizer records this.
pub fn CampRace.arrive(self, runner_id: Str, checkpoint_id: Str, clock: Str) {
  @organizer.send(Server.visits.arrive(checkpoint_id, runner_id, today(clock)))
}
