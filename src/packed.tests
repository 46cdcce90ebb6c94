// The staffed race, with four notes and a pack.
import calls { Edit, Seen }
import server/scenarios { TestClient, wait }
import ./desk { Slip }
import ./entries { Stay, Tick }
import ./example { today, write }
import ./packs
import ./printout
import ./runners
import ./staffed { Staffed, staffed_race }

// Ann writes A to Omar, and then B, C and D to Rosa. D is held until 25 km.
pub data Written { race: Staffed, a: Text, b: Text, c: Text, d: Text }

pub fn written_race(is_b_from_bo: Bool = false) -> Written {
  race = staffed_race()
  a = write(race.ann, race.omar, "Note A")
  b = write(if is_b_from_bo { race.bo } else { race.ann }, race.rosa, "Note B")
  c = write(race.ann, race.rosa, "Note C")
  d = write(race.ann, race.rosa, "Note D", hold: 25.0)
  Written { race, a, b, c, d }
}

// Mo makes Well's pack, at 09:00 unless the scene has waited. Returns its id.
pub fn Written.make_pack(self) -> Text { @race.mo.send(Server.packs.make(@race.well)) }

// Kofi has bib 171. Ann writes A, B and C to Rosa. B is held until 25 km, and C until 40.
pub data Spread { race: Staffed, kofi: Text, a: Text }

pub fn spread_race() -> Spread {
  race = staffed_race()
  kofi = race.organizer.send(Server.runners.add(runners.Details { bib: 171, name: "Kofi" }))
  a = write(race.ann, race.rosa, "Note A")
  _ = write(race.ann, race.rosa, "Note B", hold: 25.0)
  _ = write(race.ann, race.rosa, "Note C", hold: 40.0)
  Spread { race, kofi, a }
}

pub fn wait_until(clock: Str) { wait(today(clock) - Clock.now()) }

// The call that marks a note at a desk.
pub fn marking(checkpoint_id: Str, runner_id: Str, id: Str, text: Str) -> calls.ExportCall<()> {
  Server.desk.deliver(checkpoint_id, runner_id, Seen.of(Slip { id, text, signature: "Mum" }))
}

// Returns none if the checkpoint has no open pack.
pub fn count_on_paper(marshal: TestClient, checkpoint_id: Str) -> Int? {
  marshal.send(Server.packs.at_desk(checkpoint_id))?.notes
}

// Each note's number and words, in the order that they're printed.
pub fn printed_notes(marshal: TestClient, checkpoint_id: Str, pack_id: Str) -> List<Text> {
  pages = marshal.send(Server.printout.of_pack(checkpoint_id, pack_id)).pages
  pages.flat_map(page => page.notes).map(note => "{note.number} {note.text}")
}

pub fn stay(arrived: Str, left: Str? = none) -> Stay {
  Stay { arrived: today(arrived), left: left.map(today) }
}

// The call that enters a runner, from a screen that showed the times `was`. The notes that were
// read have to be the older ones.
pub fn entry(
  checkpoint_id: Str,
  pack_id: Str,
  runner_id: Str,
  times: Stay,
  read: [Text] = [],
  unread: [Text] = [],
  was: Stay = Stay {},
) -> calls.ExportCall<Stay> {
  ticks = read.map(note_id => Tick { note_id, was_read: true })
    + unread.map(note_id => Tick { note_id, was_read: false })
  Server.entries.enter(checkpoint_id, pack_id, runner_id, ticks, Edit.of(was, times))
}
