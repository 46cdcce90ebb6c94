// Plays generated steps on the real server and on a plain model of NOTES.md, and compares what each
// accepts and shows. The model uses none of the app's logic, and has to stay that way.
import calls { Edit, Seen }
import server/scenarios { TestClient, wait }
import ../share/course { Distance }
import ../share/journey { Visit }
import ./account { joined, signed_in }
import ./checkpoints
import ./desk { Slip }
import ./example { example_race }
import ./main { play }
import ./moderation
import ./notes { Letter }
import ./people { id_of, invited }
import ./posts
import ./removals
import ./roster
import ./runners
import ./visits { Answer }

// Mo is a marshal at the first two checkpoints, and Ann is a supporter.
type Person = office | mo | ann
type Runner = Int where 0 <= it <= 1
type Place = Int where 0 <= it <= 3
type Pick = Int where 0 <= it <= 5

type Action =
  | write
  | rewrite
  | take_back
  | delete_notes
  | deliver
  | arrive
  | arrive_late
  | leave
  | correct
  | remove_arrival
  | read_and_remove
  | set_withdrawn
  | move_checkpoint

// `pick` chooses whatever else the action needs, such as a note, a distance or a time.
data Step { action: Action, person: Person, runner: Runner, place: Place, pick: Pick }

const names: List<Text> = ["Well", "Camp", "Ridge", "Finish"]
const distances: List<Distance> = [5.0, 10.0, 25.0, 25.1, 60.0, 60.1]

// A note `is_final` once the arrival that it was read under has gone.
data PlainNote {
  id: Text,
  writer: Person,
  runner: Int,
  letter: Letter,
  read_at: Int? = none,
  is_final: Bool = false,
  was_misread: Bool = false,
}

data PlainRemoval {
  runner: Text,
  checkpoint: Text,
  remover: Text,
  minute: Moment,
  unread_again: Int,
}

type Model {
  km: List<Distance> = [10.0, 25.0, 42.5, 60.0],
  is_withdrawn: List<Bool> = [false, false],
  times: List<List<Visit?>> = [[none, none, none, none], [none, none, none, none]],
  notes: List<PlainNote> = [],
  removals: List<PlainRemoval> = [],  // newest first
}

fn works(person: Person, place: Int) -> Bool { person is :office or (person is :mo and place < 2) }

fn Model.course(self) -> List<Int> { List.filled_by(4, place => place).sorted_by(it => @km[it]) }

// The checkpoints that a runner hasn't left, nearest first.
fn Model.remaining(self, runner: Int) -> List<Int> {
  var places = List<Int>()
  if @is_withdrawn[runner] { return places }
  for place in @course() {
    if @times[runner][place] is not none { places.clear() }
    if @times[runner][place]?.left is none { places.push(place) }
  }

  places
}

fn Model.presence(self, runner: Int, place: Int) -> roster.Presence {
  if not @remaining(runner).has(place) { return :gone }
  if @times[runner][place] is none { :expected } else { :here }
}

// The desk that a note is on, whether or not it has been read out.
fn Model.desk_of(self, note: PlainNote) -> Int? {
  if note.read_at is some(place) { return place }
  for place in @remaining(note.runner) {
    if @km[place] >= (note.letter.hold else 0.1) { return place }
  }

  none
}

fn Model.is_possible(self) -> Bool {
  for visits in @times {
    var moments = List<Moment>()
    for place in @course() {
      if visits[place] is some(visit) {
        moments.extend([visit.arrived, visit.left else visit.arrived])
      }
    }

    if moments != moments.sorted() or moments.any(moment => moment > Clock.now()) { return false }
  }

  Set.of(@km.map(km => km.units)).size == 4
}

data Live { people: List<TestClient>, place_ids: List<Text>, runner_ids: List<Text> }

// Sends a step to the server, and makes the same change to the model if it should be accepted.
fn Model.take_step(edit self, edit live: Live, step: Step) {
  Step { action, person, runner, place, pick } = step
  (client, place_id, runner_id) =
    (live.people[Int(person)], live.place_ids[place], live.runner_ids[runner])
  (now, visit) = (Clock.now().round_down(1m), @times[runner][place])
  typed = now - 1m * (pick * pick - 1)  // from a minute ahead to 24 minutes ago
  letter = Letter {
    text: "Note {pick}",
    signature: names[place],
    hold: if place < 2 { none } else { distances[pick] },
  }

  var next = copy self
  var is_allowed = works(person, place)
  reply = match action {
    :write => {
      id = client.send(Server.notes.write(runner_id, letter))
      @notes.push(PlainNote { id, writer: person, runner, letter })
      return
    }
    :rewrite | :take_back => {
      if @notes.is_empty() { return }
      (index, note) = (pick % @notes.size, copy @notes[pick % @notes.size])
      is_allowed = note.writer == person and note.read_at is none
      if action is :rewrite {
        next.notes[index].letter = letter
        client.post_call(Server.notes.rewrite(note.id, Edit.of(note.letter, letter)))
      } else {
        _ = next.notes.remove(index)
        client.post_call(Server.notes.take_back(note.id, Seen.of(note.letter)))
      }
    }
    :delete_notes => {
      // Ann may be disabled for the moment, and the organizer may have been told the wrong number.
      (ann_id, is_disabled) = (id_of(live.people[0], "ann"), pick >= 2)
      next.notes.retain(note => note.writer is not :ann or note.read_at is not none)
      count = @notes.size - next.notes.size + if pick == 5 { 1 } else { 0 }
      is_allowed = person is :office and is_disabled and pick != 5
      if is_disabled {
        live.people[0].send(Server.people.set_disabled(ann_id, true))
      }

      deleting = client.post_call(Server.moderation.delete_undelivered(ann_id, Seen.of(count)))
      if is_disabled {
        live.people[0].send(Server.people.set_disabled(ann_id, false))
        live.people[Int(Person.ann)] = signed_in("ann")
      }

      deleting
    }
    :deliver => {
      if @notes.is_empty() { return }

      // Most desks would refuse, so this usually goes to the note's own.
      (index, note) = (pick % @notes.size, copy @notes[pick % @notes.size])
      at = if pick < 4 { @desk_of(note) else place } else { place }
      is_allowed = works(person, at)
        and note.read_at is none
        and @desk_of(note) == at
        and @presence(note.runner, at) is :here
      next.notes[index] = PlainNote { ..note, read_at: at, was_misread: false }
      slip = Slip { id: note.id, text: note.letter.text, signature: note.letter.signature }
      client.post_call(
        Server.desk.deliver(live.place_ids[at], live.runner_ids[note.runner], Seen.of(slip))
      )
    }
    :arrive | :arrive_late => {
      at: Moment? = if action is :arrive_late { typed } else { none }
      is_allowed = is_allowed and visit is none and not @is_withdrawn[runner]
      next.times[runner][place] = Visit { arrived: at else now }
      client.post_call(Server.visits.arrive(place_id, runner_id, at))
    }
    :leave => {
      is_allowed = is_allowed and visit is not none
      if @presence(runner, place) is :here and visit is some(saved) {
        next.times[runner][place] = Visit { ..saved, left: now }
      }

      client.post_call(Server.visits.leave(place_id, [copy runner_id]))
    }
    :correct => {
      saved = visit else return
      corrected = if pick % 2 == 0 {
        Visit { arrived: typed }
      } else {
        Visit { ..saved, left: max(saved.arrived, typed) }
      }

      next.times[runner][place] = corrected
      client.post_call(Server.visits.correct(place_id, runner_id, Edit.of(saved, corrected)))
    }
    :remove_arrival => {
      var marks = live.people[0].send(Server.visits.marks(place_id, runner_id))
      marked = @notes.filter(it => it.runner == runner and it.read_at == place and not it.is_final)
      expect marks.map(it => it.note_id) == marked.map(it => it.id)

      // The question may have been shown before the last note was marked.
      if pick == 5 and marks.pop() is not none { is_allowed = false }
      listener: visits.Listener = if pick % 3 == 1 { :this_runner } else { :someone_else }
      for edit note in next.notes {
        if not marked.has(note) { continue }
        if listener is :this_runner {
          note.is_final = true
        } else {
          (note.read_at, note.was_misread) = (none, true)
        }
      }

      if visit is not none {
        next.removals.insert(0, PlainRemoval {
          runner: if runner == 0 { "Rosa" } else { "Kofi" },
          checkpoint: names[place],
          remover: if person is :office { "Race Office" } else { person.name },
          minute: now,
          unread_again: if listener is :this_runner { 0 } else { marked.size },
        })
      }

      next.times[runner][place] = none
      seen = Seen.of(visit else Visit { arrived: now })
      answer: Answer? = if marks.is_empty() { none } else { Answer { marks, listener } }
      client.post_call(Server.visits.remove(place_id, runner_id, seen, answer))
    }
    :read_and_remove => {
      // These steps would seldom come together by chance.
      @take_step(edit live, Step { ..step, action: :arrive })
      for index in 0..min(@notes.size, 4) {
        @take_step(edit live, Step { ..step, action: :deliver, pick: index })
      }

      return @take_step(edit live, Step { ..step, action: :remove_arrival })
    }
    :set_withdrawn => {
      is_allowed = person is :office
      next.is_withdrawn[runner] = pick == 1
      client.post_call(Server.runners.set_withdrawn(runner_id, pick == 1))
    }
    :move_checkpoint => {
      is_allowed = person is :office
      next.km[place] = distances[pick]
      was = checkpoints.Details { name: names[place], distance: @km[place], is_camp: place == 1 }
      moved = checkpoints.Details { ..was, distance: distances[pick] }
      client.post_call(Server.checkpoints.update(place_id, Edit.of(was, moved)))
    }
  }

  if is_allowed and next.is_possible() {
    expect reply.status() == 200
    self = next
  } else {
    expect 400 <= reply.status() < 500
  }
}

fn Model.compare_writers(self, live: Live) {
  for person in Person.all {
    shown = live.people[Int(person)].send(Server.notes.mine()).flat_map(thread => thread.notes)
    expected = @notes.filter(note => note.writer == person).map(note => {
      state = if note.read_at is none { "waiting" } else { "delivered" }
      (
        note.id,
        note.letter,
        @desk_of(note).map(place => "{state} at {names[place]}") else "returned",
      )
    })

    expect shown.sorted_by(note => note.id).map(note => (note.id, note.letter, describe(note)))
      == expected
    expect shown.filter(note => note.was_misread).map(note => note.id).sorted()
      == @notes.filter(note => note.writer == person and note.was_misread).map(note => note.id)
  }
}

fn describe(note: notes.OwnNote) -> Text {
  match note.status {
    :waiting(stop) => "waiting at {stop.name}"
    :delivered(receipt) => "delivered at {receipt.place}"
    :returned(_) => "returned"
  }
}

fn Model.compare_desk(self, live: Live, place: Int) {
  (office, place_id) = (live.people[0], live.place_ids[place])
  entries = office.send(Server.roster.for_checkpoint(place_id)).entries
  expect entries.size == 2
  for runner, runner_id in live.runner_ids {
    here = @notes.filter(note => note.runner == runner and @desk_of(note) == place)
    shown = office.send(Server.desk.notes_for(place_id, runner_id))
    expect shown.map(it => (it.slip.id, it.receipt is none))
      == here.map(it => (it.id, it.read_at is none))

    entry = entries.first_where(it => it.runner.id == runner_id) else panic("a runner is missing")
    expect entry.presence == @presence(runner, place) and entry.stop.visit == @times[runner][place]
    expect entry.unread == here.count(note => note.read_at is none)
  }
}

fn Model.compare_removals(self, live: Live) {
  shown = live.people[0].send(Server.removals.list()).map(entry => {
    removals.ListedRemoval { runner, checkpoint, remover, at, unread_again, .. } = entry
    PlainRemoval { runner, checkpoint, remover, minute: at.round_down(1m), unread_again }
  })

  expect shown == @removals
}

test "the server accepts and shows just what a plain model does" (steps: [Step; 50])
    with scenarios {
  set_time_limit(5m)
  play(() => {
    (example, (mo, mo_id)) = (example_race(), invited("mo", :marshal))
    var live = Live {
      people: [copy example.organizer, copy mo, joined("ann")],
      place_ids: [copy example.well, copy example.camp, copy example.ridge, copy example.finish],
      runner_ids: [copy example.rosa, copy example.kofi],
    }

    for id in live.place_ids[..2] { example.organizer.send(Server.posts.add(id, mo_id)) }
    var model = Model {}
    for step in steps {
      // Each step has a minute to itself, so the model knows the time that the server records.
      wait(Clock.now().round_down(1m) + 61s - Clock.now())
      model.take_step(edit live, step)
      model.compare_writers(live)
      model.compare_desk(live, step.place)
    }

    for place in 0..4 { model.compare_desk(live, place) }
    model.compare_removals(live)
  })
}
