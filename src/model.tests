// Plays generated steps on the real server and on a plain model of NOTES.md, and compares what each
// accepts and shows. The model uses none of the app's logic, and has to stay that way.
import calls { Edit, Seen }
import server/scenarios { TestClient, wait }
import ../share/course { Distance }
import ../share/journey { Visit }
import ./account { joined, signed_in }
import ./checkpoints
import ./desk { Slip }
import ./entries { Stay, Tick }
import ./main { play }
import ./moderation
import ./notes { Letter }
import ./packs
import ./people { id_of, invited }
import ./posts
import ./printout
import ./removals
import ./roster
import ./runners
import ./support/races { camp_race }
import ./visits { Answer }

// Mo is a marshal at the first two checkpoints, and Ann is a supporter.
type Person = office | mo | ann
type Runner = Int where 0 <= it <= 1
type Place = Int where 0 <= it <= 3
type Pick = Int where 0 <= it <= 5

type Action =
  | write
  | rewrite
  | take_back
  | move_note
  | delete_notes
  | deliver
  | arrive
  | arrive_late
  | leave
  | correct
  | remove_arrival
  | read_and_remove
  | set_withdrawn
  | move_checkpoint
  | make_pack
  | write_and_pack
  | enter
  | close_pack

// `pick` chooses whatever else the action needs, such as a note, a distance or a time.
data Step { action: Action, person: Person, runner: Runner, place: Place, pick: Pick }

const names: List<Text> = ["Well", "Camp", "Dunes", "Coast"]
const distances: List<Distance> = [5.0, 10.0, 25.0, 25.1, 60.0, 60.1]

// A note `is_final` once the arrival that it was read under has gone. `pack` is the place
// whose pack has it.
data PlainNote {
  id: Text,
  writer: Person,
  runner: Int,
  letter: Letter,
  read_at: Int? = none,
  is_final: Bool = false,
  was_misread: Bool = false,
  read_when: Moment? = none,
  pack: Int? = none,
  number: Int = 0,
  changes: Int = 0,
}

data PlainPack { id: Text, made: Moment, time_sheet: List<Int>, entered: List<Int> = [] }

data PlainRemoval {
  runner: Text,
  checkpoint: Text,
  remover: Text,
  minute: Moment,
  unread_again: Int,
}

type Model {
  km: List<Distance> = [10.0, 25.0, 42.5, 60.0],
  is_withdrawn: List<Bool> = [false, false],
  times: List<List<Visit?>> = [[none, none, none, none], [none, none, none, none]],
  notes: List<PlainNote> = [],
  removals: List<PlainRemoval> = [],  // newest first
  packs: List<PlainPack?> = [none, none, none, none],
}

fn works(person: Person, place: Int) -> Bool { person is :office or (person is :mo and place < 2) }

fn Model.course(self) -> List<Int> { List.filled_by(4, place => place).sorted_by(it => @km[it]) }

// The checkpoints that a runner hasn't left, nearest first.
fn Model.remaining(self, runner: Int) -> List<Int> {
  var places = List<Int>()
  if @is_withdrawn[runner] { return places }
  for place in @course() {
    if @times[runner][place] is not none { places.clear() }
    if @times[runner][place]?.left is none { places.push(place) }
  }

  places
}

fn Model.presence(self, runner: Int, place: Int) -> roster.Presence {
  if not @remaining(runner).has(place) { return :gone }
  if @times[runner][place] is none { :expected } else { :here }
}

// The desk that a note is on, whether or not it has been read out.
fn Model.desk_of(self, note: PlainNote) -> Int? {
  if note.read_at is some(place) { return place }
  for place in @remaining(note.runner) {
    if @km[place] >= (note.letter.hold else 0.1) { return place }
  }

  none
}

fn Model.is_possible(self) -> Bool {
  for visits in @times {
    var moments = List<Moment>()
    for place in @course() {
      if visits[place] is some(visit) {
        moments.extend([visit.arrived, visit.left else visit.arrived])
      }
    }

    if moments != moments.sorted() or moments.any(moment => moment > Clock.now()) { return false }
  }

  Set.of(@km.map(km => km.units)).size == 4
}

// Returns none if no pack is open.
fn Model.some_pack(self, choice: Int) -> (Int, PlainPack)? {
  open = @course().filter_map(place => some((place, try @packs[place])))
  if open.is_empty() { none } else { open[choice % open.size] }
}

// The first runner has the lower bib.
fn Model.make_pack(edit self, place: Int, id: Str, made: Moment) {
  var time_sheet = List<Int>(), count = 0
  for runner in 0..2 {
    if @presence(runner, place) is not :gone { time_sheet.push(runner) }
    for index, note in copy @notes {
      if note.runner != runner or note.read_at is not none or note.pack is not none { continue }
      if @desk_of(note) != place { continue }
      count += 1
      @notes[index] = PlainNote { ..note, pack: place, number: count }
    }
  }

  @packs[place] = PlainPack { id, made, time_sheet }
}

// Returns false if the entry should be refused.
fn Model.enter(edit self, place: Int, runner: Int, stay: Stay, ticks: [Tick]) -> Bool {
  var pack = @packs[place] else return false
  if pack.entered.has(runner) { return false }
  pack.entered.push(runner)
  @packs[place] = pack
  if stay.arrived is some(arrived) {
    @times[runner][place] = Visit { arrived, left: stay.left }
  } else if @times[runner][place] is not none {
    return false
  }

  further = @course().filter(other => @km[other] > @km[place])
  signs_of_leaving = further.map(other => @times[runner][other]?.arrived) + [stay.left]
  had_left = signs_of_leaving.any(sign => sign is some(moment) and moment < pack.made)
  for edit note in @notes {
    tick = ticks.first_where(it => it.note_id == note.id) else continue
    note.pack = none
    if not tick.was_read { continue }
    arrived = stay.arrived else return false
    if had_left { return false }
    (note.read_at, note.read_when, note.was_misread) = (place, max(arrived, pack.made), false)
  }

  true
}

data Live { people: List<TestClient>, place_ids: List<Text>, runner_ids: List<Text> }

// Sends a step to the server, and makes the same change to the model if it should be accepted.
fn Model.take_step(edit self, edit live: Live, step: Step) {
  Step { action, person, runner, place, pick } = step
  (client, place_id, runner_id) =
    (live.people[Int(person)], live.place_ids[place], live.runner_ids[runner])
  (now, visit) = (Clock.now().round_down(1m), @times[runner][place])
  typed = now - 1m * (pick * pick - 1)  // from a minute ahead to 24 minutes ago
  letter = Letter {
    text: "Note {pick}",
    signature: names[place],
    hold: if place < 2 { none } else { distances[pick] },
  }

  var next = copy self
  var is_allowed = works(person, place)
  reply = match action {
    :write => {
      id = client.send(Server.notes.write(runner_id, letter))
      @notes.push(PlainNote { id, writer: person, runner, letter })
      return
    }
    :rewrite | :take_back => {
      if @notes.is_empty() { return }
      (index, note) = (pick % @notes.size, copy @notes[pick % @notes.size])
      is_allowed = note.writer == person and note.read_at is none and note.pack is none
      if action is :rewrite {
        next.notes[index].letter = letter
        if letter != note.letter { next.notes[index].changes += 1 }
        client.post_call(Server.notes.rewrite(note.id, Edit.of(note.letter, letter)))
      } else {
        _ = next.notes.remove(index)
        client.post_call(Server.notes.take_back(note.id, Seen.of(note.letter)))
      }
    }
    :move_note => {
      if @notes.is_empty() { return }

      // Most moves would be refused, so this is usually its writer's, from an up-to-date screen.
      (index, note) = (pick % @notes.size, copy @notes[pick % @notes.size])
      mover = if place == 0 { person } else { note.writer }
      to = if place == 1 { runner } else { 1 - note.runner }
      seen = if place == 2 { 0 } else { note.changes }
      is_allowed = mover == note.writer
        and note.read_at is none
        and note.pack is none
        and to != note.runner
        and seen == note.changes
      next.notes[index] = PlainNote { ..note, runner: to, changes: note.changes + 1 }
      live.people[Int(mover)].post_call(
        Server.notes.move(note.id, Seen.of(seen), live.runner_ids[to])
      )
    }
    :delete_notes => {
      // Ann may be disabled for the moment, and the organizer may have been told the wrong number.
      (ann_id, is_disabled) = (id_of(live.people[0], "ann"), pick >= 2)
      next.notes.retain(note => note.writer is not :ann or note.read_at is not none)
      count = @notes.size - next.notes.size + if pick == 5 { 1 } else { 0 }
      is_allowed = person is :office and is_disabled and pick != 5
      if is_disabled {
        live.people[0].send(Server.people.set_disabled(ann_id, true))
      }

      deleting = client.post_call(Server.moderation.delete_undelivered(ann_id, Seen.of(count)))
      if is_disabled {
        live.people[0].send(Server.people.set_disabled(ann_id, false))
        live.people[Int(Person.ann)] = signed_in("ann")
      }

      deleting
    }
    :deliver => {
      if @notes.is_empty() { return }

      // Most desks would refuse, so this usually goes to the note's own.
      (index, note) = (pick % @notes.size, copy @notes[pick % @notes.size])
      at = if pick < 4 { @desk_of(note) else place } else { place }
      is_allowed = works(person, at)
        and note.read_at is none
        and note.pack is none
        and @desk_of(note) == at
        and @presence(note.runner, at) is :here
      next.notes[index] = PlainNote { ..note, read_at: at, read_when: now, was_misread: false }
      slip = Slip { id: note.id, text: note.letter.text, signature: note.letter.signature }
      client.post_call(
        Server.desk.deliver(live.place_ids[at], live.runner_ids[note.runner], Seen.of(slip))
      )
    }
    :arrive | :arrive_late => {
      at: Moment? = if action is :arrive_late { typed } else { none }
      is_allowed = is_allowed and visit is none and not @is_withdrawn[runner]
      next.times[runner][place] = Visit { arrived: at else now }
      client.post_call(Server.visits.arrive(place_id, runner_id, at))
    }
    :leave => {
      is_allowed = is_allowed and visit is not none
      if @presence(runner, place) is :here and visit is some(saved) {
        next.times[runner][place] = Visit { ..saved, left: now }
      }

      client.post_call(Server.visits.leave(place_id, [copy runner_id]))
    }
    :correct => {
      saved = visit else return
      corrected = if pick % 2 == 0 {
        Visit { arrived: typed }
      } else {
        Visit { ..saved, left: max(saved.arrived, typed) }
      }

      next.times[runner][place] = corrected
      client.post_call(Server.visits.correct(place_id, runner_id, Edit.of(saved, corrected)))
    }
    :remove_arrival => {
      var marks = live.people[0].send(Server.visits.marks(place_id, runner_id))
      marked = @notes.filter(it => it.runner == runner and it.read_at == place and not it.is_final)
      expect marks.map(it => it.note_id) == marked.map(it => it.id)

      // The question may have been shown before the last note was marked.
      if pick == 5 and marks.pop() is not none { is_allowed = false }
      listener: visits.Listener = if pick % 3 == 1 { :this_runner } else { :someone_else }
      for edit note in next.notes {
        if not marked.has(note) { continue }
        if listener is :this_runner {
          note.is_final = true
        } else {
          (note.read_at, note.read_when, note.was_misread) = (none, none, true)
        }
      }

      if visit is not none {
        next.removals.insert(0, PlainRemoval {
          runner: if runner == 0 { "Rosa" } else { "Kofi" },
          checkpoint: names[place],
          remover: if person is :office { "Race Office" } else { person.name },
          minute: now,
          unread_again: if listener is :this_runner { 0 } else { marked.size },
        })
      }

      next.times[runner][place] = none
      seen = Seen.of(visit else Visit { arrived: now })
      answer: Answer? = if marks.is_empty() { none } else { Answer { marks, listener } }
      client.post_call(Server.visits.remove(place_id, runner_id, seen, answer))
    }
    :read_and_remove => {
      // These steps would seldom come together by chance.
      @take_step(edit live, Step { ..step, action: :arrive })
      for index in 0..min(@notes.size, 4) {
        @take_step(edit live, Step { ..step, action: :deliver, pick: index })
      }

      return @take_step(edit live, Step { ..step, action: :remove_arrival })
    }
    :set_withdrawn => {
      is_allowed = person is :office
      next.is_withdrawn[runner] = pick == 1
      client.post_call(Server.runners.set_withdrawn(runner_id, pick == 1))
    }
    :move_checkpoint => {
      is_allowed = person is :office and (@packs[place] is none or @km[place] == distances[pick])
      next.km[place] = distances[pick]
      was = checkpoints.Details { name: names[place], distance: @km[place], is_camp: place == 1 }
      moved = checkpoints.Details { ..was, distance: distances[pick] }
      asking = Server.checkpoints.effect_of_distance(place_id, distances[pick])
      if is_allowed and next.is_possible() {
        waiting = @notes.filter(note => note.read_at is none and @desk_of(note) is not none)
        returned = waiting.count(note => next.desk_of(note) is none)
        rerouted = waiting.count(note => next.desk_of(note) != @desk_of(note)) - returned
        expect client.send(asking) == checkpoints.Effect { returned, rerouted }
      } else {
        expect 400 <= client.post_call(asking).status() < 500
      }

      client.post_call(Server.checkpoints.update(place_id, Edit.of(was, moved)))
    }
    :make_pack => {
      is_allowed = is_allowed and @packs[place] is none
      making = client.post_call(Server.packs.make(place_id))
      id = live.people[0].send(Server.packs.at_desk(place_id))?.id else ""
      next.make_pack(place, id, now)
      making
    }
    :write_and_pack => {
      // Most packs would be empty otherwise.
      @take_step(edit live, Step { ..step, action: :write })
      desk = @desk_of(@notes[@notes.size - 1]) else return
      return @take_step(edit live, Step { ..step, action: :make_pack, place: desk })
    }
    :enter => {
      (at, pack) = @some_pack(place) else return
      saved = @times[runner][at]
      was = Stay { arrived: saved?.arrived, left: saved?.left }
      stay = match pick {
        0 => Stay {}
        1 => was
        2 => Stay { arrived: now }
        3 => Stay { arrived: pack.made - 2m }
        4 => Stay { arrived: pack.made - 2m, left: pack.made }
        else => Stay { arrived: pack.made - 2m, left: pack.made - 1m }
      }

      ticks = @notes
        .filter(it => it.runner == runner and it.pack == at)
        .map(it => Tick { note_id: it.id, was_read: (it.number + place) % 3 != 0 })
      is_allowed = works(person, at) and next.enter(at, runner, stay, ticks)
      client.post_call(
        Server.entries.enter(live.place_ids[at], pack.id, runner_id, ticks, Edit.of(was, stay))
      )
    }
    :close_pack => {
      (at, pack) = @some_pack(place) else return
      count = @notes.count(it => it.pack == at) + if pick >= 4 { 1 } else { 0 }
      is_allowed = works(person, at) and pick < 4
      next.packs[at] = none
      for edit note in next.notes {
        if note.pack == at { note.pack = none }
      }

      client.post_call(Server.packs.close(live.place_ids[at], pack.id, Seen.of(count)))
    }
  }

  if is_allowed and next.is_possible() {
    expect reply.status() == 200
    self = next
  } else {
    expect 400 <= reply.status() < 500
  }
}

fn Model.compare_writers(self, live: Live) {
  for person in Person.all {
    threads = live.people[Int(person)].send(Server.notes.mine())
    expect threads.flat_map(it => it.notes.map(note => (note.id, it.runner.id))).sorted()
      == @notes.filter(it => it.writer == person).map(it => (it.id, live.runner_ids[it.runner]))

    shown = threads.flat_map(thread => thread.notes)
    expected = @notes.filter(note => note.writer == person).map(note => {
      state = if note.read_at is none { "waiting" } else { "delivered" }
      (
        note.id,
        note.letter,
        @desk_of(note).map(place => "{state} at {names[place]}") else "returned",
      )
    })

    expect shown.sorted_by(note => note.id).map(note => (note.id, note.letter, describe(note)))
      == expected
    expect shown.filter(note => note.was_misread).map(note => note.id).sorted()
      == @notes.filter(note => note.writer == person and note.was_misread).map(note => note.id)
    for note in shown {
      plain = @notes.first_where(it => it.id == note.id) else panic("the ids are the same")
      expect (note.paper?.place, note.paper?.since)
        == (
          plain.pack.map(place => names[place]),
          if plain.pack is some(place) { @packs[place]?.made } else { none },
        )
      if note.status is :delivered(receipt) { expect receipt.at.round_down(1m) == plain.read_when }
    }
  }
}

fn describe(note: notes.OwnNote) -> Text {
  match note.status {
    :waiting(stop) => "waiting at {stop.name}"
    :delivered(receipt) => "delivered at {receipt.place}"
    :returned(_) => "returned"
  }
}

fn Model.compare_desk(self, live: Live, place: Int) {
  (office, place_id) = (live.people[0], live.place_ids[place])
  everyone = office.send(Server.roster.for_checkpoint(place_id)).runners
  expect everyone.size == 2
  for runner, runner_id in live.runner_ids {
    at_desk = @notes.filter(note => note.runner == runner and @desk_of(note) == place)
    here = at_desk.filter(note => note.pack is none)
    shown = office.send(Server.desk.notes_for(place_id, runner_id))
    expect shown.map(it => (it.slip.id, it.receipt is none))
      == here.map(it => (it.id, it.read_at is none))

    listed = everyone.first_where(it => it.runner.id == runner_id) else panic("a runner is missing")
    expect listed.presence == @presence(runner, place)
      and listed.stop.visit == @times[runner][place]
    expect listed.unread == here.count(note => note.read_at is none)
    expect listed.on_paper == office.send(Server.desk.on_paper(place_id, runner_id))
    expect listed.on_paper.flat_map(it => List.filled(it.count, it.place)).sorted()
      == at_desk.filter_map(note => some(names[try note.pack])).sorted()
  }
}

fn Model.compare_packs(self, live: Live) {
  office = live.people[0]
  expect office.send(Server.packs.list()).map(it => it.id)
    == @packs.filter_map(pack => pack).sorted_by(it => it.made).map(it => it.id)
  for place, open in @packs {
    pack = open else continue
    printed = office.send(Server.printout.of_pack(live.place_ids[place], pack.id))
    expected = @notes.filter(note => note.pack == place).sorted_by(note => note.number)
    expect printed.time_sheet.map(it => it.id) == pack.time_sheet.map(it => live.runner_ids[it])
    expect printed.pack.notes == expected.size
    expect printed.pages.flat_map(page => page.notes).map(it => (it.number, it.id, it.text))
      == expected.map(it => (it.number, it.id, Text(it.letter.text)))
  }
}

fn Model.compare_removals(self, live: Live) {
  shown = live.people[0].send(Server.removals.list()).map(removal => {
    removals.ListedRemoval { runner, checkpoint, remover, at, unread_again, .. } = removal
    PlainRemoval { runner, checkpoint, remover, minute: at.round_down(1m), unread_again }
  })

  expect shown == @removals
}

test "the server accepts and shows just what a plain model does" (steps: [Step; 65])
    with scenarios {
  set_time_limit(5m)
  play(() => {
    (race, (mo, mo_id)) = (camp_race(), invited("mo", :marshal))
    var live = Live {
      people: [copy race.organizer, copy mo, joined("ann")],
      place_ids: [copy race.well, copy race.camp, copy race.dunes, copy race.coast],
      runner_ids: [copy race.rosa, copy race.kofi],
    }

    for id in live.place_ids[..2] { race.organizer.send(Server.posts.add(id, mo_id)) }
    var model = Model {}
    for step in steps {
      // Each step has a minute to itself, so the model knows the time that the server records.
      wait(Clock.now().round_down(1m) + 61s - Clock.now())
      model.take_step(edit live, step)
      model.compare_writers(live)
      model.compare_desk(live, step.place)
      model.compare_packs(live)
    }

    for place in 0..4 { model.compare_desk(live, place) }
    model.compare_removals(live)
  })
}
