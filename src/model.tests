// Plays generated steps on the real server and on a plain model of NOTES.md, and compares what each
// accepts and shows. The model uses none of the app's logic, and has to stay that way.
import calls { Edit, Seen }
import server/scenarios { Reply, TestClient, wait }
import ../share/course { Distance }
import ../share/journey { Visit }
import ./account { joined, signed_in }
import ./checkpoints
import ./desk { Slip }
import ./entries { Stay, Tick }
import ./main { play }
import ./moderation
import ./notes { Letter }
import ./packs
import ./people { id_of, invited }
import ./posts
import ./printout
import ./removals
import ./roster
import ./runners
import ./support/races { camp_race }
import ./visits { Answer, Listener }

// Mo is a marshal at the first two checkpoints, and Ann is a supporter.
type Person = organizer | mo | ann
type Runner = Int where 0 <= it <= 1
type Place = Int where 0 <= it <= 3
type Pick = Int where 0 <= it <= 5
type Roll = Int where 0 <= it <= 3

type Action =
  | write
  | rewrite
  | take_back
  | move_note
  | delete_notes
  | deliver
  | arrive
  | arrive_late
  | leave
  | correct
  | remove_arrival
  | read_and_remove
  | set_withdrawn
  | move_checkpoint
  | make_pack
  | write_and_pack
  | enter
  | close_pack

// `pick` and `roll` are dice. They choose whatever else the action needs, such as a note, a
// distance or a time.
data Step { action: Action, person: Person, runner: Runner, place: Place, pick: Pick, roll: Roll }

const place_names: List<Text> = ["Well", "Camp", "Dunes", "Coast"]
const runner_names: List<Text> = ["Rosa", "Kofi"]
const distances: List<Distance> = [5.0, 10.0, 25.0, 25.1, 60.0, 60.1]

// ## The model

// A note `is_final` once the arrival that it was read under has gone. `pack` is the place
// whose pack has it.
data PlainNote {
  id: Text,
  writer: Person,
  runner: Int,
  letter: Letter,
  read_at: Int? = none,
  is_final: Bool = false,
  was_misread: Bool = false,
  read_when: Moment? = none,
  pack: Int? = none,
  number: Int = 0,
  changes: Int = 0,
}

data PlainPack { id: Text, made: Moment, time_sheet: List<Int>, entered: List<Int> = [] }

data PlainRemoval {
  runner: Text,
  checkpoint: Text,
  remover: Text,
  minute: Moment,
  unread_again: Int,
}

type Model {
  km: List<Distance> = [10.0, 25.0, 42.5, 60.0],
  is_withdrawn: List<Bool> = [false, false],
  times: List<List<Visit?>> = [[none, none, none, none], [none, none, none, none]],
  notes: List<PlainNote> = [],
  removals: List<PlainRemoval> = [],  // newest first
  packs: List<PlainPack?> = [none, none, none, none],
}

fn works(person: Person, place: Int) -> Bool {
  person is :organizer or (person is :mo and place < 2)
}

fn may_change(person: Person, note: PlainNote) -> Bool {
  note.writer == person and note.read_at is none and note.pack is none
}

fn Model.course(self) -> List<Int> { List.filled_by(4, place => place).sorted_by(it => @km[it]) }

// The checkpoints that a runner hasn't left, nearest first.
fn Model.remaining(self, runner: Int) -> List<Int> {
  var places = List<Int>()
  if @is_withdrawn[runner] { return places }
  for place in @course() {
    if @times[runner][place] is not none { places.clear() }
    if @times[runner][place]?.left is none { places.push(place) }
  }

  places
}

fn Model.presence(self, runner: Int, place: Int) -> roster.Presence {
  if not @remaining(runner).has(place) { return :gone }
  if @times[runner][place] is none { :expected } else { :here }
}

// The desk that a note is on, whether or not it has been read out.
fn Model.desk_of(self, note: PlainNote) -> Int? {
  if note.read_at is some(place) { return place }
  for place in @remaining(note.runner) {
    if @km[place] >= (note.letter.hold else 0.1) { return place }
  }

  none
}

fn Model.is_possible(self) -> Bool {
  for visits in @times {
    var moments = List<Moment>()
    for place in @course() {
      if visits[place] is some(visit) {
        moments.extend([visit.arrived, visit.left else visit.arrived])
      }
    }

    if moments != moments.sorted() or moments.any(moment => moment > Clock.now()) { return false }
  }

  Set.of(@km.map(km => km.units)).size == 4
}

// The first runner has the lower bib.
fn Model.add_pack(edit self, place: Int, id: Str, made: Moment) {
  var time_sheet = List<Int>(), count = 0
  for runner in 0..2 {
    if @presence(runner, place) is not :gone { time_sheet.push(runner) }
    for index, note in copy @notes {
      if note.runner != runner or note.read_at is not none or note.pack is not none { continue }
      if @desk_of(note) != place { continue }
      count += 1
      @notes[index] = PlainNote { ..note, pack: place, number: count }
    }
  }

  @packs[place] = PlainPack { id, made, time_sheet }
}

// Returns false if the entry should be refused.
fn Model.add_entry(edit self, place: Int, runner: Int, stay: Stay, ticks: [Tick]) -> Bool {
  var pack = @packs[place] else return false
  if pack.entered.has(runner) { return false }
  pack.entered.push(runner)
  @packs[place] = pack
  if stay.arrived is some(arrived) {
    @times[runner][place] = Visit { arrived, left: stay.left }
  } else if @times[runner][place] is not none {
    return false
  }

  further = @course().filter(other => @km[other] > @km[place])
  signs_of_leaving = further.map(other => @times[runner][other]?.arrived) + [stay.left]
  had_left = signs_of_leaving.any(sign => sign is some(moment) and moment < pack.made)
  for edit note in @notes {
    tick = ticks.first_where(it => it.note_id == note.id) else continue
    note.pack = none
    if not tick.was_read { continue }
    arrived = stay.arrived else return false
    if had_left { return false }
    (note.read_at, note.read_when, note.was_misread) = (place, max(arrived, pack.made), false)
  }

  true
}

// ## Steps

// The real server's people, by `Person`, and the ids that it gave the places and the runners.
data Live { people: List<TestClient>, place_ids: List<Text>, runner_ids: List<Text> }

fn Live.client(self, person: Person) -> TestClient { @people[Int(person)] }

// Each action sends its call to the server, and says what the model would become. One that has no
// note, arrival or pack to act on does nothing.
fn Model.take_step(edit self, edit live: Live, step: Step) {
  match step.action {
    :write => @write(live, step)
    :rewrite => @rewrite(live, step)
    :take_back => @take_back(live, step)
    :move_note => @move_note(live, step)
    :delete_notes => @delete_notes(edit live, step)
    :deliver => @deliver(live, step)
    :arrive => @arrive(live, step, at: none)
    :arrive_late => @arrive(live, step, at: step.typed_time())
    :leave => @leave(live, step)
    :correct => @correct(live, step)
    :remove_arrival => @remove_arrival(live, step)
    :read_and_remove => @read_and_remove(live, step)
    :set_withdrawn => @set_withdrawn(live, step)
    :move_checkpoint => @move_checkpoint(live, step)
    :make_pack => @make_pack(live, step)
    :write_and_pack => @write_and_pack(live, step)
    :enter => @enter(live, step)
    :close_pack => @close_pack(live, step)
  }
}

// The server has to accept a call just when it's allowed and leaves a race that's possible.
fn Model.settle(edit self, reply: Reply, take next: Model, is_allowed: Bool) {
  if is_allowed and next.is_possible() {
    expect reply.status() == 200
    self = next
  } else {
    expect 400 <= reply.status() < 500
  }
}

fn this_minute() -> Moment { Clock.now().round_down(1m) }

// From a minute ahead to 24 minutes ago.
fn Step.typed_time(self) -> Moment { this_minute() - 1m * (@pick * @pick - 1) }

// Half of them are held.
fn Step.letter(self) -> Letter {
  hold: Distance? = if @roll < 2 { none } else { distances[@pick] }
  Letter { text: "Note {@pick}", signature: "Writer {@roll}", hold }
}

// Returns a note and its index, or none if there are no notes.
fn Model.some_note(self, choice: Int) -> (Int, PlainNote)? {
  if @notes.is_empty() { none } else { (choice % @notes.size, @notes[choice % @notes.size]) }
}

// Returns a pack and its place, or none if no pack is open.
fn Model.some_pack(self, choice: Int) -> (Int, PlainPack)? {
  open = @course().filter_map(place => some((place, try @packs[place])))
  if open.is_empty() { none } else { open[choice % open.size] }
}

// ## Steps with notes

fn Model.write(edit self, live: Live, step: Step) {
  Step { person, runner, .. } = step
  id = live.client(person).send(Server.notes.write(live.runner_ids[runner], step.letter()))
  @notes.push(PlainNote { id, writer: person, runner, letter: step.letter() })
}

fn Model.rewrite(edit self, live: Live, step: Step) {
  (index, note) = @some_note(step.pick) else return
  letter = step.letter()
  var next = copy self
  next.notes[index].letter = letter
  if letter != note.letter { next.notes[index].changes += 1 }
  call = Server.notes.rewrite(note.id, Edit.of(note.letter, letter))
  @settle(live.client(step.person).post_call(call), next, may_change(step.person, note))
}

fn Model.take_back(edit self, live: Live, step: Step) {
  (index, note) = @some_note(step.pick) else return
  var next = copy self
  _ = next.notes.remove(index)
  call = Server.notes.take_back(note.id, Seen.of(note.letter))
  @settle(live.client(step.person).post_call(call), next, may_change(step.person, note))
}

// Most moves would be refused, so each is its writer's, to the other runner and from an up-to-date
// screen, except in one of these ways.
type MoveTwist = by_anyone | to_anyone | from_first_screen | no_twist

fn Model.move_note(edit self, live: Live, step: Step) {
  (index, note) = @some_note(step.pick) else return
  twist = MoveTwist.all[step.roll]
  mover = if twist is :by_anyone { step.person } else { note.writer }
  to = if twist is :to_anyone { step.runner } else { 1 - note.runner }
  seen = if twist is :from_first_screen { 0 } else { note.changes }
  var next = copy self
  next.notes[index] = PlainNote { ..note, runner: to, changes: note.changes + 1 }
  is_allowed = may_change(mover, note) and to != note.runner and seen == note.changes
  call = Server.notes.move(note.id, Seen.of(seen), live.runner_ids[to])
  @settle(live.client(mover).post_call(call), next, is_allowed)
}

// Deletes Ann's. She's only disabled for the moment, and then signs in again.
fn Model.delete_notes(edit self, edit live: Live, step: Step) {
  (is_disabled, is_miscounted) = (step.pick >= 2, step.pick == 5)
  var next = copy self
  next.notes.retain(note => note.writer is not :ann or note.read_at is not none)
  count = @notes.size - next.notes.size + if is_miscounted { 1 } else { 0 }
  organizer = live.client(:organizer)
  ann_id = id_of(organizer, "ann")
  if is_disabled { organizer.send(Server.people.set_disabled(ann_id, true)) }
  call = Server.moderation.delete_undelivered(ann_id, Seen.of(count))
  reply = live.client(step.person).post_call(call)
  if is_disabled {
    organizer.send(Server.people.set_disabled(ann_id, false))
    live.people[Int(Person.ann)] = signed_in("ann")
  }

  @settle(reply, next, step.person is :organizer and is_disabled and not is_miscounted)
}

fn Model.deliver(edit self, live: Live, step: Step) {
  (index, note) = @some_note(step.pick) else return

  // Most desks would refuse, so this usually goes to the note's own.
  place = if step.pick < 4 { @desk_of(note) else step.place } else { step.place }
  var next = copy self
  next.notes[index] = PlainNote {
    ..note,
    read_at: place,
    read_when: this_minute(),
    was_misread: false,
  }

  is_allowed = works(step.person, place)
    and note.read_at is none
    and note.pack is none
    and @desk_of(note) == place
    and @presence(note.runner, place) is :here
  slip = Slip { id: note.id, text: note.letter.text, signature: note.letter.signature }
  call = Server.desk.deliver(live.place_ids[place], live.runner_ids[note.runner], Seen.of(slip))
  @settle(live.client(step.person).post_call(call), next, is_allowed)
}

// ## Steps with times and the course

fn Model.arrive(edit self, live: Live, step: Step, at: Moment?) {
  Step { person, runner, place, .. } = step
  var next = copy self
  next.times[runner][place] = Visit { arrived: at else this_minute() }
  is_allowed = works(person, place) and @times[runner][place] is none and not @is_withdrawn[runner]
  call = Server.visits.arrive(live.place_ids[place], live.runner_ids[runner], at)
  @settle(live.client(person).post_call(call), next, is_allowed)
}

fn Model.leave(edit self, live: Live, step: Step) {
  Step { person, runner, place, .. } = step
  var next = copy self
  if @presence(runner, place) is :here and @times[runner][place] is some(saved) {
    next.times[runner][place] = Visit { ..saved, left: this_minute() }
  }

  is_allowed = works(person, place) and @times[runner][place] is not none
  call = Server.visits.leave(live.place_ids[place], [copy live.runner_ids[runner]])
  @settle(live.client(person).post_call(call), next, is_allowed)
}

fn Model.correct(edit self, live: Live, step: Step) {
  Step { person, runner, place, pick, .. } = step
  saved = @times[runner][place] else return
  corrected = if pick % 2 == 0 {
    Visit { arrived: step.typed_time() }
  } else {
    Visit { ..saved, left: max(saved.arrived, step.typed_time()) }
  }

  var next = copy self
  next.times[runner][place] = corrected
  call =
    Server.visits.correct(live.place_ids[place], live.runner_ids[runner], Edit.of(saved, corrected))
  @settle(live.client(person).post_call(call), next, works(person, place))
}

fn Model.remove_arrival(edit self, live: Live, step: Step) {
  Step { person, runner, place, pick, .. } = step
  (place_id, runner_id) = (live.place_ids[place], live.runner_ids[runner])
  var marks = live.client(:organizer).send(Server.visits.marks(place_id, runner_id))
  marked = @notes.filter(it => it.runner == runner and it.read_at == place and not it.is_final)
  expect marks.map(it => it.note_id) == marked.map(it => it.id)

  // The question may have been shown before the last note was marked.
  is_stale = pick == 5 and marks.pop() is not none
  listener: Listener = if pick % 3 == 1 { :this_runner } else { :someone_else }
  var next = copy self
  next.times[runner][place] = none
  for edit note in next.notes {
    if not marked.has(note) { continue }
    if listener is :this_runner {
      note.is_final = true
    } else {
      (note.read_at, note.read_when, note.was_misread) = (none, none, true)
    }
  }

  if @times[runner][place] is not none {
    next.removals.insert(0, PlainRemoval {
      runner: runner_names[runner],
      checkpoint: place_names[place],
      remover: if person is :organizer { "Race Office" } else { person.name },
      minute: this_minute(),
      unread_again: if listener is :this_runner { 0 } else { marked.size },
    })
  }

  seen = Seen.of(@times[runner][place] else Visit { arrived: this_minute() })
  answer: Answer? = if marks.is_empty() { none } else { Answer { marks, listener } }
  call = Server.visits.remove(place_id, runner_id, seen, answer)
  @settle(live.client(person).post_call(call), next, works(person, place) and not is_stale)
}

// These steps would seldom come together by chance.
fn Model.read_and_remove(edit self, live: Live, step: Step) {
  @arrive(live, step, at: none)
  for index in 0..min(@notes.size, 4) { @deliver(live, Step { ..step, pick: index }) }
  @remove_arrival(live, step)
}

fn Model.set_withdrawn(edit self, live: Live, step: Step) {
  is_withdrawn = step.pick == 1
  var next = copy self
  next.is_withdrawn[step.runner] = is_withdrawn
  call = Server.runners.set_withdrawn(live.runner_ids[step.runner], is_withdrawn)
  @settle(live.client(step.person).post_call(call), next, step.person is :organizer)
}

// Asks what it would do first, as the page does.
fn Model.move_checkpoint(edit self, live: Live, step: Step) {
  Step { person, place, pick, .. } = step
  (client, place_id, distance) = (live.client(person), live.place_ids[place], distances[pick])
  var next = copy self
  next.km[place] = distance
  is_allowed = person is :organizer and (@packs[place] is none or @km[place] == distance)
  asking = Server.checkpoints.effect_of_distance(place_id, distance)
  if is_allowed and next.is_possible() {
    waiting = @notes.filter(note => note.read_at is none and @desk_of(note) is not none)
    returned = waiting.count(note => next.desk_of(note) is none)
    rerouted = waiting.count(note => next.desk_of(note) != @desk_of(note)) - returned
    expect client.send(asking) == checkpoints.Effect { returned, rerouted }
  } else {
    expect 400 <= client.post_call(asking).status() < 500
  }

  name = place_names[place]
  was = checkpoints.Details { name, distance: @km[place], is_camp: name == "Camp" }
  call = Server.checkpoints.update(place_id, Edit.of(was, checkpoints.Details { ..was, distance }))
  @settle(client.post_call(call), next, is_allowed)
}

// ## Steps with packs

fn Model.make_pack(edit self, live: Live, step: Step) {
  Step { person, place, .. } = step
  reply = live.client(person).post_call(Server.packs.make(live.place_ids[place]))
  id = live.client(:organizer).send(Server.packs.at_desk(live.place_ids[place]))?.id else ""
  var next = copy self
  next.add_pack(place, id, this_minute())
  @settle(reply, next, works(person, place) and @packs[place] is none)
}

// Most packs would be empty otherwise.
fn Model.write_and_pack(edit self, live: Live, step: Step) {
  @write(live, step)
  desk = @desk_of(@notes[@notes.size - 1]) else return
  @make_pack(live, Step { ..step, place: desk })
}

fn Model.enter(edit self, live: Live, step: Step) {
  Step { person, runner, pick, roll, .. } = step
  (place, pack) = @some_pack(roll) else return
  was = Stay { arrived: @times[runner][place]?.arrived, left: @times[runner][place]?.left }
  stay = match pick {
    0 => Stay {}
    1 => was
    2 => Stay { arrived: this_minute() }
    3 => Stay { arrived: pack.made - 2m }
    4 => Stay { arrived: pack.made - 2m, left: pack.made }
    else => Stay { arrived: pack.made - 2m, left: pack.made - 1m }
  }

  ticks = @notes
    .filter(it => it.runner == runner and it.pack == place)
    .map(it => Tick { note_id: it.id, was_read: (it.number + roll) % 3 != 0 })
  var next = copy self
  is_allowed = works(person, place) and next.add_entry(place, runner, stay, ticks)
  (place_id, runner_id) = (live.place_ids[place], live.runner_ids[runner])
  call = Server.entries.enter(place_id, pack.id, runner_id, ticks, Edit.of(was, stay))
  @settle(live.client(person).post_call(call), next, is_allowed)
}

fn Model.close_pack(edit self, live: Live, step: Step) {
  (place, pack) = @some_pack(step.roll) else return
  is_miscounted = step.pick >= 4
  count = @notes.count(it => it.pack == place) + if is_miscounted { 1 } else { 0 }
  var next = copy self
  next.packs[place] = none
  for edit note in next.notes {
    if note.pack == place { note.pack = none }
  }

  is_allowed = works(step.person, place) and not is_miscounted
  call = Server.packs.close(live.place_ids[place], pack.id, Seen.of(count))
  @settle(live.client(step.person).post_call(call), next, is_allowed)
}

// ## Comparing what's shown

fn Model.compare_writers(self, live: Live) {
  for person in Person.all {
    threads = live.client(person).send(Server.notes.mine())
    expect threads.flat_map(it => it.notes.map(note => (note.id, it.runner.id))).sorted()
      == @notes.filter(it => it.writer == person).map(it => (it.id, live.runner_ids[it.runner]))

    shown = threads.flat_map(thread => thread.notes)
    expected = @notes.filter(note => note.writer == person).map(note => {
      state = if note.read_at is none { "waiting" } else { "delivered" }
      (
        note.id,
        note.letter,
        @desk_of(note).map(place => "{state} at {place_names[place]}") else "returned",
      )
    })

    expect shown.sorted_by(note => note.id).map(note => (note.id, note.letter, describe(note)))
      == expected
    expect shown.filter(note => note.was_misread).map(note => note.id).sorted()
      == @notes.filter(note => note.writer == person and note.was_misread).map(note => note.id)
    for note in shown {
      plain = @notes.first_where(it => it.id == note.id) else panic("the ids are the same")
      expect (note.paper?.place, note.paper?.since)
        == (
          plain.pack.map(place => place_names[place]),
          if plain.pack is some(place) { @packs[place]?.made } else { none },
        )
      if note.status is :delivered(receipt) { expect receipt.at.round_down(1m) == plain.read_when }
    }
  }
}

fn describe(note: notes.OwnNote) -> Text {
  match note.status {
    :waiting(stop) => "waiting at {stop.name}"
    :delivered(receipt) => "delivered at {receipt.place}"
    :returned(_) => "returned"
  }
}

fn Model.compare_desk(self, live: Live, place: Int) {
  (organizer, place_id) = (live.client(:organizer), live.place_ids[place])
  everyone = organizer.send(Server.roster.for_checkpoint(place_id)).runners
  expect everyone.size == 2
  for runner, runner_id in live.runner_ids {
    at_desk = @notes.filter(note => note.runner == runner and @desk_of(note) == place)
    here = at_desk.filter(note => note.pack is none)
    shown = organizer.send(Server.desk.notes_for(place_id, runner_id))
    expect shown.map(it => (it.slip.id, it.receipt is none))
      == here.map(it => (it.id, it.read_at is none))

    listed = everyone.first_where(it => it.runner.id == runner_id) else panic("a runner is missing")
    expect listed.presence == @presence(runner, place)
      and listed.stop.visit == @times[runner][place]
    expect listed.unread == here.count(note => note.read_at is none)
    expect listed.on_paper == organizer.send(Server.desk.on_paper(place_id, runner_id))
    expect listed.on_paper.flat_map(it => List.filled(it.count, it.place)).sorted()
      == at_desk.filter_map(note => some(place_names[try note.pack])).sorted()
  }
}

fn Model.compare_packs(self, live: Live) {
  organizer = live.client(:organizer)
  expect organizer.send(Server.packs.list()).map(it => it.id)
    == @packs.filter_map(pack => pack).sorted_by(it => it.made).map(it => it.id)
  for place, open in @packs {
    pack = open else continue
    printed = organizer.send(Server.printout.of_pack(live.place_ids[place], pack.id))
    expected = @notes.filter(note => note.pack == place).sorted_by(note => note.number)
    expect printed.time_sheet.map(it => it.id) == pack.time_sheet.map(it => live.runner_ids[it])
    expect printed.pack.notes == expected.size
    expect printed.pages.flat_map(page => page.notes).map(it => (it.number, it.id, it.text))
      == expected.map(it => (it.number, it.id, Text(it.letter.text)))
  }
}

fn Model.compare_removals(self, live: Live) {
  shown = live.client(:organizer).send(Server.removals.list()).map(removal => {
    removals.ListedRemoval { runner, checkpoint, remover, at, unread_again, .. } = removal
    PlainRemoval { runner, checkpoint, remover, minute: at.round_down(1m), unread_again }
  })

  expect shown == @removals
}

test "the server accepts and shows just what a plain model does" (steps: [Step; 65])
    with scenarios {
  set_time_limit(5m)
  play(() => {
    (race, (mo, mo_id)) = (camp_race(), invited("mo", :marshal))
    var live = Live {
      people: [copy race.organizer, copy mo, joined("ann")],
      place_ids: [copy race.well, copy race.camp, copy race.dunes, copy race.coast],
      runner_ids: [copy race.rosa, copy race.kofi],
    }

    for id in live.place_ids[..2] { race.organizer.send(Server.posts.add(id, mo_id)) }
    var model = Model {}
    for step in steps {
      // Each step has a minute to itself, so the model knows the time that the server records.
      wait(this_minute() + 61s - Clock.now())
      model.take_step(edit live, step)
      model.compare_writers(live)
      model.compare_desk(live, step.place)
      model.compare_packs(live)
    }

    for place in 0..4 { model.compare_desk(live, place) }
    model.compare_removals(live)
  })
}
