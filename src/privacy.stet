// Proves that a supporter learns nothing of anyone else's notes by reading. Nothing calls this
// code. What a marshal or a refused change can give away is tested in access.tests.
import server/backend { User }
import server/private_rows { Private }
import ./access
import ./account
import ./desk
import ./entries
import ./notes
import ./packs
import ./posts
import ./printout
import ./race
import ./roles { Role }
import ./roster
import ./state { Delivery, Misreading, Note, OnPaper, State }
import ./tracking
import ./visits

// A note is written, changed, moved, taken back, delivered, misread or put on paper.
pub data Secret {
  id: Text,
  note: Private<Note>?,
  delivery: Delivery?,
  was_misread: Bool,
  paper: OnPaper?,
}

// There's one of these for each query that doesn't take `Staff`. Add one for each new query.
pub fn hidden_in_me(edit db: State, user: User, secret: Secret) -> ProofOnly<Bool> fails nothing {
  claim result

  hides(edit db, user, secret, state => account.me(user, state))
}

pub fn hidden_in_race(edit db: State, user: User, secret: Secret) -> ProofOnly<Bool> fails nothing {
  claim result

  hides(edit db, user, secret, state => race.details(user, state))
}

pub fn hidden_in_board(edit db: State, user: User, secret: Secret) -> ProofOnly<Bool>
    fails nothing {
  claim result

  hides(edit db, user, secret, state => tracking.board(user, state))
}

pub fn hidden_in_runner(edit db: State, user: User, secret: Secret, id: Text) -> ProofOnly<Bool>
    fails nothing {
  claim result

  hides(edit db, user, secret, state => tracking.runner(user, state, id))
}

pub fn hidden_in_posts(edit db: State, user: User, secret: Secret) -> ProofOnly<Bool>
    fails nothing {
  claim result

  hides(edit db, user, secret, state => posts.mine(user, state))
}

pub fn hidden_in_desk(
  edit db: State,
  user: User,
  secret: Secret,
  id: Text,
  runner_id: Text,
) -> ProofOnly<Bool> fails nothing {
  claim result

  hides(edit db, user, secret, state => desk.notes_for(user, state, id, runner_id))
}

pub fn hidden_in_bundles(
  edit db: State,
  user: User,
  secret: Secret,
  id: Text,
  runner_id: Text,
) -> ProofOnly<Bool> fails nothing {
  claim result

  hides(edit db, user, secret, state => desk.on_paper(user, state, id, runner_id))
}

pub fn hidden_in_marks(
  edit db: State,
  user: User,
  secret: Secret,
  id: Text,
  runner_id: Text,
) -> ProofOnly<Bool> fails nothing {
  claim result

  hides(edit db, user, secret, state => visits.marks(user, state, id, runner_id))
}

pub fn hidden_in_roster(edit db: State, user: User, secret: Secret, id: Text) -> ProofOnly<Bool>
    fails nothing {
  claim result

  hides(edit db, user, secret, state => roster.for_checkpoint(user, state, id))
}

pub fn hidden_in_pack(edit db: State, user: User, secret: Secret, id: Text) -> ProofOnly<Bool>
    fails nothing {
  claim result

  hides(edit db, user, secret, state => packs.at_desk(user, state, id))
}

pub fn hidden_in_printout(
  edit db: State,
  user: User,
  secret: Secret,
  id: Text,
  pack_id: Text,
) -> ProofOnly<Bool> fails nothing {
  claim result

  hides(edit db, user, secret, state => printout.of_pack(user, state, id, pack_id))
}

pub fn hidden_in_entry(
  edit db: State,
  user: User,
  secret: Secret,
  id: Text,
  pack_id: Text,
  bib: Int?,
) -> ProofOnly<Bool> fails nothing {
  claim result

  hides(edit db, user, secret, state => entries.find(user, state, id, pack_id, bib))
}

// Whether a supporter gets the same answer before and after the secret.
inline fn hides<T: Owned, E: Owned>(
  edit db: State,
  user: User,
  secret: Secret,
  ask: fn(State) -> T fails E,
) -> ProofOnly<Bool> fails nothing {
  if user.role > Role.supporter.rank() or is_theirs(db, user, secret) { return proof_only(true) }
  before = outcome(() => ask(db))
  plant(edit db, secret)
  after = outcome(() => ask(db))
  proof_only(identical(before, after))
}

// This one holds for marshals and organizers too.
pub fn lists_only_own_notes(edit db: State, user: User, secret: Secret) -> ProofOnly<Bool>
    fails nothing {
  claim result

  if is_theirs(db, user, secret) { return proof_only(true) }
  before = outcome(() => notes.mine(user, db))
  own = access.own_notes(db, access.asking(user))
  plant(edit db, secret)
  own_after = access.own_notes(db, access.asking(user))
  prove every pair in own { pair.0 != secret.id and own_after.has(pair) }
  prove every pair in own_after { pair.0 != secret.id and own.has(pair) }
  proof same_members_sorted(own, own_after, (a, b) => a.0 < b.0)
  after = outcome(() => notes.mine(user, db))
  proof_only(identical(before, after))
}

fn is_theirs(db: State, user: User, secret: Secret) -> Bool {
  db.notes.get(secret.id)?.owner == user.id or secret.note?.owner == user.id
}

fn plant(edit db: State, secret: Secret) {
  Secret { id, note, delivery, was_misread, paper } = secret
  if note is some(row) { db.notes.put(id, row) } else { db.notes.remove(id) }
  if delivery is some(row) { db.deliveries.put(id, row) } else { db.deliveries.remove(id) }
  if was_misread { db.misreadings.put(id, Misreading {}) } else { db.misreadings.remove(id) }
  if paper is some(row) { db.on_paper.put(id, row) } else { db.on_paper.remove(id) }
}

// A refusal can give a secret away too, so it's compared like a reply.
type Outcome<T, E> = replied(T) | refused(E)

fn outcome<T, E>(ask: fn() -> T fails E) -> Outcome<T, E> {
  :replied(ask() catch refusal { return :refused(refusal) })
}
