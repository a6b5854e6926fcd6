// Proves that no query that reads ranges depends on the range of someone who isn't singing this
// year, unless she's the one who asks. Nothing calls this code.
import server/backend { User }
import server/private_rows { Private }
import ../share/arrangement { Arrangement }
import ./book
import ./roster
import ./state { State, Voice }
import ./voices

type Outcome<T, E> = replied(T) | refused(E)

fn outcome<T, E>(ask: fn() -> T fails E) -> Outcome<T, E> {
  :replied(ask() catch refusal { return :refused(refusal) })
}

// Sets, changes or clears a range, if it's one that `user` may not see.
fn change_if_hidden(edit db: State, user: User, singer_id: Str, other: Voice?) {
  claim look_alike(old db, db, user)

  if singer_id == user.id or db.roster.has(singer_id) { return }
  voice = other else return db.voices.remove(singer_id)
  db.voices.put(singer_id, Private(singer_id, voice))
}

// The two differ in nothing but ranges that `user` may not see.
spec fn look_alike(a: State, b: State, user: User) -> Bool {
  identical(a, State { ..b, voices: a.voices }) and every id: Text {
    if id == user.id or a.roster.has(id) { identical(a.voices.row(id), b.voices.row(id)) }
  }
}

proof fn sections_are_the_same(a: State, b: State, user: User) {
  require look_alike(a, b, user)

  claim every id: Text {
    every written: Arrangement {
      identical(book.sections_of(a, user, id, written), book.sections_of(b, user, id, written))
    }
  }

  prove every id: Text {
    identical(roster.singer(a, user, id), roster.singer(b, user, id))
  }
}

pub fn song_keeps_secret(
  edit db: State,
  user: User,
  id: Text,
  singer_id: Str,
  other: Voice?,
) -> ProofOnly<Bool> fails nothing {
  claim result

  before = outcome(() => book.song(user, db, id))
  change_if_hidden(edit db, user, singer_id, other)
  proof sections_are_the_same(old db, db, user)
  prove identical(roster.singing(old db, user), roster.singing(db, user))
  after = outcome(() => book.song(user, db, id))
  proof_only(identical(before, after))
}

pub fn contents_keeps_secret(
  edit db: State,
  user: User,
  singer_id: Str,
  other: Voice?,
) -> ProofOnly<Bool> fails nothing {
  claim result

  before = outcome(() => book.contents(user, db))
  change_if_hidden(edit db, user, singer_id, other)
  proof sections_are_the_same(old db, db, user)
  after = outcome(() => book.contents(user, db))
  proof_only(identical(before, after))
}

pub fn my_parts_keeps_secret(
  edit db: State,
  user: User,
  singer_id: Str,
  other: Voice?,
) -> ProofOnly<Bool> fails nothing {
  proved require db.is_valid()
  claim result

  before = outcome(() => book.my_parts(user, db))
  change_if_hidden(edit db, user, singer_id, other)
  proof sections_are_the_same(old db, db, user)
  prove db.is_valid()
  after = outcome(() => book.my_parts(user, db))
  proof_only(identical(before, after))
}

pub fn singing_keeps_secret(
  edit db: State,
  user: User,
  singer_id: Str,
  other: Voice?,
) -> ProofOnly<Bool> fails nothing {
  claim result

  before = roster.singing(db, user)
  change_if_hidden(edit db, user, singer_id, other)
  after = roster.singing(db, user)
  proof_only(identical(before, after))
}

pub fn own_range_keeps_secret(
  edit db: State,
  user: User,
  singer_id: Str,
  other: Voice?,
) -> ProofOnly<Bool> fails nothing {
  claim result

  before = outcome(() => voices.mine(user, db))
  change_if_hidden(edit db, user, singer_id, other)
  after = outcome(() => voices.mine(user, db))
  proof_only(identical(before, after))
}
