// Who is singing this year.
import calls
import extra/text_order
import server/backend { Staff, Tx, User }
import ../share/fit { Singer }
import ./access
import ./account
import ./state { State }

pub data Member { singer: Singer, checked_at: Moment?, song_count: Int }
pub data RestingMember { key id: Text, name: Text }

// `singing` runs from the highest voice to the lowest. `resting` leaves out disabled accounts.
pub data Roster { singing: List<Member>, resting: List<RestingMember> }

export query everyone(user: User) -> Roster {
  (db, accounts) = state.with_accounts()
  enabled_ids = accounts.filter(it => not it.disabled).map(it => it.id)
  Roster { singing: singing(db, user), resting: resting(db, enabled_ids) }
}

pub fn singing(db: State, user: User) -> List<Member> {
  var found = db.roster.all().keys().map(id => Member {
    singer: singer(db, user, id),
    checked_at: access.voice(db, user, id)?.checked_at,
    song_count: db.assignments.count_by(it => it.singer, id),
  })

  text_order.sort_by(edit found, it => it.singer.name)
  found.sort_by(it => it.singer.range.map(voice => -(voice.low + voice.high)) else 0)
  found
}

fn resting(db: State, ids: [Text]) -> List<RestingMember> {
  var found = ids
    .filter(id => not db.roster.has(id))
    .map(id => RestingMember { id, name: account.name_of(db, id) })
  text_order.sort_by(edit found, it => it.name)
  found
}

pub fn singer(db: State, user: User, id: Str) -> Singer {
  claim result.id == id
  claim if db.roster.has(id) { result.range == db.saved_range(id) }

  Singer { id, name: account.name_of(db, id), range: access.voice(db, user, id)?.range }
}

export mutation set_singing(_: Staff, edit db: State, edit tx: Tx, id: Text, is_singing: Bool) {
  member = tx.members.get(id) else fail calls.not_found("That person isn't in the group any more.")
  if not is_singing { return leave(edit db, id) }
  if member.disabled {
    fail calls.invalid("Their account is disabled. Enable it under People first.")
  }

  db.roster.put(id, ())
}

// She gives up her parts too, so that no song is called ready on the strength of someone who's
// gone.
pub fn leave(edit db: State, singer_id: Str) {
  claim every song_id: Text { db.assignments.row((song_id, singer_id)) is none }
  claim db.assignments.count_by(it => it.singer, singer_id) == 0
  claim every key: (Text, Text) {
    if key.1 != singer_id { db.assignments.row(key) == (old db).assignments.row(key) }
  }

  keys = db.assignments.all_with_key(it => it.singer, singer_id).keys()
  for done, key in keys {
    invariant every i in 0..done { db.assignments.row(keys[i]) is none }

    db.assignments.remove(key)
  }

  db.roster.remove(singer_id)
}
