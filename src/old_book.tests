// A book that was saved before names had to differ, and before keys could be chosen.
import server/members
import server/private_rows { Private }
import server/rules
import server/saved_state
import server/scenarios { main_host, start }
import server/store
import ../share/arrangement { Arrangement, PartId }
import ../share/examples { notes }
import ./account { renaming, signed_in }
import ./group { Group, Member, alto, bass, new_arranger, shenandoah, soprano }
import ./main { server_settings }
import ./refusals { name_is_taken, part_name_is_taken }
import ./state { AssignmentIndexes, UserName, Voice }

with scenarios

data OldSong { arrangement: Arrangement, added_by: Text, changed_by: Text, changed_at: Moment }

// The same tables as State, with none of its rules.
type OldState {
  names: store.Table<Text, UserName> = store.Table(),
  voices: store.Table<Text, Private<Voice>> = store.Table(),
  songs: store.Table<Text, OldSong> = store.Table(),
  roster: store.Table<Text, ()> = store.Table(),
  assignments: store.Table<(Text, Text), PartId, store.InMemory, AssignmentIndexes> = store.Table(),
}

OldState is store.Tables

OldState is saved_state.Stored {
  keeps_members = true
  keeps_jobs = true

  fn rules(_before: OldState, _after: OldState, edit _tx: saved_state.Tx) {}
}

const old_database = saved_state.Database<OldState>.new()

// Group's Shenandoah, except that Sue and Ali are both called Sam, and sing "Alto 1" and "Alto  1".
// Returns the singers' ids.
fn write_old_book(
  edit db: OldState,
  edit tx: saved_state.Tx,
  password: members.PasswordHash,
) -> List<Text> {
  var arrangement = shenandoah(), ids = List<Text>()
  arrangement.parts[0].name = "Alto 1"
  arrangement.parts[1].name = "Alto  1"
  db.songs.insert("song", OldSong { arrangement, added_by: "", changed_by: "", changed_at: tx.now })
  for (login, name, range, part) in [
    ("sue", "Sam", "G3-F5", soprano),
    ("ali", "Sam", "F3-D5", alto),
    ("bob", "bob", "E2-E4", bass),
  ] {
    id = members.add_account(edit tx, "{login}@example.com", password, old_database).id
    db.names.insert(id, name)
    db.voices.insert(id, Private(id, Voice { range: notes(range), checked_at: tx.now }))
    db.roster.insert(id, ())
    db.assignments.insert(("song", id), part)
    ids.push(id)
  }

  ids
}

// Runs a scene in which the server hasn't started, so that its disk is still empty.
fn play_before_start(scene: fn()) {
  settings = server_settings()
  scenarios.run(main.main, autostart: false, settings: settings.map(it => it[..]), scene)
}

// Saves that book on an empty disk, and then starts today's server on it.
fn open_old_book() -> Group {
  ids = main_host().run_function(() => {
    with saved_state.Store = old_database.open_in("data", state.store_options) {
      password = members.hash_password("a-password", old_database)
      saved = old_database.change(
        rules.no_caller(),
        (db, tx) => write_old_book(edit db, edit tx, password),
      )
      old_database.close()
      saved
    }
  })

  start([])
  Group {
    director: signed_in("director"),
    arranger: new_arranger(),
    sue: Member { client: signed_in("sue"), id: ids[0] },
    ali: Member { client: signed_in("ali"), id: ids[1] },
    bob: Member { client: signed_in("bob"), id: ids[2] },
    song_id: "song",
  }
}

test "repeats that are already saved still open and work" {
  play_before_start(() => {
    choir = open_old_book()
    expect choir.cast() == ["Alto 1: Sam", "Alto  1: Sam", "Bass: bob"]
    expect choir.song().suggested_shift == -2 and choir.song().status is :ready

    choir.sue.set_range("A3-B4")
    choir.ali.set_range("D4-G5")
    choir.place(choir.sue, soprano, alto)
    choir.place(choir.ali, alto, soprano)
    expect choir.song().suggested_shift == 0 and choir.song().status is :ready
  })
}

test "a repeat is refused when that name or that song is next saved" {
  play_before_start(() => {
    choir = open_old_book()
    sam = choir.sue.client
    expect sam.send(renaming(sam, "Sam")) fails e and e.message == name_is_taken
    _ = sam.send(renaming(sam, "Sam K."))
    expect sam.send(renaming(sam, "Sam")) fails e and e.message == name_is_taken
    _ = choir.ali.client.send(renaming(choir.ali.client, "SAM"))

    for credit in [copy choir.song().arrangement.credit, "Anon."] {
      expect choir.correct(it => { it.credit = credit }) fails e and e.message == part_name_is_taken
    }

    choir.correct(it => { it.parts[1].name = "Alto 2" })
    expect choir.cast() == ["Alto 1: Sam K.", "Alto 2: SAM", "Bass: bob"]
  })
}

test "a song that was saved before keys could be chosen has none, and can be given one" {
  play_before_start(() => {
    choir = open_old_book()
    expect choir.song().key_choice.shift is none
    choir.choose(-3)
    expect choir.song().key_choice.shift == -3
  })
}
