import calls { Edit, Seen }
import server/access_test { Customer }
import server/scenarios { TestClient, anonymous }
import server/two_worlds
import ../share/arrangement { Arrangement, Part }
import ../share/examples { notes }
import ../share/key_choice { KeyChoice }
import ./account { signed_in }
import ./group { alto, new_arranger, new_singer, shenandoah }
import ./main { play }
import ./people { id_of, invited }
import ./songs
import ./casting
import ./choosing
import ./roster
import ./voices

// This fails if a user can see or change what's another's, or use what's only for directors. It
// finds each export by itself, so the list has only what the group is meant to share.
test "each route keeps users apart" with scenarios {
  set_time_limit(5m)
  access_test.run(play, set_up_users, [
    :shared("/_calls/account/join"),
    :shared("/_calls/reset/*"),
    :shared("/_calls/roster/everyone"),
    :shared("/_calls/book/* /_calls/songs/to_correct /_calls/songs/correct"),
  ])
}

// The test above lets a `:shared` route send anything. This one plays a scene twice, changing only
// a secret, and fails if any route then sends an outsider something different.
test "only a director can tell what a member's email address is" with scenarios {
  set_time_limit(5m)
  two_worlds.run(play, worlds => {
    (director, (bo, _)) = (signed_in("director"), invited("bo"))
    _ = worlds.secretly_either(
      owner: director,
      outsiders: [bo, new_arranger(), anonymous()],
      () => director.post_call(Server.people.invite("Ann", "ann@example.com", :singer)),
      () => director.post_call(Server.people.invite("Ann", "amy@example.com", :singer)),
    )
  })
}

test "only she can tell the range of someone who isn't singing this year" with scenarios {
  set_time_limit(5m)
  two_worlds.run(play, worlds => {
    (director, (ann, ann_id), (bo, _)) = (signed_in("director"), invited("ann"), invited("bo"))
    director.send(Server.roster.set_singing(ann_id, false))
    _ = director.send(Server.songs.add(shenandoah()))
    director.send(Server.people.invite("cy", "cy@example.com", :singer))
    _ = worlds.secretly(
      owner: ann,
      outsiders: [director, bo, anonymous()],
      () => ann.post_call(Server.voices.save(Edit.of(none, notes("G3-D5")))),
    )
    director.send(Server.people.withdraw(id_of(director, "cy")))
  })
}

// This is called for each of two users, on one server. If the test can't make an export work, it
// prints a line to add here, and a release waits for that.
fn set_up_users(name: Str) -> Customer {
  ((user, _), (signed_out, _)) = (invited(name), invited("old-{name}"))
  director = signed_in("director")
  expect signed_out.post("/_calls/sign_out", "").status() == 204
  (arranger, _) = invited("arranger-{name}", :arranger)
  (leaver, leaver_id) = invited("left-{name}", :arranger)
  song_id = arranger.send(Server.songs.add(Arrangement { ..shenandoah(), title: name }))
  director.send(Server.casting.place(song_id, leaver_id, Seen.of(none), alto))
  ready_id = add_ready_song(director, name)
  director.send(Server.people.invite("unsure-{name}", "unsure-{name}@example.com", :singer))
  director.send(Server.people.withdraw(id_of(director, "unsure-{name}")))
  director.send(Server.choosing.set_key(ready_id, Seen.of(KeyChoice {}), 2))
  Customer {
    people: [arranger, user],
    staff: [copy director],
    staff_only: [
      "/_calls/people/* /_calls/casting/* /_calls/choosing/* /_calls/roster/set_singing",
    ],
    refused: [(signed_out, "/_calls/account/me")],
    leavers: [(leaver, director.new_call(Server.people.set_disabled(leaver_id, true)))],
  }
}

// Only a ready song can be given a key, and the test wouldn't come upon one by itself.
fn add_ready_song(director: TestClient, name: Str) -> Text {
  solo = Arrangement {
    title: name,
    parts: [Part { id: alto, name: "Solo", range: notes("C4-C4") }],
  }

  (id, soloist) = (director.send(Server.songs.add(solo)), new_singer("solo-{name}", "C1-C7"))
  director.send(Server.casting.place(id, soloist.id, Seen.of(none), alto))
  id
}
