import server/scenarios { anonymous }
import ./account { joined, signed_in }
import ./group { new_arranger, shenandoah }
import ./main { play }

with scenarios

fn retitled() -> Edit<Arrangement> {
  Edit.of(shenandoah(), Arrangement { ..shenandoah(), title: "Oh Shenandoah" })
}

test "a singer or a visitor can't add, correct or delete a song" {
  play(() => {
    (ann, id) = (joined("ann"), new_arranger().send(Server.songs.add(shenandoah())))
    refusal = "Only arrangers and directors can change the song book."
    expect ann.send(Server.songs.add(shenandoah())) fails e and e.message == refusal
    expect ann.send(Server.songs.correct(id, retitled())) fails e and e.message == refusal
    expect ann.send(Server.songs.delete(id, Seen.of(shenandoah()))) fails e and e.message == refusal
    expect anonymous().send(Server.songs.add(shenandoah())) fails e and e.kind is :signed_out
  })
}

test "any arranger corrects a song, but only its own or a director deletes it" {
  play(() => {
    (ari, ash) = (new_arranger("ari"), new_arranger("ash"))
    id = ari.send(Server.songs.add(shenandoah()))
    deleting = Server.songs.delete(id, Seen.of(ash.send(Server.songs.correct(id, retitled()))))
    expect ash.send(deleting) fails e and e.kind is :forbidden
    signed_in(each("ari", "director")).send(deleting)
    expect ari.send(Server.songs.to_correct(id)) fails e and e.kind is :not_found
  })
}

test "a song isn't corrected or deleted from a screen that's out of date" {
  play(() => {
    ari = new_arranger()
    id = ari.send(Server.songs.add(shenandoah()))
    _ = ari.send(Server.songs.correct(id, retitled()))
    late = Edit.of(shenandoah(), Arrangement { ..shenandoah(), title: "Wide Missouri" })
    expect ari.send(Server.songs.correct(id, late)) fails e and e.code == "changed_elsewhere"
    expect ari.send(Server.songs.delete(id, Seen.of(shenandoah()))) fails e
      and e.code == "changed_elsewhere"
  })
}

test "a caller who skips the page can't save parts that make no sense" {
  play(() => {
    ari = new_arranger()
    lead = `{"id":1,"name":"Lead","range":{"low":60,"high":72}}`
    for (parts, answer) in [
      ("", "A song needs from 1 to 24 parts."),
      ("{lead},{lead.replace("Lead", "Bass")}", "Each part needs an id of its own."),
      (lead.replace("60", "73"), "The lowest note can't be above the highest."),
      (lead.replace("72", "97"), "Choose a note from C1 to C7."),
    ] {
      body = `{"written":{"title":"Song","parts":[PARTS]}}`.replace("PARTS", parts)
      expect ari.post("/_calls/songs/add", body).contains(answer)
    }
  })
}
