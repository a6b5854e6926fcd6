// Lost replies, restarts and crashes.
import test_tabs { css }
import server/scenarios { kill, start, wait }
import ./book
import ./group { Group, new_arranger, shenandoah, soprano }
import ./main { play }
import ./song_form { add_part }

with scenarios

test "a song is added once, whatever the network does" with test_tabs {
  play(() => {
    ari = new_arranger()
    tab = ari.open_tab("/songs/new")
    tab.type("Title", "Solo")
    add_part(tab, 1, "Lead", "C4", "C5")
    tab.set_network(each(:lost_request(1), :lost_reply(1), :repeat(5s)))
    tab.click("Add to the book")
    wait(45s)
    entries = ari.send(Server.book.contents())
    expect entries.size == 1 and tab.address() == "/songs/{entries[0].id}"
  })
}

test "a director whose reply is lost isn't told that someone else moved the singer" with test_tabs {
  play(() => {
    choir = Group()
    tab = choir.director.open_tab(choir.song_address())
    tab.set_network(:lost_reply(1))
    tab.click("Take sue off Soprano")
    wait(10s)
    expect tab.is_visible("Nobody is singing Soprano.")
    expect not tab.has_text(css("body"), "has just been changed")
  })
}

test "songs, ranges and assignments last through a restart" {
  play(() => {
    choir = Group()
    before = choir.song()
    kill()
    start([])
    expect choir.song() == before and before.status is :ready
  })
}

test "a correction is saved whole, even if the server crashes or its disk fails" {
  set_time_limit(120s)
  play(() => {
    choir = Group()
    correcting = choir.correcting(it => { _ = it.parts.remove(0) })
    same_call = choir.arranger.with_header("idempotency-key", "duet")
    _ = simulate(() => same_call.post_call(correcting))
    _ = same_call.send(correcting)
    expect choir.cast() == ["Alto: ali", "Bass: bob"] and choir.song().suggested_shift == 0
    expect choir.sue.client.send(Server.book.my_parts()).is_empty()
  })
}

test "a proposed cast is saved whole, even if the server crashes or its disk fails" {
  set_time_limit(120s)
  play(() => {
    choir = Group.uncast()
    choir.place(choir.bob, none, soprano)
    applying = choir.applying(choir.proposed())
    same_call = choir.director.with_header("idempotency-key", "cast")
    _ = simulate(() => same_call.post_call(applying))
    expect choir.cast().join(", ") is "Soprano: bob, Alto: , Bass: "
      | "Soprano: sue, Alto: ali, Bass: bob"
    same_call.send(applying)
    expect choir.cast() == ["Soprano: sue", "Alto: ali", "Bass: bob"]
  })
}
