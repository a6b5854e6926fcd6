import calls { Seen }
import test_tabs { css }
import server/scenarios { becomes_true, wait }
import ./group { Group, alto, new_singer }
import ./main { play }
import ./people { id_of }
import ./casting

with scenarios

test "the singers are listed from high to low, with their ranges and their songs" with test_tabs {
  play(() => {
    (choir, _) = (Group(), new_singer("tom", "C3-A4"))
    tab = choir.bob.client.open_tab("/singers")
    expect tab.is_visible("5 singers, 1 with no range yet")
    expect tab.texts(css(".member p"))
      == ["sue G3–F5", "ali F3–D5", "tom C3–A4", "bob E2–E4", "ari"]
    expect tab.texts(css(".member small")).map(line => Text(line.cut_text(" · ").0))
      == ["1 song", "1 song", "0 songs", "1 song", "0 songs"]
    expect not tab.is_visible("Take sue off this year's list")
    expect not tab.is_visible("Add director to this year's list")
  })
}

test "a singer who comes back has her range, but not her parts" with test_tabs {
  play(() => {
    choir = Group()
    tab = choir.director.open_tab("/singers")
    tab.click("Take sue off this year's list")
    tab.click("Take off")
    expect tab.texts(css(".list li div")) == ["Director", "sue"]
    tab.click("Add sue to this year's list")
    expect tab.is_visible("sue G3–F5") and choir.cast()[0] == "Soprano: "
  })
}

test "a range shows its age, until the singer says that it's still right" with test_tabs {
  play(() => {
    choir = Group()
    wait(72h)
    tab = choir.director.open_tab("/singers")
    expect tab.texts(css(".member small"))[0] == "1 song · checked 3 days ago"
    choir.sue.set_range("G3-F5")
    wait(10s)
    expect tab.texts(css(".member small"))[0] == "1 song · checked just now"
    wait(1m)
    expect tab.texts(css(".member small"))[0] == "1 song · checked 1 minute ago"
  })
}

test "withdrawing an invitation frees the parts that were kept for her" with test_tabs {
  play(() => {
    choir = Group()
    choir.director.send(Server.people.invite("una", "una@example.com", :singer))
    una = id_of(choir.director, "una")
    choir.director.send(Server.casting.place(choir.song_id, una, Seen.of(none), alto))
    expect choir.song().status is :needs_ranges
    tab = choir.director.open_tab("/people")
    for label in ["Change una@example.com", "Withdraw invitation", "Withdraw"] { tab.click(label) }
    expect choir.song().status is :ready and choir.cast()[1] == "Alto: ali"
  })
}
