// Follows the example in README.md, step by step.
import test_tabs { BrowserTab, css, open_tab }
import server/scenarios { checkpoint }
import ./account { mailed_code, sign_in_by_form }
import ./main { play }
import ./song_form { add_part }

fn save_range(tab: BrowserTab, low: Str, high: Str) {
  tab.click("My voice")
  tab.type("Lowest note", low)
  tab.type("Highest note", high)
  tab.click("Save my range")
}

test "the example goes from a new server to a song that's ready in C major"
    with scenarios, test_tabs {
  set_time_limit(120s)
  play(() => {
    (tab, since) = (open_tab("/"), checkpoint())
    sign_in_by_form(tab, "director", "a-password")
    tab.click("Singers")
    tab.click(css("button", text: "Add to this year"))
    save_range(tab, "G3", "F5")

    tab.click("People")
    tab.type("Their name", "Bob")
    tab.type("Their email", "bob@example.com")
    tab.click("Invite")
    his = open_tab("/reset#{mailed_code("bob", since)}", browser: "private")
    his.type("Password", "his-password")
    for label in ["Set password", "Sign in with it"] { his.click(label) }
    sign_in_by_form(his, "bob", "his-password")
    save_range(his, "E2", "E4")

    for label in ["Songs", "Add a song"] { tab.click(label) }
    tab.type("Title", "Shenandoah")
    tab.type("Written key", "D major")
    add_part(tab, 1, "Soprano", "D4", "G5")
    add_part(tab, 2, "Bass", "G2", "B3")
    tab.click("Add to the book")
    for (part, singer) in [("Soprano", "Director"), ("Bass", "Bob")] {
      tab.click("Add a singer to {part}")
      tab.click(css("[role=menuitem] > span", text: singer))
    }

    expect tab.texts(css(".verdict :is(.badge, h2, p)")) == [
      "Ready",
      "Sing it in C major, down 2 semitones",
      "Any shift from −3 to −2 keeps everyone in range.",
    ]
  })
}
