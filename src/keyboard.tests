// Whatever a mouse can press, a keyboard has to reach.
import test_tabs { BrowserTab, css }
import server/scenarios
import ./group { Group, new_singer }
import ./main { play }
import ./people

const controls = "main :is(a, button, input, select, textarea):not(:disabled)"

// Counts the controls that Tab stops at, and those that the arrow keys lead to from there.
fn count_reached(tab: BrowserTab) -> Int {
  tab.press_in("Sign out", "tab")
  var reached = 0
  while tab.count(css("main :focus")) == 1 {
    reached += tab.count(css("{controls}:focus"))
    if tab.count(css("button:focus")) == 1 { reached += count_others_in_row(tab) }
    tab.press("tab")
  }

  reached
}

fn count_others_in_row(tab: BrowserTab) -> Int {
  tab.press("home")
  var names = Set<Text>()
  while names.add(tab.name_of(css(":focus"))) { tab.press("right") }
  names.size - 1
}

test "the keyboard reaches every control on each screen" with scenarios, test_tabs {
  set_time_limit(5m)
  play(() => {
    // Sue directs and sings, and the song has advice, so each screen has all of its controls.
    (choir, _) = (Group(), new_singer("viv", "C4-A5"))
    choir.bob.set_range("A2-E4")
    choir.director.send(Server.people.set_role(choir.sue.id, :director))
    song = choir.song_address()
    addresses: List<Text> = [
      "/",
      "/songs/new",
      "{song}/edit",
      "/people",
      "/account",
      song,
      "/voice",
      "/singers",
    ]
    tab = choir.sue.client.open_tab(addresses[each(0..addresses.size)])
    expect count_reached(tab) == tab.texts(css(controls)).size  // the ones that show
  })
}
