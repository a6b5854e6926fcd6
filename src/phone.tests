// Whatever people type has to wrap on a phone.
import calls { Edit }
import test_tabs { BrowserTab, css }
import server/scenarios
import ../share/arrangement { Arrangement }
import ./group { Group, shenandoah }
import ./main { play }
import ./naming { renaming }
import ./songs

with scenarios, test_tabs

test "a song with long links and names doesn't scroll sideways, and shows its title and credit" {
  set_time_limit(5m)
  play(() => {
    (choir, link) = (Group(), "https://example.com/{"a1".repeat(35)}")
    var written = Arrangement { ..shenandoah(), title: link, credit: link }
    written.parts[0].name = "W".repeat(40)
    _ = choir.arranger.send(Server.songs.correct(choir.song_id, Edit.of(shenandoah(), written)))
    _ = choir.sue.client.send(renaming(choir.sue.client, "W".repeat(100)))

    (tab, song) = (choir.sue.client.open_tab("/"), choir.song_address())
    tab.resize(each(390, 320), 640)
    for address in ["/", "/voice", "/singers", "/account", song] {
      tab.visit(address)
      expect not tab.overflows_horizontally(css("html"))
    }

    expect tab.texts(css("main > header :is(h1, p)")) == [link, "{link} · Written in D major"]
    expect not tab.overflows_horizontally(css("main > header, main > header :is(hgroup, h1, p)"))
  })
}
