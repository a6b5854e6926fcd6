// One song: its key, the shifts that suit its singers, and who sings what.
import calls
import icons { Icon }
import router
import widgets/dialog
import ../../share/clash
import ../../share/fit { Shift }
import ../../src/book { Song }
import ../../src/songs
import ./advice_list { AdviceList }
import ./key_controls { KeyControls }
import ./layout { Shell }
import ./proposal_dialog { ProposeButton }
import ./range_chart { RangeChart }
import ./shift_strip { ShiftStrip }
import ./time_ago { TimeAgo }
import ./verdict { Verdict }

// `shift` is one that's being tried out. It's in the address, so a link shows others the same.
view SongScreen(id: Text, edit shift: Shift? = none) at "/songs/{id}" in Shell {
  live song = await Server.book.song(id)
  live shown = @shift else @song.shift else clash.nearest_miss(@song.sections).shift

  <title>{@song.arrangement.title}</title>
  <SongHeader song={@song}/>
  <Verdict song={@song}/>
  if @song.may_cast {
    // The chart then goes back to the song's own shift, which is the one that was proposed.
    <div><ProposeButton song={@song} on.apply={@shift = none}/></div>
    <AdviceList song={@song}/>
  }
  if fit.has_known_range(@song.sections) {
    <div class="stack">
      <hgroup>
        <h2>"Try a shift"</h2>
        <p>
          "Each step is a semitone"
          if @song.suggested_shift is not none { ", and a star marks the suggestion" }
          ". Pick one to see who would be out of range."
        </p>
      </hgroup>
      <ShiftStrip song={@song} shown={@shown} on.pick={@shift = value}/>
    </div>
  }

  // The strip needs a singer with a range, but a chosen key can be cleared without one.
  if @song.may_choose_key {
    <KeyControls song={@song} shown={@shown} on.save={@shift = none}/>
  }
  <RangeChart song={@song} shift={@shown}/>
  if not @song.arrangement.remarks.is_blank() {
    <section>
      <h2>"Remarks"</h2>
      <p class="remarks">{@song.arrangement.remarks}</p>
    </section>
  }
  <small class="muted">
    "{@song.changed_by} last changed this arrangement "
    <TimeAgo key={@song.changed_at.ms()} at={@song.changed_at}/>
    "."
  </small>
}

view SongHeader(song: Song) {
  live written = song.arrangement
  live decision = calls.deciding_on(@written)
  live key_line = @written.written_key.map(it => "Written in {it.label}") else ""

  fn delete() {
    is_sure = await dialog.confirm(
      "Delete {@written.title}?",
      detail: "Its parts and who sings them go too. This can't be undone.",
      accept: "Delete",
      is_destructive: true,
    )
    if not is_sure { return }
    await Server.songs.delete(song.id, @decision.seen)
    router.replace("/")
  }

  <header>
    <hgroup>
      <h1>{@written.title}</h1>
      <p>{[@written.credit, @key_line].filter(it => not it.is_blank()).join(" · ")}</p>
    </hgroup>
    if song.may_delete {
      <button class="ghost" on.click={await delete()}>"Delete song"</button>
    }
    if song.may_edit {
      <a class="button" href="/songs/{song.id}/edit"><Icon name={icons.pencil}/>"Edit song"</a>
    }
  </header>
}
