// The answer at the top of a song's screen: its key, or what stands in the way of one.
import icons { Icon }
import locale
import ../../share/clash { Pull }
import ../../share/fit { Section, Shift }
import ../../share/pitch { note_name }
import ../../src/book { Song }
import ./wording { ChoiceBadge, StatusBadge, in_key, signed }

pub view Verdict(song: Song) {
  <div class="verdict" data-status={song.status.name}>
    <div class="row">
      <StatusBadge status={song.status}/>
      <ChoiceBadge chosen={song.key_choice.shift} sung={song.shift}/>
    </div>
    match song.shift {
      some(shift) if song.status is :ready => {
        <h2>"Sing it {in_key(song.arrangement.written_key, shift)}"</h2>
        <p>{choices(song)}</p>
      }
      some(shift) => {
        <h2>"Not ready yet"</h2>
        if not fit.is_too_early_for_key(song.sections, song.key_choice.shift) {
          <p>{key_so_far(song, shift)}</p>
        }
      }
      none => <Clash song={song}/>
    }
    if song.key_choice.shift is some(chosen) and chosen != song.shift {
      <p>{why_set_aside(song, chosen)}</p>
    }
    <WhatsMissing sections={song.sections}/>
  </div>
}

fn choices(song: Song) -> Text {
  window = fit.song_window(song.sections)
  if window.lowest == window.highest { return "It's the only key that keeps everyone in range." }
  "Any shift from {signed(window.lowest)} to {signed(window.highest)} keeps everyone in range."
}

fn key_so_far(song: Song, shift: Shift) -> Text {
  sung = in_key(song.arrangement.written_key, shift)
  if song.key_choice.shift == shift { return "So far, it's to be sung {sung}." }
  "The singers so far could sing it {sung}."
}

fn why_set_aside(song: Song, chosen: Shift) -> Text {
  strained = song.sections.flat_map(section => section.singers.filter(singer => {
    singer.range is some(voice) and not fit.voice_window(section.range, voice).has(chosen)
  }))

  "A director chose to sing it {in_key(song.arrangement.written_key, chosen)}, but that would put "
    + "{locale.list(strained.map(it => it.name))} out of range. It's set aside until it suits everyone."
}

view WhatsMissing(sections: [Section]) {
  live empty_parts = fit.empty_parts(sections)
  live unknown = fit.singers_with_no_range(sections)

  if not @empty_parts.is_empty() {
    <p>"Nobody is singing {locale.list(@empty_parts, :disjunction)}."</p>
  }
  if not @unknown.is_empty() {
    <p>"We're waiting for a range from {locale.list(@unknown)}."</p>
  }
}

view Clash(song: Song) {
  live miss = clash.nearest_miss(song.sections)

  <h2>"No key suits everyone"</h2>
  <ul class="pulls">
    for section in song.sections {
      pull = clash.pull(section, song.sections)
      if pull is not :neither { <PullCard section={section} pull={pull}/> }
    }
  </ul>
  <p>
    "The nearest miss is to sing it {in_key(song.arrangement.written_key, @miss.shift)}, "
    "where nobody is out by more than {wording.semitones(@miss.stretch)}."
  </p>
}

view PullCard(section: Section, pull: Pull) {
  <li>
    match pull {
      :up => <h3><Icon name={icons.arrow_up}/>"{section.name} pulls the key up"</h3>
      :down => <h3><Icon name={icons.arrow_down}/>"{section.name} pulls the key down"</h3>
      :between => <h3><Icon name={icons.fold_vertical}/>"{section.name} is caught in between"</h3>
      else => <h3><Icon name={icons.arrow_up_down}/>"{section.name} pulls both ways"</h3>
    }
    if pull is not :down { <p>{why_no_lower(section)}</p> }
    if pull is not :up { <p>{why_no_higher(section)}</p> }
  </li>
}

fn why_no_lower(section: Section) -> Text {
  shift = section.window().lowest
  floor = section.range.low + shift
  names =
    section.singers.filter(it => it.range is some(voice) and voice.low == floor).map(it => it.name)
  "It's written down to {note_name(section.range.low)}, and {locale.list(names)} can't go below "
    + "{note_name(floor)}. It needs a shift of {signed(shift)} or higher."
}

fn why_no_higher(section: Section) -> Text {
  shift = section.window().highest
  ceiling = section.range.high + shift
  names = section.singers
    .filter(it => it.range is some(voice) and voice.high == ceiling)
    .map(it => it.name)
  "It's written up to {note_name(section.range.high)}, and {locale.list(names)} can't go above "
    + "{note_name(ceiling)}. It needs a shift of {signed(shift)} or lower."
}
