// Draws each part of a song against the ranges of its singers, at one shift.
import icons { Icon }
import ../../share/clash
import ../../share/fit { Section, Shift, Singer }
import ../../share/pitch { Range }
import ../../src/book { Song }
import ./casting_controls { AddSingerMenu, RemoveSingerButton }
import ./piano { Bar, Keyboard, Scale, Track }
import ./tones
import ./wording

pub view RangeChart(song: Song, shift: Shift) {
  live part_ends = song.sections.flat_map(it => piano.ends(it.range, shift))
  live voice_ends = song.sections.flat_map(it => it.singers).flat_map(it => piano.ends(it.range))
  live scale = Scale.covering(@part_ends + @voice_ends)

  <div class="card chart">
    <div class="row chart-title">
      <h3>"Parts {wording.in_key(song.arrangement.written_key, shift)}"</h3>
      if song.status is :no_key and shift == clash.nearest_miss(song.sections).shift {
        <span class="badge danger">"Shown at the nearest miss"</span>
      }
      if song.arrangement.written_key is some(written) {
        <button class="small end" on.click={tones.play([written.shifted(shift).home_note()])}>
          <Icon name={icons.volume_2}/>"Give the pitch"
        </button>
      }
    </div>
    <div class="chart-row">
      <small class="muted">"Lines are parts, and bands are singers' ranges."</small>
      <Keyboard name="song" scale={@scale}/>
    </div>
    for section in song.sections {
      <div class="chart-group" role="group" aria-label={section.name}>
        <PartRow section={section} scale={@scale} shift={shift}>
          if song.may_cast {
            <AddSingerMenu song={song} section={section} shift={shift}/>
          }
        </PartRow>
        for singer in section.singers {
          <SingerRow singer={singer} part={section.range} scale={@scale} shift={shift}>
            if song.may_cast {
              <RemoveSingerButton song_id={song.id} section={section} singer={singer}/>
            }
          </SingerRow>
        }
      </div>
    }
  </div>
}

view PartRow(section: Section, scale: Scale, shift: Shift, children: view()) {
  live low = section.range.low + shift
  live high = section.range.high + shift

  <div class="chart-row">
    <div class="chart-label">
      <span class="part-label"><strong>{section.name}</strong>" {section.range.label(shift)}"</span>
      <button
        class="ghost icon small"
        aria-label="Hear the lowest and highest notes of {section.name}"
        on.click={tones.play([@low, @high])}
      >
        <Icon name={icons.volume_2}/>
      </button>
      if section.singers.is_empty() { <span class="badge warning">"Empty"</span> }
      children()
    </div>
    <Track scale={scale}><Bar class="part" scale={scale} low={@low} high={@high}/></Track>
  </div>
}

view SingerRow(singer: Singer, part: Range, scale: Scale, shift: Shift, children: view()) {
  <div class="chart-row singer-row">
    <div class="chart-label">
      <span class="singer-label">
        "{singer.name} "
        if singer.range is some(voice) {
          <small class="muted">"{voice.label()} "</small>
          <StrainBadge part={part} voice={voice} shift={shift}/>
        } else {
          <span class="badge warning">"No range yet"</span>
        }
      </span>
      children()
    </div>
    <PartOverVoice scale={scale} part={part} voice={singer.range} shift={shift}/>
  </div>
}

pub view PartOverVoice(scale: Scale, part: Range, voice: Range?, shift: Shift) {
  live low = part.low + shift
  live high = part.high + shift

  <Track scale={scale}>
    if voice is some(known) {
      <Bar class="voice" scale={scale} low={known.low} high={known.high}/>
    }
    <Bar class="part" scale={scale} low={@low} high={@high}/>
    if voice is some(known) and @low < known.low {
      <Bar class="strain" scale={scale} low={@low} high={min(@high, known.low - 1)}/>
    }
    if voice is some(known) and @high > known.high {
      <Bar class="strain" scale={scale} low={max(@low, known.high + 1)} high={@high}/>
    }
  </Track>
}

pub view StrainBadge(part: Range, voice: Range?, shift: Shift) {
  if voice is some(known) and strain(part, known, shift) is some(words) {
    <span class="badge danger">{words}</span>
  }
}

// Says by how many semitones a shifted part leaves a voice, if it does.
fn strain(part: Range, voice: Range, shift: Shift) -> Text? {
  window = fit.voice_window(part, voice)
  var ends = List<Text>()
  if shift < window.lowest { ends.push("{window.lowest - shift} too low") }
  if shift > window.highest { ends.push("{shift - window.highest} too high") }
  if ends.is_empty() { none } else { ends.join(", ") }
}
