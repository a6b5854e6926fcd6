// How a director puts singers on a part, and takes them off.
import calls
import icons { Icon }
import widgets/menus { Menu, MenuItem }
import ../../share/clash
import ../../share/fit { Section, Shift, Singer }
import ../../src/book { Song }
import ../../src/casting
import ./wording { signed }

// Offers first the singers whom the part suits best at `shift`.
pub view AddSingerMenu(song: Song, section: Section, shift: Shift) {
  live candidates = song.available
    .filter(singer => not section.has_singer(singer.id))
    .sorted_by(singer => stretch_for(singer, section, shift) else Int.max_value())

  <Menu class="small end" popup_class="candidates" aria-label="Add a singer to {section.name}">
    view label() { <Icon name={icons.plus}/> "Singer" }
    for singer in @candidates {
      <Candidate song={song} section={section} singer={singer} shift={shift}/>
    }
    if @candidates.is_empty() {
      <menus.MenuLink href="/people">"Invite more singers"</menus.MenuLink>
    }
  </Menu>
}

fn stretch_for(singer: Singer, section: Section, shift: Shift) -> Int? {
  clash.stretch(fit.voice_window(section.range, try singer.range), shift)
}

view Candidate(song: Song, section: Section, singer: Singer, shift: Shift) {
  live current = fit.section_of(song.sections, singer.id)
  live decision = calls.deciding_on(@current?.id)

  <MenuItem on.click={await Server.casting.place(song.id, singer.id, @decision.seen, section.id)}>
    <span>
      {singer.name}
      if @current is some(other) { <small class="muted">" from {other.name}"</small> }
    </span>
    match singer.range.map(voice => fit.voice_window(section.range, voice)) {
      none => <span class="badge warning end">"no range yet"</span>
      some(window) if window.is_empty() => <span class="badge danger end">"part too wide"</span>
      some(window) => <span class="badge end" class.success={window.has(shift)}>
        "fits {signed(window.lowest)}"
        if window.highest != window.lowest { " to {signed(window.highest)}" }
      </span>
    }
  </MenuItem>
}

pub view RemoveSingerButton(song_id: Str, section: Section, singer: Singer) {
  live decision = calls.deciding_on(some(section.id))

  <button
    class="ghost icon small end"
    aria-label="Take {singer.name} off {section.name}"
    on.click={await Server.casting.place(song_id, singer.id, @decision.seen, none)}
  >
    <Icon name={icons.x}/>
  </button>
}
