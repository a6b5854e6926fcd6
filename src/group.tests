// The people and the song that the scenes share.
import calls { Edit, ExportCall, Seen }
import server/scenarios { TestClient }
import ../share/advice
import ../share/arrangement { Arrangement, Part, PartId }
import ../share/examples { notes }
import ../share/fit { Shift }
import ../share/lineup { Lineup }
import ../share/pitch { Range }
import ../share/proposal { Choices, Proposal }
import ./account { signed_in }
import ./book
import ./people { invited }
import ./voices
import ./songs
import ./casting
import ./choosing

pub const soprano = 1
pub const alto = 2
pub const bass = 3

pub fn shenandoah() -> Arrangement {
  Arrangement {
    title: "Shenandoah",
    credit: "Traditional",
    written_key: :d_major,
    parts: [
      Part { id: soprano, name: "Soprano", range: notes("D4-G5") },
      Part { id: alto, name: "Alto", range: notes("A3-B4") },
      Part { id: bass, name: "Bass", range: notes("G2-B3") },
    ],
  }
}

// Moves both ends of every part up by `semitones`.
pub fn move_parts(edit written: Arrangement, semitones: Int) {
  for edit part in written.parts {
    part.range = Range { low: part.range.low + semitones, high: part.range.high + semitones }
  }
}

pub fn new_arranger(name: Str = "ari") -> TestClient { invited(name, :arranger).0 }

pub data Member { client: TestClient, id: Text }

// A range of "?" is one that she hasn't given.
pub fn new_singer(name: Str, range: Str) -> Member {
  (client, id) = invited(name)
  member = Member { client, id }
  if range != "?" { member.set_range(range) }
  member
}

pub fn Member.set_range(self, range: Str) {
  _ = @client.send(Server.voices.save(Edit.of(@client.send(Server.voices.mine()), notes(range))))
}

pub data Group {
  director: TestClient,
  arranger: TestClient,
  sue: Member,
  ali: Member,
  bob: Member,
  song_id: Text,
}

// Shenandoah with a singer on each part. Sue can take shifts from -7 to -2, Ali from -4 to 3, and
// Bob from -3 to 5. So -3 and -2 suit everyone.
pub fn Group.new() -> Group {
  choir = Group.uncast()
  choir.place(choir.sue, none, soprano)
  choir.place(choir.ali, none, alto)
  choir.place(choir.bob, none, bass)
  choir
}

pub fn Group.uncast() -> Group {
  arranger = new_arranger()
  Group {
    director: signed_in("director"),
    song_id: arranger.send(Server.songs.add(shenandoah())),
    arranger,
    sue: new_singer("sue", "G3-F5"),
    ali: new_singer("ali", "F3-D5"),
    bob: new_singer("bob", "E2-E4"),
  }
}

// Adds a song that has no singers, and returns the group with that as its song.
pub fn Group.with_song(self, written: Arrangement) -> Group {
  Group { ..self, song_id: @arranger.send(Server.songs.add(written)) }
}

// The same, for a song with this one's key, parts and cast.
pub fn Group.with_copy(self, title: Str) -> Group {
  shown = @song()
  other = @with_song(Arrangement { ..shown.arrangement, title })
  for section in shown.sections {
    for singer in section.singers {
      @director.send(Server.casting.place(other.song_id, singer.id, Seen.of(none), section.id))
    }
  }

  other
}

// The call that corrects the song, from a screen that shows it as it now stands.
pub fn Group.correcting(self, change: fn(edit Arrangement)) -> ExportCall<Arrangement> {
  saved = @song().arrangement
  var corrected = copy saved
  change(edit corrected)
  Server.songs.correct(@song_id, Edit.of(saved, corrected))
}

pub fn Group.correct(self, change: fn(edit Arrangement)) { _ = @arranger.send(@correcting(change)) }

pub fn Group.placing(self, singer: Member, from: PartId?, to: PartId?) -> ExportCall<()> {
  Server.casting.place(@song_id, singer.id, Seen.of(from), to)
}

pub fn Group.place(self, singer: Member, from: PartId?, to: PartId?) {
  @director.send(@placing(singer, from, to))
}

// The call that applies the best advice for the song as it now stands.
pub fn Group.following_advice(self) -> ExportCall<()> {
  shown = @song()
  ideas = advice.for_song(shown.sections, shown.available, shown.key_choice.shift)
  Server.casting.recast(@song_id, Seen.of(shown.sections), ideas[0])
}

// What's proposed for the song as it now stands, if she makes no choices.
pub fn Group.proposed(self) -> Proposal {
  shown = @song()
  before = Lineup.of(shown.arrangement, shown.key_choice.shift, shown.sections)
  :found(idea) = proposal.for_song(before, shown.available, Choices {}) else panic("no cast works")
  idea
}

pub fn Group.applying(self, idea: Proposal) -> ExportCall<()> {
  Server.casting.apply_proposal(@song_id, Seen.of(idea))
}

// The call that chooses or clears the key, from a screen that shows the song as it now stands.
pub fn Group.choosing(self, shift: Shift?) -> ExportCall<()> {
  Server.choosing.set_key(@song_id, Seen.of(@song().key_choice), shift)
}

pub fn Group.choose(self, shift: Shift?) { @director.send(@choosing(shift)) }

pub fn Group.song(self) -> book.Song { @director.send(Server.book.song(@song_id)) }

// Gives a line for each part, such as "Alto: ali sue".
pub fn Group.cast(self) -> List<Text> {
  @song().sections.map(section => "{section.name}: {section.singers.map(it => it.name).join(" ")}")
}

pub fn Group.song_address(self) -> Text { "/songs/{@song_id}" }
