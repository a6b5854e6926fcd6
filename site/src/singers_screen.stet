// This year's singers side by side, from the highest voice to the lowest.
import avatar { Avatar }
import icons { Icon }
import widgets/dialog
import ../../src/account
import ../../src/roster { Member, RestingMember }
import ./layout { Shell }
import ./piano { Bar, Keyboard, Scale, Track }
import ./time_ago { TimeAgo }

view SingersScreen() at "/singers" in Shell {
  live group = await Server.roster.everyone()
  live me = await Server.account.me()
  live scale = Scale.covering(@group.singing.flat_map(it => piano.ends(it.singer.range)))
  live unknown = @group.singing.count(it => it.singer.range is none)

  <title>"Singers"</title>
  <header>
    <hgroup>
      <h1>"This year's singers"</h1>
      <p>
        {@group.singing.size.with_noun("singer", "singers")}
        if @unknown > 0 { ", {@unknown} with no range yet" }
      </p>
    </hgroup>
    if @me.may_direct { <a class="button" href="/people">"Invite a singer"</a> }
  </header>
  if @group.singing.is_empty() {
    <p class="empty">"Everyone whom the director invites will be listed here."</p>
  } else {
    <div class="card chart">
      <div class="chart-row">
        <small class="muted">"Singers set their own ranges, under My voice."</small>
        <Keyboard name="singers" scale={@scale}/>
      </div>
      for member in @group.singing key member.singer.id {
        <MemberRow member={member} scale={@scale} may_direct={@me.may_direct}/>
      }
    </div>
  }
  if not @group.resting.is_empty() {
    <Resting people={@group.resting} may_direct={@me.may_direct}/>
  }
}

view MemberRow(member: Member, scale: Scale, may_direct: Bool) {
  live singer = member.singer

  fn take_off() {
    is_sure = await dialog.confirm(
      "Take {@singer.name} off this year's list?",
      detail: "They'll give up their parts in every song, and keep their account and their range.",
      accept: "Take off",
      is_destructive: true,
    )
    if is_sure { await Server.roster.set_singing(@singer.id, false) }
  }

  <div class="chart-group chart-row">
    <div class="chart-label">
      <Avatar name={@singer.name}/>
      <div class="member">
        <p><strong>{@singer.name}</strong>" {@singer.range?.label() else ""}"</p>
        <small class="muted">
          {member.song_count.with_noun("song", "songs")}
          if member.checked_at is some(moment) {
            " · checked " <TimeAgo key={moment.ms()} at={moment}/>
          } else {
            " · " <span class="warning">"no range yet"</span>
          }
        </small>
      </div>
      if may_direct {
        <button
          class="ghost icon small"
          aria-label="Take {@singer.name} off this year's list"
          on.click={await take_off()}
        >
          <Icon name={icons.user_minus}/>
        </button>
      }
    </div>
    <Track scale={scale}>
      if @singer.range is some(voice) {
        <Bar class="voice" scale={scale} low={voice.low} high={voice.high}/>
      }
    </Track>
  </div>
}

view Resting(people: [RestingMember], may_direct: Bool) {
  <section>
    <h2>"Not singing this year"</h2>
    <ul class="list">
      for person in people {
        <li>
          <Avatar name={person.name}/>
          <div>{person.name}</div>
          if may_direct {
            <button
              aria-label="Add {person.name} to this year's list"
              on.click={await Server.roster.set_singing(person.id, true)}
            >
              "Add to this year"
            </button>
          }
        </li>
      }
    </ul>
  </section>
}
