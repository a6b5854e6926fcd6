// How long ago something happened.
import clock
import widgets/relative_time { RelativeTime }

// For its first minute RelativeTime says "now", which can't end a sentence about the past. Give
// this a `key` that changes with `at`, so that it starts over.
pub view TimeAgo(at: Moment) {
  var is_recent = Clock.now() < at + 1m

  task grow_old {
    run while @is_recent

    _ = await clock.sleep_until(at + 1m, check_every: 5s)
    @is_recent = false
  }

  if @is_recent { "just now" } else { <RelativeTime at={at} is_past={true}/> }
}
