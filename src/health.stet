// Tells a monitor whether the database answers. A background task does the asking, since after a
// silent outage it can take longer to get past the dead connections than a health check may wait.
import tasks
import server/db
import server/http
import ./access { Bearer }

// Both an outage and its end have to show within ten seconds.
const pause = 1s
const longest_wait = 3s
const longest_silence = 6s

pub port type LastAnswer { at: MonotonicTime }
pub locked port Pulse = LastAnswer

// Call this when the database has just answered.
pub fn LastAnswer.new() -> LastAnswer { LastAnswer { at: Clock.monotonic() } }

internal fn LastAnswer.record(edit self, at: MonotonicTime) { @at = at }

internal fn LastAnswer.is_recent(self, now: MonotonicTime) -> Bool { now - @at <= longest_silence }

pub fn add_routes(edit router: http.Router<Bearer>) {
  router.health("/healthz", () => Pulse.is_recent(Clock.monotonic()))
  router.background(() => watch_database())
}

fn watch_database() {
  while Timer.sleep(pause) is :woke {
    _ = tasks.limit_waits(longest_wait, () => db.one<Int>("select 1")) catch _ { continue }
    Pulse.record(Clock.monotonic())
  }
}
