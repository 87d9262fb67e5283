// Calls on cards and drives, any of which may be slow or may stop answering.
import cores
import tasks

// This is far longer than a sleeping drive takes to spin up, or to sync what's written at a time.
pub const max_silence = 5m

// A card or a drive didn't answer within `max_silence`. The call may still take effect later.
pub data Hung {}

Hung is Shown {
  fn text(self) -> LogLine { "it stopped answering" }
}

// Makes a few calls on files, once, without holding up the other cards and drives. Fails with Hung
// if they aren't done within `max_silence`.
pub fn unless_hung<R: Owned, E>(calls: concurrent fn() -> R fails E) -> R {
  limit_silence(() => cores.without_blocking(calls)) catch cores.Interrupted(_) { fail Hung {} }
}

// Like `unless_hung`, but makes the calls again if they failed during a pause. It's for those that
// list a folder or read a file whole, and they have to be safe to repeat.
pub fn repeat_if_paused_unless_hung<R: Owned, E>(calls: concurrent fn() -> R fails E) -> R {
  limit_silence(
    () => repeat_if_paused(() => cores.without_blocking(calls))
  ) catch cores.Interrupted(_) {
    fail Hung {}
  }
}

// Some of std's calls have a deadline of their own, of 30 seconds, which a pause makes them miss.
// So this tries again if there was one during an attempt that failed.
pub fn repeat_if_paused<R: Owned, E>(attempt: fn() -> R fails E) -> R {
  loop {
    earlier = pause_count()
    return attempt() catch e {
      if pause_count() == earlier { fail e }
      continue
    }
  }
}

// Cancels `wait` once the program has run for `max_silence`. A deadline wouldn't do, since it runs
// on while the program is suspended, or is held up by a stopped terminal.
pub fn limit_silence<R: Owned, E>(wait: fn() -> R fails E) -> R {
  tasks.cancel_when(wait, () => {
    began = running_time()
    while tasks.sleep(tick) is :woke and running_time() - began < max_silence {}
  })
}

// Whatever waits for a card or a drive has to look at the running time at least this often.
const tick = 1s

// How long the program has run, less its pauses.
pub fn running_time() -> Duration { look().elapsed }

fn pause_count() -> Int { look().pause_count }

fn look() -> Stopwatch { Running.advance(Clock.monotonic()) }

type Stopwatch { last_look: MonotonicTime? = none, elapsed: Duration = 0s, pause_count: Int = 0 }

shared port Running = Stopwatch { advance }

default Running = Stopwatch {}

// A look that comes late shows that there was a pause. The program may have run for a tick before
// that, which counts, so that no series of pauses can keep it waiting for good.
fn Stopwatch.advance(edit self, now: MonotonicTime) -> Stopwatch {
  gap = now - (@last_look else now)
  is_late = gap > 2 * tick
  @elapsed += if is_late { tick } else { gap }
  if is_late { @pause_count += 1 }
  @last_look = now
  self
}
