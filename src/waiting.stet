// Calls on cards and drives, any of which may be slow or may stop answering.
import cores
import tasks

// This is far longer than a sleeping drive takes to spin up, or to sync what's written at a time.
pub const max_silence = 5m

// A card or a drive that didn't answer. The call may still take effect later.
pub data Silent {}

Silent is Shown {
  fn text(self) -> LogLine { "it stopped answering" }
}

// Makes a few calls on files without holding up the other cards and drives.
pub fn patiently<R: Owned, E>(calls: concurrent fn() -> R fails E) -> R {
  tasks.limit_waits(max_silence, () => cores.without_blocking(calls)) catch cores.Interrupted(_) {
    fail Silent {}
  }
}
