// What a hang costs a drive. A call has hung once it has had no answer for `waiting.max_silence`.
//
//   If it hangs                                        The drive loses
//   in an offload                                      `in_offload`
//   as a repair gives it a copy, or looks for a place  `as_target_of_repair`
//   as a check or a repair reads a card's file         more with each hang in a `Streak`
//
// A dd that hangs counts too, except that in an offload it only fails its clip. A hang on a list is
// handled where it happens: a check leaves the drive out, and a repair gives it no more lists.
import ./ledger { Record }

// After any of these, the drive gets no new copy of the card that it hung for.
pub type Loss =
  | new_copies                 // It gets none of any card, but all that it has still counts.
  | file                       // The file that hung doesn't count.
  | rest_of_card(after: Size)  // Nor does what comes after this position in that card.
  | everything                 // Nothing on it counts, and it gets nothing.

// Each card of an offload has its own work, so this only goes for the one that the drive hung for.
pub const in_offload = Loss.everything

// The drive may hold the last good copy of something, and can often still be read.
pub const as_target_of_repair = Loss.new_copies

// The files that have hung on a drive since one was last read there. One file mustn't cost the
// rest, but a drive that has stopped altogether can't be waited for at every file.
pub type Streak { count: Size = 0 }

pub fn Streak.new() -> Streak { Streak {} }

// `at` is the position in its card of the file or the clip that hung.
pub fn Streak.note_hang(edit self, at: Size) -> Loss {
  @count += 1
  match @count {
    1 => :file
    2 => :rest_of_card(at)
    else => :everything
  }
}

pub fn Streak.note_read(edit self) { @count = 0 }

// Whether it reaches beyond the card that the drive hung for.
pub fn Loss.is_for_every_card(self) -> Bool { self is :new_copies | :everything }

// Whether the file or the clip at this position in a card is given up on without a try.
pub fn Loss.passes_over(self, at: Size) -> Bool {
  match self {
    :new_copies | :file => false
    :rest_of_card(after) => at > after
    :everything => true
  }
}

// Takes the loss out of one card's records. The caller rules out the file that hung.
pub fn Loss.apply(self, edit records: [Record], drive: Size, reason: Str) {
  for at, edit record in records {
    // A setback has a repair read the clip again for its report, which shows if the drive is gone.
    record.bar(drive, setback: if self is :new_copies { reason } else { none })
    if @passes_over(at) { record.write_off(drive, reason) }
  }
}
