// What a file that hangs costs a drive, in a check or a repair. One file mustn't cost the rest, but
// a drive that has stopped altogether can't be waited for at every file.
import ./ledger { Record }

// `after` is the position in its card of the file or the clip that hung.
pub type Loss = file | rest_of_card(after: Size) | everything

// Whether the file or the clip at this position in a card is given up on without a try.
pub fn Loss.passes_over(self, at: Size) -> Bool {
  match self {
    :file => false
    :rest_of_card(after) => at > after
    :everything => true
  }
}

// The files that have hung on a drive since one was last read there.
pub type Streak { count: Size = 0 }

pub fn Streak.new() -> Streak { Streak {} }

// `at` is the position in its card of the file or the clip that hung.
pub fn Streak.note_hang(edit self, at: Size) -> Loss {
  @count += 1
  match @count {
    1 => :file
    2 => :rest_of_card(at)
    else => :everything
  }
}

pub fn Streak.note_read(edit self) { @count = 0 }

// Whether it reaches beyond the card that the drive hung for.
pub fn Loss.is_for_every_card(self) -> Bool { self is :everything }

// Takes the loss out of one card's records. The caller rules out the file that hung.
pub fn Loss.apply(self, edit records: [Record], drive: Size, reason: Str) {
  for at, edit record in records {
    record.note_hang(drive)
    if @passes_over(at) { record.write_off(drive, reason) }
  }
}
