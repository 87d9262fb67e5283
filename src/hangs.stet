// What a file that hangs costs a drive, in a check or a repair. One file mustn't cost the rest, but
// a drive that has stopped altogether can't be waited for at every file.
import ./ledger { Record }

// `after` is the position in its card of the file or the clip that hung.
pub type Loss = file | rest_of_card(after: Size) | everything

// Whether the file or the clip at this position in a card is given up on without a try.
pub fn Loss.passes_over(self, at: Size) -> Bool {
  match self {
    :file => false
    :rest_of_card(after) => at > after
    :everything => true
  }
}

// The files that have hung on a drive since one was last read there.
pub type Streak { count: Size = 0 }

pub fn Streak.new() -> Streak { Streak {} }

// `at` is the position in its card of the file or the clip that hung.
pub fn Streak.note_hang(edit self, at: Size) -> Loss {
  @count += 1
  match @count {
    1 => :file
    2 => :rest_of_card(at)
    else => :everything
  }
}

pub fn Streak.note_read(edit self) { @count = 0 }

// Applies that to a repair's records, which are those of all its cards, in order. `cards` has the
// number of each record's card, and `streaks` has an item for each drive.
pub type Hangs { cards: List<Size>, streaks: List<Streak> }

pub fn Hangs.new(cards: [Size], drive_count: Size) -> Hangs {
  Hangs { cards, streaks: List.filled(drive_count, Streak()) }
}

pub fn Hangs.note_read(edit self, drive: Size) { @streaks[drive].note_read() }

// A file of the clip at `clip` has hung. The caller rules out that file itself.
pub fn Hangs.note_hang(edit self, edit records: [Record], clip: Size, drive: Size, reason: Str) {
  loss = @streaks[drive].note_hang(clip)
  for at, edit record in records {
    is_same_card = @cards[at] == @cards[clip]
    if is_same_card { record.note_hang(drive) }
    if loss.passes_over(at) and (is_same_card or loss is :everything) {
      record.write_off(drive, reason)
    }
  }
}
