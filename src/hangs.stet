// What a file that hangs costs a drive, in a check or a repair. One file mustn't cost the rest, but
// a drive that has stopped altogether can't be waited for at every file.
import ./ledger { Record }

pub type Loss = file | rest_of_card | drive

// The files that have hung on a drive since one was last read there.
pub type Streak { count: Size = 0 }

pub fn Streak.new() -> Streak { Streak {} }

pub fn Streak.note_hang(edit self) -> Loss {
  @count += 1
  match @count {
    1 => :file
    2 => :rest_of_card
    else => :drive
  }
}

pub fn Streak.note_read(edit self) { @count = 0 }

// Applies that to a repair's records, which are those of all its cards, in order. `cards` has the
// number of each record's card, and `streaks` has an item for each drive.
pub type Hangs { cards: List<Size>, streaks: List<Streak> }

pub fn Hangs.new(cards: [Size], drive_count: Size) -> Hangs {
  Hangs { cards, streaks: List.filled(drive_count, Streak()) }
}

pub fn Hangs.note_read(edit self, drive: Size) { @streaks[drive].note_read() }

// A file of the clip at `clip` has hung. The caller rules out that file itself.
pub fn Hangs.note_hang(edit self, edit records: [Record], clip: Size, drive: Size, reason: Str) {
  loss = @streaks[drive].note_hang()
  for at, edit record in records {
    is_same_card = @cards[at] == @cards[clip]
    if is_same_card { record.note_hang(drive) }
    if loss is :drive or (loss is :rest_of_card and is_same_card and at > clip) {
      record.write_off(drive, reason)
    }
  }
}
