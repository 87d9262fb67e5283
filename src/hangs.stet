// What a file that hangs costs a drive, in a check or a repair. One file mustn't cost the rest, but
// a drive that has stopped altogether can't be waited for at every file.

pub type Loss = file | rest_of_card | drive

// The files that have hung on a drive since one was last read there.
pub type Streak { count: Size = 0 }

pub fn Streak.new() -> Streak { Streak {} }

pub fn Streak.note_hang(edit self) -> Loss {
  @count += 1
  match @count {
    1 => :file
    2 => :rest_of_card
    else => :drive
  }
}

pub fn Streak.note_read(edit self) { @count = 0 }
