// Passes the chunks of one reading of a card to several drives. Each drive has a short lane, so
// memory stays small, and the card waits when one is full. Clips are numbered in reading order.
import tasks
import ./reading { Chunk }

pub const lane_length = 32
const changed = tasks.Notify.new()

type Lane { chunks: Deque<(Size, Chunk)> = Deque(), is_open: Bool = true }

// The clips before `current` have been read, or passed over.
pub type Lanes { lanes: List<Lane>, current: Size = 0 }

pub shared port Feed = Lanes { has_room, is_open, push, pop, close, end_clip, has_ended }

pub fn Lanes.new(drive_count: Size) -> Lanes { Lanes { lanes: List.filled(drive_count, Lane {}) } }

fn Lanes.has_room(self, drives: [Size]) -> Bool {
  drives.all(drive => @lanes[drive].chunks.size < lane_length)
}

pub fn Lanes.is_open(self, drive: Size) -> Bool { @lanes[drive].is_open }

fn Lanes.push(edit self, drives: [Size], clip: Size, chunk: Chunk) {
  for drive in drives {
    if @lanes[drive].is_open { @lanes[drive].chunks.push_back((clip, chunk)) }
  }

  changed.wake_all()
}

type Delivery = chunk(Chunk) | not_yet | no_more

// Asking for a clip gives up on those before it.
fn Lanes.pop(edit self, drive: Size, clip: Size) -> Delivery {
  edit lane = @lanes[drive]
  while lane.chunks.first() is some((number, _)) and number <= clip {
    (popped, chunk) = lane.chunks.pop_front() else panic("the lane has a first chunk")
    changed.wake_all()
    if popped == clip { return :chunk(chunk) }
  }

  if lane.is_open and @current <= clip { :not_yet } else { :no_more }
}

// The drive gets nothing more from this reading.
pub fn Lanes.close(edit self, drive: Size) {
  @lanes[drive] = Lane { is_open: false }
  changed.wake_all()
}

pub fn Lanes.end_clip(edit self, clip: Size) {
  @current = clip + 1
  changed.wake_all()
}

fn Lanes.has_ended(self, clip: Size) -> Bool { clip < @current }

// Gives the chunk to each of these drives whose lane is open.
pub fn send(drives: [Size], clip: Size, chunk: Chunk) {
  _ = changed.wait_until(() => Feed.has_room(drives))
  Feed.push(drives, clip, chunk)
}

// Returns none if no more of the clip will come this way.
pub fn receive(drive: Size, clip: Size) -> Chunk? {
  loop {
    match Feed.pop(drive, clip) {
      :chunk(chunk) => return chunk
      :no_more => return none
      :not_yet => if changed.wait() is :canceled { return none }
    }
  }
}

// Waits until the card's reader is done with the clip. Until then it keeps the drive's lane clear
// of earlier clips, which could otherwise hold up the reader for good.
pub fn wait_for_end(drive: Size, clip: Size) {
  while receive(drive, clip) is not none {}
  _ = changed.wait_until(() => Feed.has_ended(clip))
}
