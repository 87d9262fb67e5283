// Passes the chunks of one reading of a card to several drives. Each drive has a short lane, so
// memory stays small, and the card waits when one is full. A drive that keeps the others waiting is
// cut off. Clips are numbered in reading order.
import tasks
import ./reading { Chunk }
import ./waiting { running_time }

pub const lane_length = 32
const changed = tasks.Notify.new()

// A shorter delay may only be a drive that's spinning up.
const patience = 5s

// `wanted` is the clip that the drive is idly waiting for. `delay` is how long it has kept others
// so.
type Lane {
  chunks: Deque<(Size, Chunk)> = Deque(),
  is_open: Bool = true,
  wanted: Size? = none,
  delay: Duration = 0s,
}

// The clips before `current` have been read, or passed over. `began` is a running time.
pub type Lanes { lanes: List<Lane>, current: Size = 0, began: Duration }

pub shared port Feed = Lanes {
  flow,
  full_lanes,
  charge,
  is_open,
  push,
  pop,
  close,
  end_clip,
  has_ended,
}

pub fn Lanes.new(drive_count: Size) -> Lanes {
  Lanes { lanes: List.filled(drive_count, Lane {}), began: running_time() }
}

fn Lane.is_full(self) -> Bool { @is_open and @chunks.size >= lane_length }

// When a lane is full, the other drives are either `all_busy`, or one is `held_up` by it.
type Flow = has_room | all_busy | held_up

fn Lanes.flow(self, drives: [Size], lacking: [Size], clip: Size) -> Flow {
  if not lacking.any(drive => @lanes[drive].is_full()) { return :has_room }
  if drives.any(drive => @lanes[drive].wanted == clip) { :held_up } else { :all_busy }
}

// Holding the others up for over half the time means that a drive has under half their speed.
fn is_too_slow(delay: Duration, elapsed: Duration) -> Bool {
  delay > patience and delay * 2 > elapsed
}

fn Lanes.full_lanes(self, drives: [Size]) -> List<Size> {
  drives.filter(drive => @lanes[drive].is_full())
}

// Adds to the drive's delay, and returns true if that has it cut off.
fn Lanes.charge(edit self, drive: Size, delay: Duration, now: Duration) -> Bool {
  @lanes[drive].delay += delay
  is_cut_off = is_too_slow(@lanes[drive].delay, now - @began)
  if is_cut_off { @close(drive) }
  is_cut_off
}

pub fn Lanes.is_open(self, drive: Size) -> Bool { @lanes[drive].is_open }

fn Lanes.push(edit self, drives: [Size], clip: Size, chunk: Chunk) {
  for drive in drives {
    edit lane = @lanes[drive]
    if not lane.is_open { continue }
    lane.chunks.push_back((clip, chunk))
    lane.wanted = none
  }

  changed.wake_all()
}

type Delivery = chunk(Chunk) | not_yet | no_more

// Asking for a clip gives up on those before it.
fn Lanes.pop(edit self, drive: Size, clip: Size) -> Delivery {
  edit lane = @lanes[drive]
  while lane.chunks.first() is some((number, _)) and number <= clip {
    (popped, chunk) = lane.chunks.pop_front() else panic("the lane has a first chunk")
    changed.wake_all()
    if popped == clip { return :chunk(chunk) }
  }

  if not lane.is_open or @current > clip { return :no_more }
  if lane.wanted != clip {
    lane.wanted = clip
    changed.wake_all()
  }

  :not_yet
}

// Nothing more is added to the lane. What's in it stays, as that may finish an earlier clip.
pub fn Lanes.close(edit self, drive: Size) {
  @lanes[drive].is_open = false
  @lanes[drive].wanted = none
  changed.wake_all()
}

pub fn Lanes.end_clip(edit self, clip: Size) {
  @current = clip + 1
  changed.wake_all()
}

fn Lanes.has_ended(self, clip: Size) -> Bool { clip < @current }

// Gives the chunk to each `lacking` drive whose lane is open, and returns any that it had to cut
// off. That's only done for the sake of another of the clip's `drives`, so the last one is never
// cut off. One that has this file already is kept waiting too, since it needs the card's digest.
pub fn send(drives: [Size], lacking: [Size], clip: Size, chunk: Chunk) -> List<Size> {
  var cut_off = List<Size>()
  while not tasks.is_canceled() {
    flow = Feed.flow(drives, lacking, clip)
    if flow is :has_room { break }

    (full, since) = (Feed.full_lanes(lacking), running_time())
    _ = changed.wait_until(patience / 10, () => Feed.flow(drives, lacking, clip) != flow)
    if flow is :held_up {
      now = running_time()
      for drive in full {
        if Feed.charge(drive, now - since, now) { cut_off.push(drive) }
      }
    }
  }

  Feed.push(lacking, clip, chunk)
  cut_off
}

// Returns none if no more of the clip will come this way.
pub fn receive(drive: Size, clip: Size) -> Chunk? {
  loop {
    match Feed.pop(drive, clip) {
      :chunk(chunk) => return chunk
      :no_more => return none
      :not_yet => if changed.wait() is :canceled { return none }
    }
  }
}

// Waits until the card's reader is done with the clip. Until then it keeps the drive's lane clear
// of earlier clips, which could otherwise hold up the reader for good.
pub fn wait_for_end(drive: Size, clip: Size) {
  while receive(drive, clip) is not none {}
  _ = changed.wait_until(() => Feed.has_ended(clip))
}
