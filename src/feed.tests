const chunks_per_clip = 2 * lane_length

fn read_clips(count: Size) {
  for clip in 0..count {
    for index in 0..chunks_per_clip {
      _ = send([0, 1], [0, 1], clip, Frozen.of([u8(clip), u8(index)]))
    }

    Feed.end_clip(clip)
  }
}

// Takes up to `limit` chunks of a clip, `pause` apart, and returns how many came.
fn take_clip(drive: Size, clip: Size, pause: Duration = 0s, limit: Size = chunks_per_clip) -> Int {
  var count = 0
  while count < limit and receive(drive, clip) is some(chunk) {
    expect chunk.value == [u8(clip), u8(count)]
    count += 1
    _ = tasks.sleep(pause)
  }

  count
}

test "each drive gets every chunk in order, however the tasks take turns" with Feed = Lanes(2) {
  (_, counts) = simulate(
    only: [],
    () => tasks.all(
      () => read_clips(2),
      () => tasks.map_index(2, drive => (take_clip(drive, 0), take_clip(drive, 1))),
    ),
  )

  expect counts.all(count => count == (chunks_per_clip, chunks_per_clip))
}

test "a drive that gives up on a clip doesn't hold up the other" with Feed = Lanes(2) {
  (_, whole, partial) = tasks.all(
    () => read_clips(2),
    () => take_clip(0, 0) + take_clip(0, 1),
    () => {
      count = take_clip(1, 0, limit: 3)
      wait_for_end(1, 1)
      count
    },
  )

  expect whole == 2 * chunks_per_clip and partial == 3
}

test "a clip that ends early says so" with Feed = Lanes(2) {
  _ = send([0], [0], 0, Frozen.of([0, 0]))
  Feed.end_clip(0)
  expect take_clip(0, 0) == 1
}

// Returns how many chunks of one clip each drive gets, and how long that takes, if they pause this
// long after each.
fn race(pauses: [Duration]) -> List<(Int, Duration)> {
  began = Clock.monotonic()
  (_, results) = tasks.all(
    () => read_clips(1),
    () => tasks.map_index(
      2,
      drive => (take_clip(drive, 0, pauses[drive]), Clock.monotonic() - began),
    ),
  )

  results
}

test "a much slower drive is cut off, and the other isn't kept waiting" with Feed = Lanes(2) {
  [(fast_count, fast_time), (slow_count, _)] = race([10ms, 1s]) else panic("there are two")
  expect fast_count == chunks_per_clip and fast_time < 10s
  expect slow_count < lane_length + 10
}

test "drives of much the same speed both keep up, however slow they are" with Feed = Lanes(2) {
  expect race([10s, each(10s, 13s)]).all(((count, _)) => count == chunks_per_clip)
}

test "a slow drive finishes a clip that the other has given up on" with Feed = Lanes(2) {
  (_, count, _) = tasks.all(
    () => read_clips(2),
    () => {
      count = take_clip(0, 0, 1s)
      Feed.close(0)
      count
    },
    () => wait_for_end(1, 1),
  )
  expect count == chunks_per_clip
}
