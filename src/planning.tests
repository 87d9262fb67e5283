fn on_disks(names: [Text]) -> List<Medium> {
  names.map(name => Medium { parts: [name], is_identified: true })
}

// Plans new cards, each given as its clips' sizes, for three separate drives.
fn plan_new(cards: [List<Size>], room: [Size]) -> List<List<List<Size>>> {
  needs =
    cards.map(sizes => sizes.map(size => Need { standings: List.filled(3, Standing.absent(size)) }))
  assign(needs, on_disks(["a", "b", "c"]), indexes(3), room).targets
    .map(card => card.map(clip => clip.sorted()))
}

fn plan_one(standings: [Standing], disks: [Text]) -> List<Size> {
  assign([[Need { standings }]], on_disks(disks), indexes(3), [10, 20, 30]).targets[0][0].sorted()
}

test "a card stays whole, on the two drives with the most room" {
  expect plan_new([[30, 30, 30]], [100, 101, 102]) == [[[1, 2], [1, 2], [1, 2]]]
}

test "clips are spread when whole cards wouldn't fit" {
  targets = plan_new([[25, 25, 25], [25, 25, 25]], [100, 100, 100])
  expect targets.all(card => card.all(clip => clip.size == 2))
}

test "a card that can't be cleared leaves the room to one that can" {
  expect plan_new([[60, 60], [50]], [100, 100, 0]) == [[[], []], [[0, 1]]]
}

test "a card is finished after a power cut, even if there's only one way left" {
  unmade = Need { standings: List.filled(3, Standing.absent(1)) }
  half_made = Need { standings: [:absent(1), :absent(1), :started(0)] }
  plan = assign([[unmade, unmade, half_made]], on_disks(["a", "b", "c"]), indexes(3), [2, 2, 1])
  expect plan.targets[0].all(drives => drives.size == 2)
}

test "the search for a tight fit gives up, and a card that can be cleared still is" {
  targets = plan_new([List.filled(200, Size(10)), [10]], [1000, 1000, 1000])
  expect targets[1][0].size == 2
}

test "one copy is better than none" { expect plan_new([[50]], [10, 50, 10]) == [[[1]]] }

test "two partitions of one drive don't both get a clip" {
  expect plan_one([:absent(1), :absent(1), :absent(1)], ["a", "b", "b"]) == [0, 2]
}

test "only the missing copy is made, and not where it has failed" {
  expect plan_one([:verified, :absent(1), :barred], ["a", "b", "c"]) == [1]
}

test "part of a clip is made whole, even where it isn't needed" {
  expect plan_one([:started(5), :verified, :verified], ["a", "b", "c"]) == [0]
}

type Small = Int where 0 <= it <= 6
type Kind = barred | verified | started | absent

fn standing_of(kind: Kind, size: Small) -> Standing {
  match kind {
    :barred => :barred
    :verified => :verified
    :started => :started(size)
    :absent => :absent(size)
  }
}

test "no file system is overfilled, and no clip goes short while a drive could take it" (
  cards: List<List<(Small, [Kind; 3])>>,
  room: [Small; 3],
  is_on_a: [Bool; 3],
  shares_first: [Bool; 3],
) {
  disks = is_on_a.map(is_a => if is_a { "a" } else { "b" })

  // A drive has a partition of its own, or is a folder in its disk's first one.
  file_systems: List<Size> = indexes(3).map(drive => {
    if shares_first[drive] { disks.find(disks[drive]) else panic("it's there") } else { drive }
  })

  needs = cards.map(card => card.map(((size, kinds)) => Need {
    standings: kinds.map(kind => standing_of(kind, size)),
  }))

  plan = assign(
    needs,
    on_disks(disks.map(disk => copy disk)),
    file_systems,
    room.map(free => Size(free * 3)),
  )
  var used = [0; 3]
  for card, clips in cards {
    for clip, (size, kinds) in clips {
      targets = plan.targets[card][clip]
      expect Set.of(targets).size == targets.size
      for drive in targets {
        expect kinds[drive] is :started | :absent
        used[file_systems[drive]] += size
      }

      holders = indexes(3).filter(drive => kinds[drive] is :verified or targets.has(drive))
      for drive in indexes(3) {
        is_covered = holders.any(holder => disks[holder] == disks[drive])
        if kinds[drive] is :absent { expect is_covered or size > plan.room[file_systems[drive]] }
      }
    }
  }

  for on in 0..3 { expect used[on] + plan.room[on] == room[on] * 3 }
}

type Clips = List<Small> where it.size <= 3
type Cards = List<Clips> where it.size <= 3

test "wherever a run that would have cleared every card is cut off, the next one clears them" (
  cards: Cards,
  free: [Small; 3],
  is_made: [Bool; 18],
) {
  room = free.map(bytes => Size(bytes * 2))
  first = plan_new(cards.map(card => card.map(size => Size(size))), room)
  if not first.all(card => card.all(clip => clip.size == 2)) { return }

  var left = copy room, needs = List<List<Need>>()
  for card, clips in cards {
    needs.push([])
    for clip, size in clips {
      var standings = List.filled(3, Standing.absent(size))
      for at, drive in first[card][clip] {
        if not is_made[card * 6 + clip * 2 + at] { continue }
        standings[drive] = :started(0)
        left[drive] -= size
      }

      needs[card].push(Need { standings })
    }
  }

  second = assign(needs, on_disks(["a", "b", "c"]), indexes(3), left).targets
  expect second.all(card => card.all(clip => clip.size >= 2))
}

// Like `plan_new`, but each drive is given as four folders.
fn plan_with_folders(cards: [List<Size>], room: [Size]) -> List<List<List<Size>>> {
  file_systems = indexes(12).map(folder => Size(folder / 4))
  needs = cards.map(sizes => sizes.map(size => Need {
    standings: List.filled(12, Standing.absent(size)),
  }))

  assign(needs, on_disks(file_systems.map(on => "{on}")), file_systems, room).targets
    .map(card => card.map(clip => clip.map(folder => file_systems[folder]).sorted()))
}

test "more folders on the same drives don't change a plan, even if it's a tight fit" (
  clips: [(Small, Small); 8],
) {
  var sizes = List<Size>(), room = List.filled(3, Size(0))
  for (size, skipped) in clips {
    sizes.push(size + 5)
    for drive in indexes(3).filter(drive => drive != skipped % 3) { room[drive] += size + 5 }
  }

  expect plan_with_folders([sizes], room) == plan_new([sizes], room)
}

// Like `plan_new`, but each card also has a list of 2 bytes, which comes last.
fn plan_with_lists(cards: [List<Size>], room: [Size]) -> List<List<List<Size>>> {
  list = Need { standings: List.filled(3, Standing.absent(2)), is_list: true }
  needs = cards.map(sizes => {
    sizes.map(size => Need { standings: List.filled(3, Standing.absent(size)) }) + [list]
  })

  assign(needs, on_disks(["a", "b", "c"]), indexes(3), room).targets
    .map(card => card.map(clip => clip.sorted()))
}

test "a list gets room on each drive that has any of its card" {
  expect plan_with_lists([[10]], [20, 20, 20]) == [[[0, 1], [0, 1]]]
  expect plan_with_lists([[10, 10, 10]], [22, 22, 22])[0][3] == [0, 1, 2]
}

test "a card goes where its list fits too" {
  targets = plan_with_lists([[10], [10]], [24, 23, 12])
  expect targets.all(card => card[0].size == 2 and card[0].all(drive => card[1].has(drive)))
}

test "a card that can't be cleared leaves room for the list of one that can" {
  targets = plan_with_lists([List.filled(100, Size(1)), [10]], [20, 20, 20])
  expect targets[1] == [[0, 1], [0, 1]]
}

test "lists never keep a card from being cleared, or overfill a drive" (
  cards: Cards,
  free: [Small; 3],
) {
  (sizes, room) = (cards.map(card => card.map(size => Size(size))), free.map(n => Size(n * 3)))
  (without, with_lists) = (plan_new(sizes, room), plan_with_lists(sizes, room))
  var used = [0; 3]
  for card, targets in with_lists {
    if without[card].all(drives => drives.size == 2) {
      expect targets[..cards[card].size].all(drives => drives.size == 2)
    }

    for at, drives in targets {
      for drive in drives { used[drive] += sizes[card].get(at) else 2 }
    }
  }

  for drive in 0..3 { expect used[drive] <= room[drive] }
}
