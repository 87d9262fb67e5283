// Assigns whole clips to drives with room. A poor plan can leave a card uncleared, but it can't
// clear one wrongly, since the verdict doesn't look at the plan.
import ./hardware { Medium, are_separate }
import ./positions { indexes }

// How a drive stands with a clip. It's `started` if it has files with some of the clip's names.
pub type Standing = barred | verified | started(bytes: Size) | absent(bytes: Size)

// A clip, with a standing for each drive. `is_card_kept` if no copies could clear its card.
// One that `is_list` stands for the card's list, which goes to each drive that has any of the card.
pub data Need { standings: List<Standing>, is_card_kept: Bool = false, is_list: Bool = false }

// `targets[card][clip]` lists the drives that are to get a clip. `room` is what each file system
// has left then, and `file_systems[drive]` is the position in it of the one that a drive is on.
pub type Plan {
  pub readonly targets: List<List<List<Size>>>,
  pub readonly room: List<Size>,
  cards: [List<Need>],
  file_systems: [Size],
  first_room: [Size],
}
  claim is_accounted_for(@cards, @targets, @file_systems, @first_room, @room)
  claim every method {
    @cards == old @cards and @file_systems == old @file_systems and @first_room == old @first_room
  }

// Whether a file system's room has gone down by all that each of its drives lacks of each clip that
// it's to get. No room is negative, so all of those fit.
pub spec fn is_accounted_for(
  cards: [List<Need>],
  targets: [List<List<Size>>],
  file_systems: [Size],
  before: [Size],
  after: [Size],
) -> Bool {
  targets.size == cards.size
    and after.size == before.size
    and every card, needs in cards { targets[card].size == needs.size }
    and every on, room in before {
      after[on] + promised(cards, targets, file_systems, on) == room
    }
}

// The bytes that are promised on the file system `on`.
spec fn promised(
  cards: [List<Need>],
  targets: [List<List<Size>>],
  file_systems: [Size],
  on: Int,
) -> Int {
  range_list(0, cards.size).sum(
    card => promised_to_card(cards.get(card) else [], targets.get(card) else [], file_systems, on)
  )
}

spec fn promised_to_card(
  needs: [Need],
  targets: [List<Size>],
  file_systems: [Size],
  on: Int,
) -> Int {
  range_list(0, needs.size)
    .sum(clip => promised_to_clip(needs.get(clip), targets.get(clip) else [], file_systems, on))
}

spec fn promised_to_clip(need: Need?, targets: [Size], file_systems: [Size], on: Int) -> Int {
  targets.sum(drive => if file_systems.get(drive) == on { bytes_lacking(need, drive) } else { 0 })
}

spec fn bytes_lacking(need: Need?, drive: Int) -> Int {
  match need?.standings.get(drive) {
    some(:started(bytes)) | some(:absent(bytes)) => bytes
    else => 0
  }
}

pub fn Standing.bytes(self) -> Size {
  match self {
    :barred | :verified => 0
    :started(bytes) | :absent(bytes) => bytes
  }
}

// `cards` has the needs of each card. The cards that it clears get room for their lists too, unless
// that would clear fewer.
pub fn assign(cards: [List<Need>], media: [Medium], file_systems: [Size], room: [Size]) -> Plan {
  claim is_accounted_for(cards, result.targets, file_systems, room, result.room)

  started = finish_started(cards, file_systems, room)
  var plan = copy started
  plan.place_clips(cards, media)
  cleared = indexes(cards.size).filter(card => plan.clears(card, cards[card], media))
  lists = plan.lists_of(cleared, cards)
  plan.add_lists(lists)
  left_out = plan.lists_of(cleared, cards).size
  if left_out == 0 { return plan }

  // They don't fit in what's left, so they go first, and the clips are planned around them.
  var trial = copy started
  trial.add_lists(lists)
  trial.place_clips(cards, media)
  trial.add_lists(trial.lists_of(cleared, cards))
  is_better = cleared.all(card => trial.clears(card, cards[card], media))
    and trial.lists_of(cleared, cards).size < left_out
  if is_better { trial } else { plan }
}

// Returns the card, the need and the drive for each list that the `wanted` cards' drives will lack.
fn Plan.lists_of(self, wanted: [Size], cards: [List<Need>]) -> List<(Size, Size, Size)> {
  var lists = List<(Size, Size, Size)>()
  for card in wanted {
    needs = cards[card]
    list = needs.find_where(need => need.is_list) else continue
    for drive in indexes(@file_systems.size) {
      has_clip = clips_of(needs).any(clip => @holds(card, clip, needs[clip], drive))
      if has_clip and not @holds(card, list, needs[list], drive) { lists.push((card, list, drive)) }
    }
  }

  lists
}

// Adds those that fit.
fn Plan.add_lists(edit self, lists: [(Size, Size, Size)]) {
  for (card, list, drive) in lists {
    if @cards[card][list].fits(drive, @room_on(drive)) { @add(card, list, drive) }
  }
}

// Returns the positions of the needs that are clips.
fn clips_of(needs: [Need]) -> List<Size> { indexes(needs.size).filter(at => not needs[at].is_list) }

// Cards are kept whole on a pair of drives, unless spreading their clips would clear more of them.
fn Plan.place_clips(edit self, cards: [List<Need>], media: [Medium]) {
  var whole = copy self, spread = copy self
  whole.place_by_card(cards, media)
  spread.place_by_size(cards, media)
  var best = if spread.count_cleared(cards, media) > whole.count_cleared(cards, media) {
    spread
  } else {
    whole
  }

  // Both of those can miss a tight fit, even one that a run had begun on before the power failed.
  for card, needs in cards {
    if best.clears(card, needs, media) or needs.any(need => need.is_card_kept) { continue }
    wanted =
      indexes(cards.size).filter(other => other == card or best.clears(other, cards[other], media))
    var trial = copy self
    if trial.place_by_search(wanted, cards, media) { best = trial }
  }

  self = best
}

// A clip that a power cut left in part is made whole before anything else can take its room.
fn finish_started(cards: [List<Need>], file_systems: [Size], room: [Size]) -> Plan {
  claim result.cards == cards and result.file_systems == file_systems and result.first_room == room

  var plan = Plan {
    targets: cards.map(needs => List.filled(needs.size, List<Size>())),
    room,
    cards,
    file_systems,
    first_room: room,
  }

  for card, needs in cards {
    for clip, need in needs {
      for drive, standing in need.standings {
        if standing is :started(bytes) and bytes <= plan.room_on(drive) {
          plan.add(card, clip, drive)
        }
      }
    }
  }

  plan
}

fn Plan.room_on(self, drive: Size) -> Size { @room[@file_systems[drive]] }

fn Plan.add(edit self, card: Size, clip: Size, drive: Size) {
  spec before = @targets
  @targets[card][clip].push(drive)
  @room[@file_systems[drive]] -= @cards[card][clip].standings[drive].bytes()
  prove every other in 0..@room.size {
    promised(@cards, @targets, @file_systems, other)
      == promised(@cards, before, @file_systems, other)
        + promised_to_clip(@cards[card][clip], [drive], @file_systems, other)
  } by {
    (cards, after) = (@cards, @targets)
    (needs, had, has) = (cards[card], before[card], after[card])
    one_term_differs(
      needs.size,
      clip,
      at => promised_to_clip(needs.get(at), had.get(at) else [], @file_systems, other),
      at => promised_to_clip(needs.get(at), has.get(at) else [], @file_systems, other),
    )
    one_term_differs(
      cards.size,
      card,
      at => promised_to_card(cards.get(at) else [], before.get(at) else [], @file_systems, other),
      at => promised_to_card(cards.get(at) else [], after.get(at) else [], @file_systems, other),
    )
  }
}

proof fn one_term_differs(count: Int, at: Int, before: fn(Int) -> Int, after: fn(Int) -> Int) {
  require at >= 0 and every index in 0..count { index == at or before(index) == after(index) }
  claim range_list(0, count).sum(after)
    == range_list(0, count).sum(before) + if at < count { after(at) - before(at) } else { 0 }
  decreases count

  if count > 0 { one_term_differs(count - 1, at, before, after) }
}

// A card that can't be cleared goes last, so that it doesn't use up the room of one that can.
fn Plan.place_by_card(edit self, cards: [List<Need>], media: [Medium]) {
  var left_over = List<Size>()
  for card, needs in cards {
    var trial = copy self
    trial.place_card(card, needs, media)
    if trial.clears(card, needs, media) { self = trial } else { left_over.push(card) }
  }

  for card in left_over { @place_card(card, cards[card], media) }
}

fn Plan.place_card(edit self, card: Size, needs: [Need], media: [Medium]) {
  home = @home_for(card, needs, media)
  for clip in clips_of(needs).sorted_by(clip => -needs[clip].largest_cost()) {
    @place(card, clip, needs[clip], home, media)
  }
}

fn Plan.place_by_size(edit self, cards: [List<Need>], media: [Medium]) {
  for (card, clip) in largest_first(indexes(cards.size), cards) {
    @place(card, clip, cards[card][clip], [], media)
  }
}

// Returns the card and the clip for each clip of the `wanted` cards.
fn largest_first(wanted: [Size], cards: [List<Need>]) -> List<(Size, Size)> {
  all = wanted.flat_map(card => clips_of(cards[card]).map(clip => (card, clip)))
  all.sorted_by(((card, clip)) => -cards[card][clip].largest_cost())
}

// Returns false if it finds no way to clear all the `wanted` cards. The others get what's left.
fn Plan.place_by_search(edit self, wanted: [Size], cards: [List<Need>], media: [Medium]) -> Bool {
  order = largest_first(wanted, cards)
  ways = @search(order, cards, media) else return false
  for at, (card, clip) in order {
    for drive in ways[at] { @add(card, clip, drive) }
  }

  for card, needs in cards {
    if not wanted.has(card) { @place_card(card, needs, media) }
  }

  true
}

// A full search could take years, and this many dead ends take milliseconds.
const max_dead_ends = 10_000

// One clip in a search. `room` is what there was before it, and the last of `ways` is being tried.
type Branch { room: List<Size>, ways: List<List<Size>> }

// Returns the drives to add for each clip in `order`, so that all have two copies.
fn Plan.search(
  self,
  order: [(Size, Size)],
  cards: [List<Need>],
  media: [Medium],
) -> List<List<Size>>? {
  var branches = List<Branch>(), room = copy @room, dead_ends = 0
  while order.get(branches.size) is some((card, clip)) {
    branches.push(Branch { room, ways: @ways_to_clear(card, clip, cards[card][clip], room, media) })
    while branches[branches.size - 1].ways.is_empty() {
      _ = branches.pop()
      dead_ends += 1
      if branches.is_empty() or dead_ends > max_dead_ends { return none }
      _ = branches[branches.size - 1].ways.pop()
    }

    (branch, latest) = (branches[branches.size - 1], order[branches.size - 1])
    room = copy branch.room
    for drive in branch.way() {
      room[@file_systems[drive]] -= cards[latest.0][latest.1].standings[drive].bytes()
    }
  }

  branches.map(branch => branch.way())
}

fn Branch.way(self) -> List<Size> { @ways[@ways.size - 1] }

// Returns each choice of drives to add that would give the clip two copies, with the best last.
fn Plan.ways_to_clear(
  self,
  card: Size,
  clip: Size,
  need: Need,
  room: [Size],
  media: [Medium],
) -> List<List<Size>> {
  has_clip = indexes(media.size).map(drive => @holds(card, clip, need, drive))
  able = indexes(media.size).filter(drive => {
    has_clip[drive]
      or (need.fits(drive, room[@file_systems[drive]]) and not @has_earlier_twin(need, drive))
  })

  var ways = List<List<Size>>()
  for at, one in able {
    for other in able[at + 1..] {
      if not are_separate(media[one], media[other]) { continue }
      added = [one, other].filter(drive => not has_clip[drive])
      if added.is_empty() { return [[]] }
      _ = ways.push_unique(added)
    }
  }

  ways.sorted_by(way => (-way.size, way.sum(drive => room[@file_systems[drive]])))
}

// Whether an earlier drive would take the same room for the clip, on the same file system. Trying
// both would only multiply a search's dead ends.
fn Plan.has_earlier_twin(self, need: Need, drive: Size) -> Bool {
  for earlier in 0..drive {
    if @file_systems[earlier] == @file_systems[drive]
        and need.standings[earlier] == need.standings[drive] {
      return true
    }
  }

  false
}

// Returns two drives that can each hold the whole card, or as many of them as there are. Those
// that have the most of its clips come first.
fn Plan.home_for(self, card: Size, needs: [Need], media: [Medium]) -> List<Size> {
  var held = List.filled(media.size, 0), lacking = List.filled(media.size, 0)
  var is_barred = List.filled(media.size, false)
  for clip, need in needs {
    for drive, standing in need.standings {
      if standing is :barred { is_barred[drive] = true }
      if @holds(card, clip, need, drive) {
        held[drive] += 1
      } else if not need.is_list {
        lacking[drive] += standing.bytes()
      }
    }
  }

  able =
    indexes(media.size).filter(drive => not is_barred[drive] and lacking[drive] <= @room_on(drive))
  best_two(able.sorted_by(drive => (-held[drive], -@room_on(drive))), media)
}

// Gives the clip two separate drives if it can, or else one.
fn Plan.place(edit self, card: Size, clip: Size, need: Need, home: [Size], media: [Medium]) {
  has_clip = indexes(media.size).map(drive => @holds(card, clip, need, drive))
  able = indexes(media.size).filter(drive => has_clip[drive] or need.fits(drive, @room_on(drive)))
  ranked = able.sorted_by(drive => (not has_clip[drive], not home.has(drive), -@room_on(drive)))
  for drive in best_two(ranked, media) {
    if not has_clip[drive] { @add(card, clip, drive) }
  }
}

// Returns the first pair that's separate. If there's none, it returns the first drive, if any.
fn best_two(ranked: [Size], media: [Medium]) -> List<Size> {
  for at, one in ranked {
    for other in ranked[at + 1..] {
      if are_separate(media[one], media[other]) { return [one, other] }
    }
  }

  ranked.first_items(1)
}

// Whether the drive has the clip, or will have by this plan.
fn Plan.holds(self, card: Size, clip: Size, need: Need, drive: Size) -> Bool {
  need.standings[drive] is :verified or @targets[card][clip].has(drive)
}

fn Plan.clears(self, card: Size, needs: [Need], media: [Medium]) -> Bool {
  clips_of(needs).all(clip => {
    holders = indexes(media.size).filter(drive => @holds(card, clip, needs[clip], drive))
    best_two(holders, media).size == 2 and not needs[clip].is_card_kept
  })
}

fn Plan.count_cleared(self, cards: [List<Need>], media: [Medium]) -> Int {
  indexes(cards.size).count(card => @clears(card, cards[card], media))
}

fn Need.fits(self, drive: Size, room: Size) -> Bool {
  @standings[drive] is :absent(bytes) and bytes <= room
}

fn Need.largest_cost(self) -> Int { @standings.map(standing => standing.bytes()).max() else 0 }
