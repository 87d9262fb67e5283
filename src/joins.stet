// Joins numbered items into groups. A group is known by its lowest number.

// Each item links to a lower one in its group, or else to itself.
pub type Joins { links: List<Size> }
  claim every item, link in @links { link <= item }

spec fn end_of_links(links: [Size], item: Int) -> Int {
  decreases item

  if 0 <= item < links.size and links[item] < item {
    end_of_links(links, links[item])
  } else {
    item
  }
}

pub spec fn Joins.group(self, item: Int) -> Int { end_of_links(@links, item) }

// Whether all that's joined in `earlier` is joined here.
pub spec fn Joins.keeps(self, earlier: Joins) -> Bool {
  every one: Size {
    every other: Size {
      earlier.group(one) != earlier.group(other) or @group(one) == @group(other)
    }
  }
}

pub fn Joins.new(count: Size) -> Joins {
  Joins { links: List<Size>.filled_by(count, item => item) }
}

pub fn Joins.find(self, item: Size) -> Size {
  claim result == @group(item)
  claim result < @links.size and @links[result] == result

  var at = item
  while @links[at] != at { at = @links[at] }

  at
}

pub fn Joins.join(edit self, one: Size, other: Size) {
  claim @group(one) == @group(other) and @keeps(old self)

  (a, b) = (@find(one), @find(other))
  (low, high) = (min(a, b), max(a, b))
  spec before = @links
  @links[high] = low
  prove every item: Size {
    end_of_links(@links, item)
      == if end_of_links(before, item) == high { low } else { end_of_links(before, item) }
  } by {
    relinked(before, low, high, item)
  }
}

// Linking one group to another moves its items there, and no others.
proof fn relinked(links: [Size], low: Size, high: Size, item: Size) {
  require low <= high < links.size and links[low] == low and links[high] == high
  claim end_of_links(links.with_item_at(high, low), item)
    == if end_of_links(links, item) == high { low } else { end_of_links(links, item) }
  decreases item

  if item < links.size and links[item] < item { relinked(links, low, high, links[item]) }
}
