type Item = Int where 0 <= it < 8

test "items are in one group only if joins lead from one to the other" (pairs: List<(Item, Item)>) {
  var joins = Joins(8), lowest = List<Size>.filled_by(8, item => item)
  for (one, other) in pairs {
    joins.join(one, other)
    (low, high) = (min(lowest[one], lowest[other]), max(lowest[one], lowest[other]))
    lowest = lowest.map(group => if group == high { low } else { group })
  }

  for item in 0..8 { expect joins.find(item) == lowest[item] }
}
