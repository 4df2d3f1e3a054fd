// Why multiplying tallies counts the same pairs as looking at each one would.
part of next_test

spec fn is_tally(counts: [Size], varieties: [Variety], marker: Int, group: [Size]) -> Bool {
  (every at in group {
    not (value_at(varieties, at, marker) is some(value) and value >= counts.size)
  })
    and (every value, count in counts { count == with_value(varieties, marker, group, value) })
    and counts.sum() == group.count(at => value_at(varieties, at, marker) is not none)
}

spec fn with_value(varieties: [Variety], marker: Int, group: [Size], value: Int) -> Int {
  group.count(at => value_at(varieties, at, marker) is some(found) and found == value)
}

// A variety is told apart from all that aren't blank, less those that share its value.
proof fn one_against_a_group(varieties: [Variety], marker: Int, variety: Size, group: [Size]) {
  claim group.count(other => separates(varieties, marker, variety, other))
    == if value_at(varieties, variety, marker) is some(value) {
      group.count(at => value_at(varieties, at, marker) is not none)
        - with_value(varieties, marker, group, value)
    } else {
      0
    }
}

proof fn pairs_by_value(
  varieties: [Variety],
  marker: Int,
  firsts: [Size],
  seconds: [Size],
  counts: [Size],
) {
  require is_tally(counts, varieties, marker, seconds)
  require every at in firsts {
    not (value_at(varieties, at, marker) is some(value) and value >= counts.size)
  }

  claim told_apart(varieties, marker, firsts, seconds) == range_list(0, counts.size)
    .sum(value => with_value(varieties, marker, firsts, value) * (counts.sum() - counts[value]))

  last = firsts.last() else return
  earlier = firsts[..firsts.size - 1]
  pairs_by_value(varieties, marker, earlier, seconds, counts)
  one_against_a_group(varieties, marker, last, seconds)

  // The last variety adds one to the count of its own value, and to no other.
  prove every value in 0..counts.size {
    with_value(varieties, marker, firsts, value)
      == with_value(varieties, marker, earlier, value)
        + if value_at(varieties, last, marker) is some(found) and found == value { 1 } else { 0 }
  }

  if value_at(varieties, last, marker) is some(added) {
    sum_differs_at(
      range_list(0, counts.size),
      added,
      value => with_value(varieties, marker, firsts, value) * (counts.sum() - counts[value]),
      value => with_value(varieties, marker, earlier, value) * (counts.sum() - counts[value]),
    )
  }
}
