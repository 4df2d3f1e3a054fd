// Ranks the untested markers by how well they divide the survivors for their cost.
part proofs/pairs

import ./candidates { Candidates }
import ./lab { Lab }
import ./profile { differ, differ_at }
import ./reference { Cost, Reference, Value, Variety }
import ./sample { Sample }

pub data Suggestion {
  marker: Size,
  cost: Cost,
  pairs: Size,   // pairs of survivors that it tells apart
  checks: Size,  // pairs of a survivor and a near miss that it tells apart
}

// The survivors are the matches, or if there are none, the nearest of the near misses.
pub spec fn survivors_of(found: Candidates) -> [Size] {
  if found.matches.size > 0 { return found.matches }
  found.near_misses.filter(at => every other in found.near_misses {
    found.conflicts.get(at) is some(ours)
      and found.conflicts.get(other) is some(theirs)
      and ours <= theirs
  })
}

spec fn separates(varieties: [Variety], marker: Int, a: Int, b: Int) -> Bool {
  varieties.get(a) is some(first)
    and varieties.get(b) is some(second)
    and differ_at(first.profile, second.profile, marker)
}

// Counts the ways to take one variety from each group so that this marker separates the two.
spec fn told_apart(varieties: [Variety], marker: Int, firsts: [Size], seconds: [Size]) -> Int {
  firsts.sum(a => seconds.count(b => separates(varieties, marker, a, b)))
}

// Returns the survivors, and the near misses that are left.
pub fn survivors_and_rest(found: Candidates) -> (List<Size>, List<Size>) {
  require every at in found.near_misses { at < found.conflicts.size }

  claim result.0 == survivors_of(found)
  claim result.1
    == if found.matches.is_empty() {
      found.near_misses.filter(at => not result.0.has(at))
    } else {
      found.near_misses
    }

  if not found.matches.is_empty() { return (found.matches, found.near_misses) }
  fewest = found.near_misses.map(at => found.conflicts[at]).min()
  (
    found.near_misses.filter(at => found.conflicts[at] == fewest),
    found.near_misses.filter(at => found.conflicts[at] != fewest),
  )
}

// Each pair of survivors is met from both of its ends, hence the half.
pub spec fn pairs_at(known: Reference, found: Candidates, marker: Int) -> Int {
  told_apart(known.varieties, marker, survivors_of(found), survivors_of(found)) / 2
}

// These are the untested markers that can be run, with their true costs and pairs, best first.
pub spec fn is_ranking(
  ranked: [Suggestion],
  known: Reference,
  entered: Sample,
  lab: Lab,
  found: Candidates,
) -> Bool {
  entered.results.size == known.markers.size
    and lab.can_run.size == known.markers.size
    and (every marker in 0..known.markers.size {
      ranked.any(each => each.marker == marker)
        == (entered.results[marker] is none and lab.can_run[marker])
    })
    and (every each in ranked {
      each.marker < known.markers.size
        and each.cost == known.markers[each.marker].cost
        and each.pairs == pairs_at(known, found, each.marker)
    })
    and every later in 0..ranked.size {
      every earlier in 0..later { not buys_more(ranked[later], ranked[earlier]) }
    }
}

pub fn rank(known: Reference, entered: Sample, lab: Lab, found: Candidates) -> List<Suggestion> {
  require entered.results.size == known.markers.size and lab.can_run.size == known.markers.size

  claim is_ranking(result, known, entered, lab, found)

  (survivors, rest) = survivors_and_rest(found)
  var scored = List<Suggestion>()
  for marker in 0..known.markers.size {
    invariant every each in scored { each.marker < marker and lab.can_test(entered, each.marker) }

    if lab.can_test(entered, marker) { scored.push(score(known, marker, survivors, rest)) }
  }

  best_first(scored)
}

fn best_first(scored: [Suggestion]) -> List<Suggestion> {
  claim every each in scored { result.has(each) }
  claim every each in result { scored.has(each) }
  claim result.sorted(buys_more)

  // Sorts are stable, so the last one decides, and the earlier ones break its ties.
  var ranked = copy scored
  ranked.sort_with((a, b) => is_better_value(a.checks, a.cost, b.checks, b.cost))
  ranked.sort_by(each => -each.pairs)
  prove every a in ranked {
    every b in ranked {
      every c in ranked { not buys_more(a, c) or buys_more(a, b) or buys_more(b, c) }
    }
  } by {
    value_is_ordered(a, b, c)
  }

  ranked.sort_with((a, b) => is_better_value(a.pairs, a.cost, b.pairs, b.cost))
  ranked
}

spec fn buys_more(a: Suggestion, b: Suggestion) -> Bool {
  a.pairs * b.cost.units > b.pairs * a.cost.units or (a.pairs > 0 and b.pairs == 0)
}

proof fn value_is_ordered(a: Suggestion, b: Suggestion, c: Suggestion) {
  claim not buys_more(a, c) or buys_more(a, b) or buys_more(b, c)
}

// Compares gain / cost exactly. A free test is the best there is, unless it gains nothing.
pub fn is_better_value(gain: Size, cost: Cost, other_gain: Size, other_cost: Cost) -> Bool {
  if other_gain == 0 { return gain > 0 }
  i128(gain) * i128(other_cost.units) > i128(other_gain) * i128(cost.units)
}

fn score(known: Reference, marker: Size, survivors: [Size], rest: [Size]) -> Suggestion {
  claim result.marker == marker and result.cost == known.markers[marker].cost
  claim result.pairs == told_apart(known.varieties, marker, survivors, survivors) / 2
  claim result.checks == told_apart(known.varieties, marker, survivors, rest)

  among_survivors = tally(known, marker, survivors)
  among_rest = tally(known, marker, rest)
  proof pairs_by_value(known.varieties, marker, survivors, survivors, among_survivors)
  proof pairs_by_value(known.varieties, marker, survivors, rest, among_rest)
  Suggestion {
    marker,
    cost: known.markers[marker].cost else panic("a test that can be run has a cost"),
    pairs: unequal_pairs(among_survivors, among_survivors) / 2,
    checks: unequal_pairs(among_survivors, among_rest),
  }
}

spec fn value_at(varieties: [Variety], variety: Int, marker: Int) -> Value? {
  if varieties.get(variety) is some(found) and found.profile.get(marker) is some(value) {
    value
  } else {
    none
  }
}

// Returns how many of these varieties have each of the marker's values. Blanks aren't counted.
fn tally(known: Reference, marker: Size, varieties: [Size]) -> List<Size> {
  claim result.size == known.markers[marker].values.size
  claim is_tally(result, known.varieties, marker, varieties)

  var counts: List<Size> = List.filled(known.markers[marker].values.size, 0)
  for at in varieties {
    if known.varieties[at].profile[marker] is some(value) { counts[value] += 1 }
  }

  counts
}

// Returns how many of these varieties each result would leave: one count for each of the marker's
// values, and last one for a value that no variety has.
pub fn left_by_each_value(known: Reference, marker: Size, group: [Size]) -> List<Size> {
  claim result.size == known.markers[marker].values.size + 1
  claim every value: Size {
    if value < result.size {
      result[value] == group.count(at => not differ(value_at(known.varieties, at, marker), value))
    }
  }

  counts = tally(known, marker, group)
  blanks = group.size - counts.sum()
  (counts + [0]).map(count => count + blanks)
}

// Counts the ways to take one variety from each tally so that their values differ.
fn unequal_pairs(first: [Size], second: [Size]) -> Size {
  require first.size == second.size

  claim result
    == range_list(0, first.size).sum(value => first[value] * (second.sum() - second[value]))

  total = second.sum()
  var pairs = 0
  for value, count in first { pairs += count * (total - second[value]) }
  pairs
}
