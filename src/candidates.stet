// Sorts the varieties by how many of the sample's results they conflict with.
import ./profile { differ, differ_at, differences, distance }
import ./reference { Value, Variety }
import ./sample { Sample }

// A variety is known by its position in the table. Equals stay in the table's order.
pub data Candidates {
  conflicts: List<Size>,  // for each variety
  matches: List<Size>,
  near_misses: List<Size>,
  ruled_out: List<Size>,
}

// How well a variety fits the results.
pub type Fit = matching | near_miss | ruled_out

pub fn Candidates.fit(self, variety: Size) -> Fit {
  claim (result is :matching) == @matches.has(variety)
  claim (result is :near_miss) == (@near_misses.has(variety) and not @matches.has(variety))

  if @matches.has(variety) { return :matching }
  if @near_misses.has(variety) { :near_miss } else { :ruled_out }
}

// Returns the variety in this row of the whole list, which runs from the best fit to the worst.
pub fn Candidates.at_row(self, row: Size) -> (Size, Fit) {
  claim result.0 == (@matches + @near_misses + @ruled_out)[row]
  claim (result.1 is :matching) == (row < @matches.size)
  claim (result.1 is :ruled_out) == (row >= @matches.size + @near_misses.size)

  if row < @matches.size { return (@matches[row], :matching) }
  below = row - @matches.size
  if below < @near_misses.size { return (@near_misses[below], :near_miss) }
  (@ruled_out[below - @near_misses.size], :ruled_out)
}

// The fewest conflicts come first, and equals are in the table's order. So none is listed twice.
spec fn is_in_order(tier: [Size], conflicts: [Size]) -> Bool {
  tier.all(at => at < conflicts.size) and every later in 0..tier.size {
    every earlier in 0..later {
      (conflicts[tier[earlier]], tier[earlier]) < (conflicts[tier[later]], tier[later])
    }
  }
}

// Each variety is listed once, in the tier that its conflicts put it in.
pub spec fn Candidates.are_right_for(
  self,
  varieties: [Variety],
  results: [Value?],
  tolerance: Int,
) -> Bool {
  @conflicts.size == varieties.size
    and @matches.size + @near_misses.size + @ruled_out.size == varieties.size
    and is_in_order(@matches, @conflicts)
    and is_in_order(@near_misses, @conflicts)
    and is_in_order(@ruled_out, @conflicts)
    and every at, variety in varieties {
      @conflicts[at] == distance(variety.profile, results)
        and @matches.has(at) == (@conflicts[at] == 0)
        and @near_misses.has(at) == (1 <= @conflicts[at] <= tolerance)
        and @ruled_out.has(at) == (@conflicts[at] > tolerance)
    }
}

// `tolerance` is how many of the results may be mistaken.
pub fn narrow(varieties: [Variety], results: [Value?], tolerance: Size) -> Candidates {
  require every variety in varieties { variety.profile.size == results.size }

  claim result.are_right_for(varieties, results, tolerance)

  conflicts: List<Size> = varieties.map(variety => differences(variety.profile, results).size)
  everyone: List<Size> = List.filled_by(varieties.size, at => at)
  closest_first = everyone.sorted_by(at => conflicts[at])

  // The sort is stable, so each tier inherits this order, and between them they have everyone.
  prove is_in_order(closest_first, conflicts)
  prove every at in 0..varieties.size { closest_first.has(at) }
  proof tiers_add_up(closest_first, conflicts, tolerance)
  Candidates {
    matches: closest_first.filter(at => conflicts[at] == 0),
    near_misses: closest_first.filter(at => 1 <= conflicts[at] <= tolerance),
    ruled_out: closest_first.filter(at => conflicts[at] > tolerance),
    conflicts,
  }
}

pub spec fn match_count_of(varieties: [Variety], results: [Value?]) -> Int {
  varieties.count(variety => distance(variety.profile, results) == 0)
}

// This is much quicker than `narrow`, since it leaves each variety at its first conflict.
pub fn count_matches(varieties: [Variety], entered: Sample) -> Size {
  require every variety in varieties { variety.profile.size == entered.results.size }

  claim result == match_count_of(varieties, entered.results)

  tested = entered.tested()
  prove every variety in varieties {
    (distance(variety.profile, entered.results) == 0)
      == not tested.any(at => differ(variety.profile[at], entered.results[at]))
  }

  varieties.count(variety => not tested.any(at => differ(variety.profile[at], entered.results[at])))
}

// A list of just the matches, in the table's order, is as long as their count.
pub proof fn matches_are_counted(varieties: [Variety], results: [Value?], listed: [Size]) {
  require every at in listed { at < varieties.size }
  require every later in 0..listed.size {
    every earlier in 0..later { listed[earlier] < listed[later] }
  }

  require every at, variety in varieties {
    listed.has(at) == (distance(variety.profile, results) == 0)
  }

  claim listed.size == match_count_of(varieties, results)

  if varieties.size == 0 { return }
  last = varieties.size - 1
  if listed.last() == last {
    matches_are_counted(varieties[..last], results, listed[..listed.size - 1])
  } else {
    matches_are_counted(varieties[..last], results, listed)
  }
}

proof fn tiers_add_up(listed: [Size], conflicts: [Size], tolerance: Size) {
  require every at in listed { at < conflicts.size }

  claim listed.filter(at => conflicts[at] == 0).size
      + listed.filter(at => 1 <= conflicts[at] <= tolerance).size
      + listed.filter(at => conflicts[at] > tolerance).size
    == listed.size
}
