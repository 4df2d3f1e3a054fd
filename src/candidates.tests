import random
import ./worlds { World, grove, sample_of }

// Returns the matches, the near misses and those ruled out.
fn tiers(results: Str, tolerance: Size = 1) -> List<Text> {
  known = grove()
  found = narrow(known.varieties, sample_of(known, results).results, tolerance)
  [found.matches, found.near_misses, found.ruled_out].map(
    tier => tier.map(at => known.varieties[at].name.seen).join(" ")
  )
}

test "candidates narrow, with near misses kept below" {
  expect tiers("") == ["Ash Birch Cedar Beech Elm", "", ""]
  expect tiers("M1=A") == ["Ash Birch Beech", "Cedar Elm", ""]
  expect tiers("M1=A M3=X") == ["Ash", "Birch Beech", "Cedar Elm"]
}

test "a blank fits every result, even one that no variety has" {
  expect tiers("M2=C")[0] == "Ash Cedar Elm"
  expect tiers("M2=D")[0] == "Birch Beech Elm"
  expect tiers("M2=new")[0] == "Elm"
}

test "the tolerance says how near a miss has to be" {
  expect tiers("M1=A M3=X", tolerance: 0) == ["Ash", "", "Birch Beech Cedar Elm"]
  expect tiers("M1=A M3=X", tolerance: 2) == ["Ash", "Birch Beech Cedar Elm", ""]
}

test "in any order of entry, the candidates are the model's" (world: World, seed: u32) {
  tolerance = each(0..3)
  known = world.reference()
  var order: List<Size> = [0, 1, 2, 3], rng = random.new(seed), entered = Sample(known.markers)
  rng.shuffle(edit order)
  for marker in order { entered.record(marker, world.columns[marker].found) }

  found = narrow(known.varieties, entered.results, tolerance)
  expect found.matches == world.with_conflicts(0, 0)
  expect found.near_misses == world.with_conflicts(1, tolerance)
  expect found.ruled_out == world.with_conflicts(tolerance + 1, 4)
}
