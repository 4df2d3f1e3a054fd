import ./candidates { narrow }
import ./worlds { World, grove, sample_of, table_of }

fn ranking(known: Reference, entered: Sample) -> List<Suggestion> {
  rank(known, entered, narrow(known.varieties, entered.results, 1))
}

// Returns each suggested marker, with the pairs that it tells apart.
fn order(known: Reference, results: Str = "") -> Text {
  ranked = ranking(known, sample_of(known, results))
  ranked.map(each => "{known.markers[each.marker].name}:{each.pairs}").join(" ")
}

test "a cheap test that divides well beats a dear one that divides perfectly" {
  expect order(grove()) == "M1:6 M2:4 M3:9"
}

test "only the survivors count, and a tested marker isn't suggested" {
  expect order(grove(), "M1=B") == "M3:1 M2:0"
}

test "a free test comes first, unless it's useless, and an unavailable one is left out" {
  known = table_of("v,Useless,Paid,Free,Gone\ncost,0,1,0,unavailable\nAsh,A,A,A,A\nElm,A,B,B,B")
  expect order(known) == "Free:1 Paid:1 Useless:0"
}

test "costs at both ends of the range are compared exactly" {
  costs = "cost,922337203685477.5807,922337203685477.5806,0.0001"
  expect order(table_of("v,M1,M2,M3\n{costs}\nAsh,A,A,A\nElm,B,B,B\nOak,C,C,C")) == "M3:3 M2:3 M1:3"
}

test "with one match left, the best test sets it apart from the near misses" {
  expect order(table_of("v,M1,M2,M3\nAsh,A,A,A\nElm,B,A,B"), "M1=A") == "M3:0 M2:0"
}

test "with no match left, the near misses are the survivors" {
  expect order(table_of("v,M1,M2,M3\nAsh,A,A,A\nElm,B,A,B"), "M1=new") == "M3:1 M2:0"
}

fn pairs_told_apart(world: World, marker: Size, firsts: [Size], seconds: [Size]) -> Int {
  rows = world.rows()
  firsts.sum(a => seconds.count(b => {
    rows[a][marker] is some(first) and rows[b][marker] is some(second) and first != second
  }))
}

test "the scores are those found by looking at every pair" (world: World) {
  matches = world.with_conflicts(0, 0)
  near = world.with_conflicts(1, 1)
  (survivors, rest) = if matches.is_empty() { (near, matches) } else { (matches, near) }
  for each in ranking(world.reference(), world.sample()) {
    expect each.cost == world.reference().markers[each.marker].cost
    expect 2 * each.pairs == pairs_told_apart(world, each.marker, survivors, survivors)
    expect each.checks == pairs_told_apart(world, each.marker, survivors, rest)
  }
}
