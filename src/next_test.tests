import ./candidates { narrow }
import ./worlds { World, grove, sample_of, table_of }

fn ranking(known: Reference, entered: Sample, tolerance: Size) -> List<Suggestion> {
  rank(known, entered, Lab(known.markers), narrow(known.varieties, entered.results, tolerance))
}

// Returns each suggested marker, with the pairs that it tells apart.
fn order(known: Reference, results: Str = "", tolerance: Size = 1) -> Text {
  ranked = ranking(known, sample_of(known, results), tolerance)
  ranked.map(each => "{known.markers[each.marker].name.seen}:{each.pairs}").join(" ")
}

test "a cheap test that divides well beats a dear one that divides perfectly" {
  expect order(grove()) == "M1:6 M2:4 M3:9"
}

test "only the survivors count, and a tested marker isn't suggested" {
  expect order(grove(), "M1=B") == "M3:1 M2:0"
}

test "a free test comes first, unless it's useless, and an unavailable one is left out" {
  known = table_of("v,Useless,Paid,Free,Gone\ncost,0,1,0,unavailable\nAsh,A,A,A,A\nElm,A,B,B,B")
  expect order(known) == "Free:1 Paid:1 Useless:0"
}

test "between equal scores, more pairs wins" {
  known = table_of("v,M1,M2\ncost,2,3\nAsh,A,A\nElm,A,B\nOak,B,C")
  expect order(known) == "M2:3 M1:2"
}

test "between equal pairs, the cheaper check on the near misses wins" {
  known = table_of("v,M1,M2,M3\ncost,1,3,1\nAsh,A,A,A\nElm,B,B,A\nOak,B,B,B")
  expect order(known, "M1=A") == "M3:0 M2:0"
}

test "costs at both ends of the range are compared exactly" {
  costs = "cost,922337203685477.5807,922337203685477.5806,0.0001"
  expect order(table_of("v,M1,M2,M3\n{costs}\nAsh,A,A,A\nElm,B,B,B\nOak,C,C,C")) == "M3:3 M2:3 M1:3"
}

test "with one match left, the best test sets it apart from the near misses" {
  expect order(table_of("v,M1,M2,M3\nAsh,A,A,A\nElm,B,A,B"), "M1=A") == "M3:0 M2:0"
}

test "with no match left, the near misses are the survivors" {
  expect order(table_of("v,M1,M2,M3\nAsh,A,A,A\nElm,B,A,B"), "M1=new") == "M3:1 M2:0"
}

test "with no match left, only the nearest misses are the survivors" {
  known = table_of("v,M1,M2,M3,M4\nAsh,A,A,A,A\nElm,A,A,A,B\nOak,B,B,A,A\nYew,B,B,B,A")
  expect order(known, "M1=new M2=A", tolerance: 2) == "M4:1 M3:0"
}

fn pairs_told_apart(world: World, marker: Size, firsts: [Size], seconds: [Size]) -> Int {
  rows = world.rows()
  firsts.sum(a => seconds.count(b => {
    rows[a][marker] is some(first) and rows[b][marker] is some(second) and first != second
  }))
}

test "the scores are those found by looking at every pair" (world: World) {
  tolerance = each(1..=4)
  var fewest = 0
  while fewest < tolerance and world.with_conflicts(fewest, fewest).is_empty() { fewest += 1 }
  survivors = world.with_conflicts(fewest, fewest)
  rest = world.with_conflicts(fewest + 1, tolerance)
  for each in ranking(world.reference(), world.sample(), tolerance) {
    expect each.cost == world.reference().markers[each.marker].cost
    expect 2 * each.pairs == pairs_told_apart(world, each.marker, survivors, survivors)
    expect each.checks == pairs_told_apart(world, each.marker, survivors, rest)
  }
}
