import ./candidates { narrow }
import ./worlds { grove, lab_without, sample_of }

fn rivals_of(opened: Size, results: Str, unavailable: [Size] = []) -> Text {
  known = grove()
  (entered, lab) = (sample_of(known, results), lab_without(known, unavailable))
  conflicts = narrow(known.varieties, entered.results, 1).conflicts
  found = closest(known.varieties, entered, lab, conflicts, opened)
  found.map(rival => "{known.varieties[rival.variety].name.seen}:{rival.separators}").join(" ")
}

test "before any result, the closest rivals are the most similar varieties" {
  expect rivals_of(2, "") == "Elm:1 Ash:2 Birch:3 Beech:3"
}

test "a rival that fits the results is closer than one that doesn't" {
  expect rivals_of(0, "M2=C") == "Cedar:2 Elm:2 Birch:2 Beech:2"
}

test "a look-alike comes first, even if it's ruled out" {
  expect rivals_of(2, "M1=A", unavailable: [2]) == "Elm:0 Ash:1 Birch:2 Beech:2"
}
