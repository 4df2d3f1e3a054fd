import ./name { Name }
import ./worlds { lab_without, orchard, sample_of, table_of }

fn label_for(known: Reference, name: Str) -> Label {
  at = known.varieties.find_where(variety => variety.name.seen == name)
    else return :unlisted(Name(name))
  :listed(at)
}

fn standing_for(known: Reference, name: Str, results: Str, tolerance: Size = 1) -> LabelStanding {
  weigh(known.varieties, sample_of(known, results), label_for(known, name)).standing(tolerance)
}

test "a label's standing follows its variety's fit" {
  expect standing_for(orchard(), "Ash", "M1=A M2=174 M3=+") == :confirmed
  expect standing_for(orchard(), "Ash", "M3=+") == :possible
  expect standing_for(orchard(), "Oak", "M1=A/G M2=174 M3=+") == :doubtful
  expect standing_for(orchard(), "Ash", "M1=A/G M2=174 M3=-") == :contradicted
  expect standing_for(orchard(), "Ash", "M1=A/G M2=174 M3=-", tolerance: 2) == :doubtful
  expect standing_for(orchard(), "Pine", "M2=186") == :not_in_table
}

test "a label isn't confirmed by being the only match through a blank" {
  expect standing_for(orchard(), "Fir", "M1=T") == :possible
}

test "a look-alike keeps a label from being confirmed, until another lab separates them" {
  expect standing_for(orchard(), "Elm", "M1=G M2=180 M3=- M4=T") == :possible
  expect standing_for(orchard(), "Elm", "M2=180 M5=A") == :confirmed
}

test "a table's only variety has to agree with a result" {
  known = table_of("v,M1,M2\nAsh,A,")
  expect standing_for(known, "Ash", each("", "M2=A")) == :possible
  expect standing_for(known, "Ash", "M1=A") == :confirmed
}

fn next_for(known: Reference, name: Str, results: Str, unavailable: [Size] = []) -> List<Text> {
  (entered, lab) = (sample_of(known, results), lab_without(known, unavailable))
  checked = check(known, entered, lab, 2, label_for(known, name))
  checked.test_next.map(at => known.markers[at].name.seen)
}

test "a possible label gets the test that separates it from the most varieties for its cost" {
  expect next_for(orchard(), "Ash", "") == ["M1"]
  expect next_for(orchard(), "Fir", "") == ["M3"]
  expect next_for(orchard(), "Ash", "M3=+") == ["M2"]
}

test "a variety that's ruled out still counts, until a result separates it from the label's" {
  known = table_of("v,M1,M2,M3,M4\nAsh,,,,C\nOak,G,G,G,T")
  expect next_for(known, "Ash", "M1=A M2=A M3=A") == ["M4"]
}

test "no test is named if none that's left would separate any" {
  expect next_for(orchard(), "Ash", "M3=+", unavailable: [1]) == []
  expect next_for(orchard(), "Elm", "M2=180") == []
}

test "a free test comes first, then more varieties between equals, then the table's order" {
  (costs, best) = each(
    ("0,0,1,1", "M2"),
    ("0,1,0,0", "M3"),
    ("0,1,2,2", "M3"),
    ("0,1,2,1.9999", "M4"),
    ("0,0.9999,2,2", "M2"),
    ("0,0,0,0", "M3"),
  )
  known = table_of("v,M1,M2,M3,M4\ncost,{costs}\nAsh,A,A,A,A\nOak,A,G,G,G\nElm,A,A,G,G")
  expect next_for(known, "Ash", "") == [Text(best)]
}

test "a doubtful label gets its conflicts to repeat, and a settled one gets nothing" {
  expect next_for(orchard(), "Ash", "M3=- M2=174 M1=A/G", unavailable: [0]) == ["M1", "M3"]
  expect next_for(orchard(), each("Ash", "Elm", "Pine"), "M1=A M2=174 M3=+") == []
}
