import ./reference { Reference }
import ./worlds { orchard, sample_of, table_of }

fn label_for(known: Reference, name: Str) -> Label {
  at = known.varieties.find_where(variety => variety.name == name) else return :unlisted(name)
  :listed(at)
}

fn standing_for(known: Reference, name: Str, results: Str, tolerance: Size = 1) -> LabelStanding {
  weigh(known.varieties, sample_of(known, results), label_for(known, name)).standing(tolerance)
}

test "a label's standing follows its variety's fit" {
  expect standing_for(orchard(), "Ash", "M1=A M2=174 M3=+") == :confirmed
  expect standing_for(orchard(), "Ash", "M3=+") == :possible
  expect standing_for(orchard(), "Oak", "M1=A/G M2=174 M3=+") == :doubtful
  expect standing_for(orchard(), "Ash", "M1=A/G M2=174 M3=-") == :contradicted
  expect standing_for(orchard(), "Ash", "M1=A/G M2=174 M3=-", tolerance: 2) == :doubtful
  expect standing_for(orchard(), "Pine", "M2=186") == :not_in_table
}

test "a label isn't confirmed by being the only match through a blank" {
  expect standing_for(orchard(), "Fir", "M1=T") == :possible
}

test "a look-alike keeps a label from being confirmed, until another lab separates them" {
  expect standing_for(orchard(), "Elm", "M1=G M2=180 M3=- M4=T") == :possible
  expect standing_for(orchard(), "Elm", "M2=180 M5=A") == :confirmed
}

test "a table's only variety has to agree with a result" {
  known = table_of("v,M1,M2\nAsh,A,")
  expect standing_for(known, "Ash", each("", "M2=A")) == :possible
  expect standing_for(known, "Ash", "M1=A") == :confirmed
}
