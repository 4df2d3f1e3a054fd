import ./candidates { narrow }
import ./reference { Reference }
import ./worlds { grove, lab_without, sample_of, table_of }

fn verdict_for(known: Reference, results: Str, unavailable: [Size] = []) -> Verdict {
  (entered, lab) = (sample_of(known, results), lab_without(known, unavailable))
  decide(known.varieties, entered, lab, narrow(known.varieties, entered.results, 1).matches)
}

test "the verdict follows the results" {
  expect verdict_for(grove(), "M1=A") == :undecided
  expect verdict_for(grove(), "M1=A M2=C") == :only(0)
  expect verdict_for(grove(), "M1=A M2=D") == :tied
  expect verdict_for(grove(), "M1=A M3=Z") == :no_match
}

test "losing the one marker that separates two varieties ties them" {
  expect verdict_for(grove(), "M1=B") == :undecided
  expect verdict_for(grove(), "M1=B", unavailable: [2]) == :tied
}

test "a result still counts once its test is unavailable" {
  expect verdict_for(grove(), "M1=B M3=Z", unavailable: [2]) == :only(2)
}

test "a variety doesn't beat its look-alike by having a blank" {
  expect verdict_for(table_of("v,M1,M2\nAsh,A,\nElm,A,B"), "M2=new") == :through_blank(0, [1])
}

test "a blank between two varieties doesn't make them look-alikes" {
  known = table_of("v,M1\nAsh,A\nUnknown,\nElm,B")
  (entered, lab) = (sample_of(known, ""), Lab(known.markers))
  expect look_alikes(known.varieties, entered, lab, 0) == [1]
  expect look_alikes(known.varieties, entered, lab, 1) == [0, 2]
  expect verdict_for(known, "") == :undecided and verdict_for(known, "M1=A") == :tied
}
