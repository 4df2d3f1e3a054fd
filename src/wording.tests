import ./reference { Reference }
import ./worlds { grove, sample_of, table_of }

fn summary_for(known: Reference, results: Str, unavailable: [Size] = []) -> List<Text> {
  var state = App(known)
  for marker, value in sample_of(known, results).results { state.record(marker, value) }
  for marker in unavailable { state.toggle_available(marker) }
  summary(state)
}

test "the summary of a tie names all of it, and the markers that couldn't be run" {
  expect summary_for(grove(), "M1=B", unavailable: [1, 2]) == [
    "No available marker can separate these: Cedar, Elm.",
    "Result: M1 = B",
    "Unavailable: M2",
    "Unavailable: M3",
    "Match: Cedar",
    "Match: Elm",
    "Near miss: Ash. It conflicts at M1 (has A, sample has B).",
    "Near miss: Birch. It conflicts at M1 (has A, sample has B).",
    "Near miss: Beech. It conflicts at M1 (has A, sample has B).",
  ]
}

test "the summary lists a tie that's too large for its first line" {
  known = table_of("v,M1\nV1,A\nV2,A\nV3,A\nV4,A\nV5,A\nV6,")
  expect summary_for(known, "M1=A") == [
    "No available marker can separate these: V1, V2, V3, V4 and 2 more.",
    "Result: M1 = A",
    "Match: V1",
    "Match: V2",
    "Match: V3",
    "Match: V4",
    "Match: V5",
    "Match: V6",
  ]
}

test "the summary names each look-alike of a lone match, even one that's ruled out" {
  known = table_of("v,M1,M2\nOld,,\nV1,A,A\nV2,A,A\nV3,A,A\nV4,A,A\nV5,A,A")
  lines = summary_for(known, "M1=new M2=new")
  name = "V{each(1..=5)}"
  expect lines.any(line => line.contains(name))
}

test "the summary of a tie names a look-alike that's ruled out" {
  known = table_of("variety,M1,M2,M3\nAsh,,,C\nOak,,,C\nElm,G,G,C\nYew,A,A,T")
  expect summary_for(known, "M1=A M2=A M3=C") == [
    "No available marker can separate these: Ash, Oak.",
    "Result: M1 = A",
    "Result: M2 = A",
    "Result: M3 = C",
    "Match: Ash",
    "Match: Oak",
    "Look-alike: Elm",
    "Near miss: Yew. It conflicts at M3 (has T, sample has C).",
  ]
}

test "the summary has each result, even from another lab, and leaves out what's ruled out" {
  known = table_of("v,M1,M2,M3\ncost,1,unavailable,unavailable\nAsh,A,,A\nElm,B,B,B")
  expect summary_for(known, "M1=new M2=new") == [
    "No variety matches. A result may be mistaken, or the table incomplete.",
    "Result: M1 = another value",
    "Result: M2 = another value",
    "Unavailable: M3",
    "Near miss: Ash. It conflicts at M1 (has A, sample has another value). "
      + "It's blank at 1 tested marker.",
  ]
}
