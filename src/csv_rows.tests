import random { Rng }
import ./reference_csv
import ./sample_csv
import ./drawn_csv { disguise_some, in_any_case, pick, write_csv }
import ./worlds { orchard, report_rows, three_trees }

test "a name that only starts as the header does is a sample's" {
  expect report_rows("sample,label,M1,M2\nSample 1,Ash,A,A\nsamples,Oak,A,G", three_trees)
    == ["Sample 1,2,Ash,confirmed,,Ash,,Oak; Elm", "samples,2,Oak,confirmed,,Oak,,Ash"]
}

test "a sheet may be divided by bars, though its table isn't" {
  expect report_rows("sample|label|M1|M2\nS1|Oak|A|G", three_trees)
    == ["S1,2,Oak,confirmed,,Oak,,Ash"]
}

// The rest draws two files that were exported one at a time, and joins them.

// Any of the orchard's markers in any order, and rows whose names have this prefix.
fn draw_file(edit rng: Rng, first_cell: Str, prefix: Str, separator: Str) -> Text {
  var markers = orchard().markers.map(marker => marker.name.seen)
  rng.shuffle(edit markers)
  markers.truncate(1 + rng.below(markers.size))
  var rows: List<List<Text>> = [[in_any_case(edit rng, first_cell)] + markers]
  for at in 0..1 + rng.below(3) { rows.push(["{prefix}{at}"] + markers.map(_ => Text("A"))) }
  written = disguise_some(edit rng, rows)
  text = pick(edit rng, ["", "\u{feff}"]) + write_csv(edit rng, written, separator)
  if text.ends_with("\n") { text } else { text + "\n" }
}

// What's said of this text as a table, and as a sheet.
fn answers(text: Str) -> List<Text> {
  as_table = {
    _ = reference_csv.parse(text)
    Text("accepted")
  } catch e {
    e.message
  }

  as_sheet = {
    _ = sample_csv.parse(text, orchard())
    Text("accepted")
  } catch e {
    e.message
  }

  [as_table, as_sheet]
}

test "two files that are each accepted are refused together, at the second header" (seed: u32) {
  var rng = random.new(seed)
  first_cell = pick(edit rng, ["sample", "Variety", "lot-no", "Sample ID", ""])
  separator = pick(edit rng, [",", ";", "\t"])
  first = draw_file(edit rng, first_cell, "{first_cell}s", separator)
  second = draw_file(edit rng, first_cell, "{first_cell} ", separator)
  for answer in answers(first) + answers(second) { expect answer == "accepted" }
  for answer in answers(first + second) {
    expect answer.starts_with("line {first.count("\n") + 1}: ")
    expect answer.ends_with("the header is repeated")
  }
}
