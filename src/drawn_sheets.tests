// Draws a sheet of samples for a drawn table, and writes it as CSV in one of the ways that a lab
// might.
import random { Rng }
import ./drawn_csv { disguise_some, in_any_case, pick, write_csv }
import ./drawn_tables { DrawnTable, Written, draw_result }

// `label` is spelled as the table has it, if it does. `results` has an item for each of its
// markers, and `cells` is its row as the file has it.
pub data DrawnSample { name: Text, label: Text?, results: List<Text?>, cells: List<Text> = [] }

// `text` is the file, and `samples` is what it means.
pub data DrawnSheet { text: Text, samples: List<DrawnSample> }

const names: List<Text> = ["S1", "Lot 6, bag 2", "cost", "Ash", "ré-run"]

pub fn draw_sheet(edit rng: Rng, table: DrawnTable) -> DrawnSheet {
  var tested = List.filled_by(table.markers.size, at => at)
  rng.shuffle(edit tested)
  if rng.below(2) == 0 { tested.truncate(rng.below(tested.size)) }
  has_labels = rng.below(5) > 0

  var header: List<Text> = [pick(edit rng, ["sample", "Probe"])]
  if has_labels { header.push(in_any_case(edit rng, "Label")) }
  for at in tested { header.push(in_any_case(edit rng, table.markers[at].name)) }

  var rows: List<List<Text>> = [header], samples = List<DrawnSample>()
  for name in names.first_items(1 + rng.below(names.size)) {
    truth = rng.below(table.varieties.size)
    var row: List<Text> = [name]
    var sample = DrawnSample { name, label: none, results: table.markers.map(_ => none) }
    if has_labels {
      label = draw_label(edit rng, table, truth)
      row.push(label.spelling)
      sample.label = label.value
    }

    // Most results are the true variety's, so that labels often hold.
    for at in tested {
      marker = table.markers[at]
      cell = if rng.below(4) > 0 { marker.cells[truth] } else { draw_result(edit rng, marker) }
      row.push(cell.spelling)
      sample.results[at] = cell.value
    }

    rows.push(row)
    samples.push(sample)
  }

  // One column shows no separator, so a comma in a name would be one cell too many, unless quoted.
  separator = if header.size == 1 { "," } else { pick(edit rng, [",", ";", "\t"]) }
  written = disguise_some(edit rng, rows)
  for at in 0..samples.size { samples[at].cells = written[at + 1] }
  DrawnSheet { text: write_csv(edit rng, written, separator), samples }
}

fn draw_label(edit rng: Rng, table: DrawnTable, truth: Size) -> Written {
  name = match rng.below(8) {
    0 => return Written { spelling: "", value: none }
    1 => return Written { spelling: "pINE-2 é", value: "pINE-2 é" }
    2 | 3 => pick(edit rng, table.varieties).name
    else => table.varieties[truth].name
  }

  Written { spelling: in_any_case(edit rng, name), value: name }
}
