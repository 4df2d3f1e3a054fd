// Draws a sheet of samples for a drawn table, and writes it as CSV in one of the ways that a lab
// might.
import random { Rng }
import ./sheets { Sheet, Written, disguise_some, draw_result, in_any_case, pick, write_csv }

// `label` is spelled as the table has it, if it does. `results` has an item for each of its
// markers, and `cells` is its row as the file has it.
pub data Well { name: Text, label: Text?, results: List<Text?>, cells: List<Text> = [] }

// `text` is the file, and `wells` is what it means.
pub data Plate { text: Text, wells: List<Well> }

const names: List<Text> = ["S1", "Lot 6, bag 2", "cost", "Ash", "ré-run"]

pub fn draw_plate(edit rng: Rng, table: Sheet) -> Plate {
  var markers = List.filled_by(table.assays.size, at => at)
  rng.shuffle(edit markers)
  if rng.below(2) == 0 { markers.truncate(rng.below(markers.size)) }
  has_labels = rng.below(5) > 0

  var header: List<Text> = [pick(edit rng, ["sample", "Probe"])]
  if has_labels { header.push(in_any_case(edit rng, "Label")) }
  for at in markers { header.push(in_any_case(edit rng, table.assays[at].name)) }

  var rows: List<List<Text>> = [header], wells = List<Well>()
  for name in names.first_items(1 + rng.below(names.size)) {
    truth = rng.below(table.lines.size)
    var row: List<Text> = [name]
    var well = Well { name, label: none, results: table.assays.map(_ => none) }
    if has_labels {
      label = draw_label(edit rng, table, truth)
      row.push(label.spelling)
      well.label = label.value
    }

    // Most results are the true variety's, so that labels often hold.
    for at in markers {
      assay = table.assays[at]
      cell = if rng.below(4) > 0 { assay.cells[truth] } else { draw_result(edit rng, assay) }
      row.push(cell.spelling)
      well.results[at] = cell.value
    }

    rows.push(row)
    wells.push(well)
  }

  // One column shows no separator, so a comma in a name would be one cell too many, unless quoted.
  separator = if header.size == 1 { "," } else { pick(edit rng, [",", ";", "\t"]) }
  written = disguise_some(edit rng, rows)
  for at in 0..wells.size { wells[at].cells = written[at + 1] }
  Plate { text: write_csv(edit rng, written, separator), wells }
}

fn draw_label(edit rng: Rng, table: Sheet, truth: Size) -> Written {
  name = match rng.below(8) {
    0 => return Written { spelling: "", value: none }
    1 => return Written { spelling: "pINE-2 é", value: "pINE-2 é" }
    2 | 3 => pick(edit rng, table.lines).name
    else => table.lines[truth].name
  }

  Written { spelling: in_any_case(edit rng, name), value: name }
}
