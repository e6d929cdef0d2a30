// The results as CSV, for other programs.
import csv
import ./balance
import ./history { Entry }
import ./results { Results }

// A row for each cell, which is named by its south-west corner.
pub fn density_csv(results: Results) -> Text {
  Results { sea, density, measure, .. } = results
  var out = csv.Writer.for_programs(',', line_ending: :lf)
  var names: List<Text> = ["east_m", "north_m", "ground", "particles"]
  if measure is :weights(_) { names.push("weight") }
  out.write_row(names)
  for row in density.rows {
    for patch in row {
      east = patch.cell.column * sea.cell_m
      north = (sea.rows() - 1 - patch.cell.row) * sea.cell_m
      ground = if patch.is_land { "land" } else { "water" }
      var fields: List<Text> = ["{east}", "{north}", ground, "{patch.particles}"]
      if measure is :weights(_) { fields.push("{patch.weight}") }
      out.write_row(fields)
    }
  }

  out.take_text()
}

// A row for each step, which ends with the nodes' loads before any recut.
pub fn workloads_csv(entries: [Entry]) -> Text {
  var out = csv.Writer.for_programs(',', line_ending: :lf)
  names: List<Text> = [
    "step", "afloat", "beached", "out_of_area", "passed", "imbalance", "recut", "moved",
  ]
  out.write_row(names + List.filled_by(entries[0].loads.size, id => "node_{id}"))
  for step, entry in entries {
    numbers: List<Int> = [
      step,
      entry.tally.afloat,
      entry.tally.beached,
      entry.tally.out_of_area,
      entry.passed,
      balance.imbalance(entry.loads),
      Int(entry.recut is not none),
      entry.moved,
    ]

    out.write_row((numbers + entry.loads).map(number => "{number}"))
  }

  out.take_text()
}
