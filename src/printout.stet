// The results as text for a terminal.
import unicode
import ./balance
import ./chances { Chances, percent }
import ./cluster { Effort }
import ./density { Density, Patch, Peak }
import ./geometry { Rectangle, cm_per_meter }
import ./history { Entry }
import ./results { Measure, Results }
import ./sea { Sea }

// The map comes after the history, which may be long, so that it's still on the screen.
pub fn text(results: Results) -> Text {
  Results { sea, entries, density, measure } = results
  advice = if measure is :weights(odds) { chance_lines(sea, odds) } else { "" }
  "{workloads(entries)}\n{chart(density, measure)}\n{summary(entries)}\n{advice}"
}

pub fn summary(entries: [Entry]) -> Text {
  tally = (entries.last() else panic("the release is always completed")).tally
  steps = (entries.size - 1).with_noun("step", "steps")
  recuts = Int(entries.count(entry => entry.recut is not none)).with_noun("recut", "recuts")
  fates = "{tally.afloat} afloat, {tally.beached} beached, {tally.out_of_area} out of area"
  "After {steps} and {recuts}: {fates}"
}

pub fn effort(spent: Effort) -> Text {
  messages = "{spent.traffic.sent} messages, {spent.traffic.lost} lost"
  crashes = spent.crashes.with_noun("crash", "crashes")
  restores = spent.restores.with_noun("restore", "restores")
  "Simulated {spent.elapsed}: {messages}, {crashes}, {restores}"
}

// The map, with a character for each cell, and then its key.
fn chart(density: Density, measure: Measure) -> Text {
  peak = density.peak(on_land: false)
  var lines = ""
  for row in density.rows {
    for patch in row { lines.add(symbol(patch, peak)) }
    lines.add("\n")
  }

  heaviest = match measure {
    :counts => "fullest"
    :weights(_) => "likeliest"
  }

  scale = "{heaviest} cell's {measure.figure(peak)}"
  lines + "1-9 afloat, in ninths of the {scale}   x beached   # land\n"
}

fn symbol(patch: Patch, peak: Peak) -> Text {
  match (patch.is_land, patch.weight) {
    (true, 0) => "#"
    (true, _) => "x"
    (false, 0) => "."
    (false, _) => "{patch.ninths(peak)}"
  }
}

fn chance_lines(sea: Sea, odds: Chances) -> Text {
  var lines = ""
  for index, attempt in odds.attempts {
    lines.add(match attempt {
      some(made) => {
        chance = percent(made.taken, odds.released)
        "Search {index + 1} at step {made.step}: {chance} chance of success\n"
      }
      none => "Search {index + 1} comes after the last step\n"
    })
  }

  if odds.is_ruled_out() { return lines + "The searches rule out every particle\n" }

  left = odds.left()
  (afloat, beached) = (percent(odds.afloat, left), percent(odds.beached, left))
  out_of_area = percent(odds.out_of_area, left)
  lines.add("Chances now: {afloat} afloat, {beached} beached, {out_of_area} out of area\n")
  for index, box in odds.proposals {
    lines.add("Box {index + 1}: {edges_in_meters(box.area(sea))}: {percent(box.weight, left)}\n")
  }

  lines
}

fn edges_in_meters(box: Rectangle) -> Text {
  edges = [("west", box.west), ("south", box.south), ("east", box.east), ("north", box.north)]
  edges.map(((name, cm)) => "{name} {cm / cm_per_meter}").join(", ")
}

fn workloads(entries: [Entry]) -> Text {
  var rows: List<List<Text>> = [
    ["step", "afloat", "beached", "out", "passed", "imbalance", "loads"],
  ]
  for step, entry in entries {
    tally = entry.tally
    var row = [step, tally.afloat, tally.beached, tally.out_of_area, entry.passed].map(n => "{n}")
    row.push("{balance.imbalance(entry.loads)}%")
    row.push(entry.loads.map(load => "{load}").join(" "))
    if entry.recut is some(recut) {
      row.push("recut to {balance.imbalance(recut.loads)}%, moving {entry.moved}")
    } else if entry.is_resting() {
      row.push("resting")
    }

    rows.push(row)
  }

  unicode.format_table(rows, [unicode.Align.right; 6])
}
