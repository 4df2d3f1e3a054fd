// A slow, plain model of the whole key, written from README.md and NOTES.md. It works on the cells'
// text, and calls none of the program's code. It gives each list as the rows that should be shown.
import ./drawn_sheets { DrawnSample }
import ./drawn_tables { DrawnTable }

const another_value = "another value"

pub data Model {
  table: DrawnTable,
  results: List<Text?>,
  can_run: List<Bool>,
  tolerance: Int = 1,
  label: Text? = none,
  samples: List<DrawnSample> = [],  // the samples, if there's a sheet of them
  open_at: Int = 0,
}

pub fn Model.new(take table: DrawnTable) -> Model {
  Model {
    results: table.markers.map(_ => none),
    can_run: table.markers.map(marker => marker.tenths is not none),
    table,
  }
}

fn counted(count: Int, noun: Str) -> Text {
  if count == 1 { "1 {noun}" } else { "{count} {noun}s" }
}

fn sentence(names: [Text]) -> Text {
  if names.size <= 4 {
    names.join(", ")
  } else {
    "{names[..4].join(", ")} and {names.size - 4} more"
  }
}

fn Model.markers(self) -> List<Int> { List.filled_by(@results.size, at => at) }
fn Model.varieties(self) -> List<Int> { List.filled_by(@table.varieties.size, at => at) }
pub fn Model.marker_name(self, marker: Int) -> Text { @table.markers[marker].name }
pub fn Model.name(self, variety: Int) -> Text { @table.varieties[variety].name }
fn Model.names(self, varieties: [Int]) -> Text { sentence(varieties.map(at => @name(at))) }
fn Model.cells(self, variety: Int) -> [Text?] { @table.varieties[variety].cells }
pub fn Model.tested(self) -> List<Int> { @markers().filter(at => @results[at] is not none) }
fn Model.is_available(self, marker: Int) -> Bool { @can_run[marker] or @tested().has(marker) }
fn Model.unavailable(self) -> List<Int> { @markers().filter(at => not @is_available(at)) }

fn Model.unequal(self, a: [Text?], b: [Text?]) -> List<Int> {
  @markers().filter(at => a[at] is some(first) and b[at] is some(second) and first != second)
}

fn Model.conflicts(self, variety: Int) -> List<Int> { @unequal(@cells(variety), @results) }

fn Model.separators(self, a: Int, b: Int) -> Int {
  @unequal(@cells(a), @cells(b)).count(marker => @is_available(marker))
}

fn Model.look_alikes(self, variety: Int) -> List<Int> {
  @varieties().filter(other => other != variety and @separators(variety, other) == 0)
}

fn Model.blanks(self, variety: Int) -> Int { @tested().count(at => @cells(variety)[at] is none) }

fn Model.with_conflicts(self, fewest: Int, most: Int) -> List<Int> {
  var found = List<Int>()
  for count in fewest..=most {
    found += @varieties().filter(at => @conflicts(at).size == count)
  }

  found
}

fn Model.matches(self) -> List<Int> { @with_conflicts(0, 0) }
fn Model.near_misses(self) -> List<Int> { @with_conflicts(1, @tolerance) }
pub fn Model.candidates(self) -> List<Int> { @with_conflicts(0, @results.size) }

fn Model.fit(self, variety: Int) -> Text {
  count = @conflicts(variety).size
  if count == 0 { "● match" } else if count <= @tolerance { "○ near miss" } else { "· ruled out" }
}

fn Model.blanks_warning(self, variety: Int) -> Text {
  if @blanks(variety) == 0 {
    ""
  } else {
    " It's blank at {counted(@blanks(variety), "tested marker")}."
  }
}

fn Model.is_undecided(self) -> Bool {
  matches = @matches()
  matches.any(a => matches.any(b => @separators(a, b) > 0))
}

pub fn Model.headline(self) -> Text {
  matches = @matches()
  first = matches.first()
    else return "No variety matches. A result may be mistaken, or the table incomplete."
  if @is_undecided() {
    return "{matches.size} of {@table.varieties.size} varieties match."
  }

  if matches.size > 1 {
    return "No available marker can separate these: {@names(matches)}."
  }

  if not @look_alikes(first).is_empty() {
    return "No available marker can separate {@name(first)}, which matches only through a blank, "
      + "from {@names(@look_alikes(first))}."
  }

  near = match @near_misses().size {
    0 => ""
    1 => " 1 near miss remains."
    else => " {@near_misses().size} near misses remain."
  }

  "Only {@name(first)} matches.{@blanks_warning(first)}{near}"
}

pub fn Model.candidates_title(self) -> Text {
  (matching, near) = (@matches().size, @near_misses().size)
  "Candidates: {matching} matching, {near} near, {@table.varieties.size - matching - near} out. "
    + "Tolerating {counted(@tolerance, "mistake")} (+/-)"
}

pub fn Model.candidate_rows(self) -> List<Text> {
  @candidates().map(variety => {
    var remarks = List<Text>()
    conflicts = @conflicts(variety).map(marker => @marker_name(marker))
    if not conflicts.is_empty() { remarks.push("conflicts at {sentence(conflicts)}") }
    others = @look_alikes(variety)
    if not others.is_empty() { remarks.push("inseparable from {@names(others)}") }
    if @blanks(variety) > 0 {
      remarks.push("blank at {counted(@blanks(variety), "tested marker")}")
    }

    Text("{@fit(variety)} {@name(variety)} {remarks.join("; ")}".trim())
  })
}

fn Model.sample_at(self, marker: Int) -> Text {
  @results[marker]
    else if @can_run[marker] { "untested, costs {@price(marker)}" } else { "unavailable" }
}

pub fn Model.result_rows(self) -> List<Text> {
  @tested().map(at => "{@marker_name(at)} {@sample_at(at)}")
}

pub fn Model.conflicts_line(self, variety: Int) -> Text {
  details = @conflicts(variety).map(at => {
    "{@marker_name(at)} (has {@cells(variety)[at] else ""}, sample has {@sample_at(at)})"
  })

  conflicts = if details.is_empty() { "with no result" } else { "at {sentence(details)}" }
  "It conflicts {conflicts}.{@blanks_warning(variety)}"
}

pub fn Model.summary(self) -> List<Text> {
  var lines: List<Text> = [@headline()] + @label_lines()
  lines += @tested().map(at => "Result: {@marker_name(at)} = {@sample_at(at)}")
  lines += @unavailable().map(at => "Unavailable: {@marker_name(at)}")
  lines += @matches().map(at => "Match: {@name(at)}")
  if not @is_undecided() {
    others = @varieties().filter(at => not @matches().has(at))
    alike = others.filter(other => @matches().any(at => @separators(at, other) == 0))
    lines += alike.map(at => "Look-alike: {@name(at)}")
  }

  lines + @near_misses().map(at => "Near miss: {@name(at)}. {@conflicts_line(at)}")
}

// The ranking.

fn Model.tenths(self, marker: Int) -> Int {
  @table.markers[marker].tenths else panic("it has no cost")
}

fn Model.price(self, marker: Int) -> Text { "{F64(@tenths(marker)) / 10.0}" }

fn Model.survivors(self) -> List<Int> {
  for count in 0..=@tolerance {
    group = @with_conflicts(count, count)
    if not group.is_empty() { return group }
  }

  []
}

fn Model.tells_apart(self, marker: Int, a: Int, b: Int) -> Bool {
  @unequal(@cells(a), @cells(b)).has(marker)
}

fn Model.pairs(self, marker: Int) -> Int {
  survivors = @survivors()
  survivors.sum(a => survivors.count(b => a < b and @tells_apart(marker, a, b)))
}

fn Model.checks(self, marker: Int) -> Int {
  survivors = @survivors()
  rest = @near_misses().filter(at => not survivors.has(at))
  survivors.sum(a => rest.count(b => @tells_apart(marker, a, b)))
}

// Each price that's drawn divides 100, so this is exact. A free test beats any that's paid for.
fn Model.worth(self, marker: Int, gain: Int) -> Int {
  if gain == 0 {
    0
  } else if @tenths(marker) == 0 {
    Int.max_value()
  } else {
    gain * 100 / @tenths(marker)
  }
}

pub fn Model.tests(self) -> List<Int> {
  untested = @markers().filter(at => @can_run[at] and @results[at] is none)
  untested.sorted_by(at => (-@worth(at, @pairs(at)), -@pairs(at), -@worth(at, @checks(at)), at))
    + @unavailable()
}

pub fn Model.test_rows(self) -> List<Text> {
  survivors = @survivors()
  all_pairs = survivors.sum(a => survivors.count(b => a < b))
  @tests().map(at => {
    if not @can_run[at] { return "{@marker_name(at)} unavailable" }
    benefit = if @pairs(at) > 0 {
      "{@pairs(at)} of {counted(all_pairs, "pair")}"
    } else if @checks(at) > 0 {
      "near misses"
    } else {
      "nothing"
    }

    "{@marker_name(at)} {@price(at)} {benefit}"
  })
}

// The label.

fn Model.labeled(self) -> Int? { @varieties().find_where(at => @name(at) == @label) }

fn Model.unseparated(self, variety: Int) -> List<Int> {
  others = @varieties().filter(at => at != variety)
  others.filter(other => not @tested().any(marker => @tells_apart(marker, variety, other)))
}

fn Model.label_standing(self) -> Text {
  variety = @labeled() else return "not in table"
  if @near_misses().has(variety) { return "doubtful" }
  if not @matches().has(variety) { return "contradicted" }
  agrees = @tested().any(at => @cells(variety)[at] == @results[at])
  if agrees and @unseparated(variety).is_empty() { "confirmed" } else { "possible" }
}

fn Model.test_next(self) -> List<Text> {
  variety = @labeled() else return []
  if @label_standing() == "doubtful" { return @conflicts(variety).map(at => @marker_name(at)) }
  if @label_standing() != "possible" { return [] }
  gains =
    @markers().map(at => @unseparated(variety).count(other => @tells_apart(at, variety, other)))
  useful = @markers().filter(at => @can_run[at] and @results[at] is none and gains[at] > 0)
  ranked = useful.sorted_by(at => (-@worth(at, gains[at]), -gains[at], at))
  ranked.first_items(1).map(at => @marker_name(at))
}

pub fn Model.label_lines(self) -> List<Text> {
  name = @label else return []
  advice = if @test_next().is_empty() { "" } else { " Test next: {sentence(@test_next())}." }
  ["Label {name}: {@label_standing()}.{advice}"]
}

pub fn Model.toggle_label(edit self, variety: Int) {
  @label = if @label == @name(variety) { none } else { @name(variety) }
}

// The dialogs.

pub fn Model.choices(self, marker: Int) -> List<Text> {
  @table.markers[marker].values + [Text(another_value)]
}

pub fn Model.choice_rows(self, marker: Int) -> List<Text> {
  @choices(marker).map(choice => {
    supposed = Model {
      ..self,
      results: @markers().map(at => if at == marker { choice } else { @results[at] }),
    }

    "{choice} {supposed.matches().size}"
  })
}

pub fn Model.rivals(self, opened: Int) -> List<Int> {
  others = @varieties().filter(at => at != opened)
  others.sorted_by(
    at => (not @look_alikes(opened).has(at), @conflicts(at).size, @separators(opened, at), at)
  )
}

pub fn Model.rival_rows(self, opened: Int) -> List<Text> {
  @rivals(opened).map(rival => {
    count = @separators(opened, rival)
    separated_by = if count == 0 {
      "no available marker"
    } else {
      counted(count, "available marker")
    }

    "{@fit(rival)} {@name(rival)} {separated_by}"
  })
}

// If nothing separates the two, a sentence says so in place of the heading.
pub fn Model.separator_rows(self, opened: Int, rival: Int) -> List<Text> {
  (ours, theirs) = (@cells(opened), @cells(rival))
  rows = @unequal(ours, theirs).map(at => {
    "{@marker_name(at)} {ours[at] else ""} {theirs[at] else ""} {@sample_at(at)}"
  })

  if rows.is_empty() {
    return ["Nothing. They agree at every marker where the table has a value for both."]
  }

  ["Marker {@name(opened)} {@name(rival)} Sample"] + rows
}

// The samples.

pub fn Model.with_sheet(take table: DrawnTable, samples: [DrawnSample]) -> Model {
  Model { ..Model(table), samples, results: samples[0].results, label: samples[0].label }
}

pub fn Model.after_opening(self, at: Int) -> Model {
  var samples = copy @samples
  samples[@open_at] = DrawnSample { ..samples[@open_at], label: @label, results: @results }
  Model { ..self, results: samples[at].results, label: samples[at].label, samples, open_at: at }
}

fn Model.each_opened(self) -> List<Model> {
  List.filled_by(@samples.size, at => @after_opening(at))
}

fn Model.sample_name(self) -> Text { @samples[@open_at].name }

pub fn Model.top_lines(self) -> List<Text> {
  name: List<Text> = if @samples.is_empty() { [] } else { ["Sample: {@sample_name()}"] }
  name + [@headline()] + @label_lines()
}

pub fn Model.sample_rows(self) -> List<Text> {
  @each_opened().map(each => {
    label = if each.label is some(name) { " {name} {each.label_standing()}" } else { "" }
    "{each.sample_name()}{label} {each.matches().size}"
  })
}

pub fn Model.sheet_summary(self) -> List<Text> {
  var lines = List<Text>()
  for each in @each_opened() {
    lines.push("Sample: {each.sample_name()}")
    if each.tested().is_empty() { lines.push("No results.") } else { lines += each.summary() }
  }

  lines
}

// The drawn names have no spaces at their ends, and no control characters but line breaks.
fn on_one_line(spelling: Str) -> Text { spelling.replace("\r\n", " ").replace("\n", " ") }

fn Model.as_in_table(self, names: [Text]) -> Text {
  names.map(name => on_one_line(@table.spellings[name])).join("; ")
}

fn Model.reported_label(self) -> Text {
  name = @label else return ""
  if @labeled() is none { on_one_line(@samples[@open_at].cells[1]) } else { @as_in_table([name]) }
}

fn Model.named_in_summary(self, start: Str) -> Text {
  names = @summary().filter_map(line => line.strip_prefix(start).map(rest => Text(rest.cut('.').0)))
  @as_in_table(names)
}

// Tolerates as many conflicts as are within this percentage of the results, and always one.
fn Model.tolerating(self, percent: Int) -> Model {
  var tolerance = 1
  while (tolerance + 1) * 100 <= percent * @tested().size { tolerance += 1 }
  Model { ..self, tolerance }
}

pub fn Model.report_rows(self, percent: Int? = none) -> List<List<Text>> {
  opened =
    @each_opened().map(each => if percent is some(share) { each.tolerating(share) } else { each })
  opened.map(each => [
    on_one_line(each.samples[each.open_at].cells[0]),
    "{each.tested().size}",
    each.reported_label(),
    if each.label is none { "" } else { each.label_standing() },
    each.as_in_table(each.test_next()),
    each.named_in_summary("Match: "),
    each.named_in_summary("Look-alike: "),
    each.named_in_summary("Near miss: "),
  ])
}
