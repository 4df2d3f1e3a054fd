// The findings, in the technician's words.
import ./app { App }
import ./labels { LabelCheck }
import ./name { Name }
import ./next_test { Suggestion }
import ./profile { differences }
import ./reference { Cost, Marker, Value }
import ./sample { Label }
import ./verdict { are_alike, look_alikes, separable }

// More names than this would crowd out the rest of a line.
const names_per_line = 4

pub fn value_name(marker: Marker, value: Value?) -> Text {
  at = value else return "blank"
  if at == marker.values.size { "another value" } else { marker.values[at] }
}

fn short_list(items: [Size], describe: fn(Size) -> Text) -> Text {
  shown = items.first_items(names_per_line).map(describe)
  more = if items.size > shown.size { " and {items.size - shown.size} more" } else { "" }
  shown.join(", ") + more
}

fn some_names(state: App, varieties: [Size]) -> Text {
  short_list(varieties, at => state.known.varieties[at].name.seen)
}

// Counts the results that the table can neither confirm nor deny for this variety.
fn unchecked_results(state: App, variety: Size) -> Size {
  var count = 0
  for marker, value in state.known.varieties[variety].profile {
    if value is none and state.entered.results[marker] is not none { count += 1 }
  }

  count
}

pub fn sample_heading(state: App) -> Text { "Sample: {state.sample_name(state.open_at).seen}" }

pub fn headline(state: App) -> Text {
  found = state.findings.candidates
  match state.findings.verdict {
    :undecided => "{found.matches.size} of {state.known.varieties.size} varieties match."
    :tied => "No available marker can separate these: {some_names(state, found.matches)}."
    :through_blank(variety, others) => {
      survivor = "{state.known.varieties[variety].name.seen}, which matches only through a blank"
      "No available marker can separate {survivor}, from {some_names(state, others)}."
    }
    :only(variety) => "Only {some_names(state, [variety])} matches.{doubts(state, variety)}"
    :no_match => "No variety matches. A result may be mistaken, or the table incomplete."
  }
}

pub fn label_name(state: App, label: Label) -> Name {
  match label {
    :listed(variety) => state.known.varieties[variety].name
    :unlisted(name) => name
  }
}

pub fn label_line(state: App, checked: LabelCheck) -> Text {
  standing = "Label {label_name(state, checked.label).seen}: {checked.standing.words}."
  if checked.test_next.is_empty() { return standing }
  "{standing} Test next: {short_list(checked.test_next, at => state.known.markers[at].name.seen)}."
}

fn blanks_warning(state: App, variety: Size) -> Text {
  unchecked = unchecked_results(state, variety)
  if unchecked == 0 { return "" }
  " It's blank at {unchecked.with_noun("tested marker", "tested markers")}."
}

fn doubts(state: App, winner: Size) -> Text {
  var text = blanks_warning(state, winner)
  near = state.findings.candidates.near_misses.size
  if near > 0 {
    text.add(" {near.with_noun("near miss remains", "near misses remain")}.")
  }

  text
}

// What to know about a variety at a glance.
pub fn remarks(state: App, variety: Size) -> Text {
  var parts = List<Text>()
  conflicts = differences(state.known.varieties[variety].profile, state.entered.results)
  if not conflicts.is_empty() {
    parts.push("conflicts at {short_list(conflicts, at => state.known.markers[at].name.seen)}")
  }

  others = look_alikes(state.known.varieties, state.entered, state.lab, variety)
  if not others.is_empty() { parts.push("inseparable from {some_names(state, others)}") }
  unchecked = unchecked_results(state, variety)
  if unchecked > 0 {
    parts.push("blank at {unchecked.with_noun("tested marker", "tested markers")}")
  }

  parts.join("; ")
}

pub fn benefit(state: App, suggestion: Suggestion) -> Text {
  if suggestion.pairs == 0 {
    return if suggestion.checks > 0 { "near misses" } else { "nothing" }
  }

  count = state.findings.survivor_count
  all_pairs = count * (count - 1) / 2
  "{suggestion.pairs} of {all_pairs.with_noun("pair", "pairs")}"
}

pub fn price(cost: Cost) -> Text { cost.text().without_trailing_zeros() }

// The sample's result for a marker, or else what it would take to get one.
pub fn sample_at(state: App, at: Size) -> Text {
  marker = state.known.markers[at]
  if state.entered.other_values[at] is some(written) { return written }
  if state.entered.results[at] is some(value) { return value_name(marker, value) }
  if state.lab.can_run[at] and marker.cost is some(cost) { return "untested, costs {price(cost)}" }

  "unavailable"
}

// How an opened variety compares with the results so far.
pub fn conflicts_line(state: App, variety: Size) -> Text {
  known = state.known.varieties[variety].profile
  conflicts = differences(known, state.entered.results)
  if conflicts.is_empty() {
    return "It conflicts with no result.{blanks_warning(state, variety)}"
  }

  details = short_list(conflicts, at => {
    marker = state.known.markers[at]
    "{marker.name.seen} (has {value_name(marker, known[at])}, sample has {sample_at(state, at)})"
  })

  "It conflicts at {details}.{blanks_warning(state, variety)}"
}

// A record of the identification, in lines. It names every match and every near miss, and all that
// a lone match or a tie can't be separated from.
pub fn summary(state: App) -> List<Text> {
  claim result.first() == headline(state)
  claim if state.findings.label_check is some(checked) {
    result.get(1) == label_line(state, checked)
  }

  claim every at, variety in state.known.varieties {
    if state.findings.candidates.matches.has(at) { result.has("Match: {variety.name.seen}") }
  }

  claim every at, variety in state.known.varieties {
    if state.findings.candidates.near_misses.has(at) {
      result.has("Near miss: {variety.name.seen}. {conflicts_line(state, at)}")
    }
  }

  // Unless a marker can still divide the matches, all that one can't be separated from are named.
  spec matches = state.findings.candidates.matches
  claim if are_alike(state.known.varieties, state.entered, state.lab, matches) {
    every kept in matches {
      every at, variety in state.known.varieties {
        matches.has(at)
          or separable(state.entered, state.lab, state.known.varieties[kept], variety)
          or result.has("Look-alike: {variety.name.seen}")
      }
    }
  }

  claim every at, marker in state.known.markers {
    if not state.lab.is_available(state.entered, at) {
      result.has("Unavailable: {marker.name.seen}")
    }
  }

  found = state.findings.candidates
  var lines: List<Text> = [headline(state)]
  if state.findings.label_check is some(checked) { lines.push(label_line(state, checked)) }
  for at in state.entered.tested() {
    lines.push("Result: {state.known.markers[at].name.seen} = {sample_at(state, at)}")
  }

  for at in state.lab.unavailable(state.entered) {
    lines.push("Unavailable: {state.known.markers[at].name.seen}")
  }

  for variety in found.matches {
    lines.push("Match: {state.known.varieties[variety].name.seen}")
  }

  lines += state.look_alikes_of_matches()
    .map(at => "Look-alike: {state.known.varieties[at].name.seen}")
  for variety in found.near_misses {
    lines.push(
      "Near miss: {state.known.varieties[variety].name.seen}. {conflicts_line(state, variety)}"
    )
  }

  lines
}

// What's printed for the open sample at the end.
pub fn closing_lines(state: App) -> List<Text> {
  has_results = not state.entered.tested().is_empty()
  if not state.has_sheet() {
    return if has_results { summary(state) } else { [] }
  }

  [sample_heading(state)] + if has_results { summary(state) } else { [Text("No results.")] }
}
