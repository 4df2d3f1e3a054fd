// The rules in NOTES.md, as they apply to the findings of any state that the app can reach. Nothing
// here is run.
part of app

// At every marker but `except`, the variety is blank, or there's no result, or the two are equal.
spec fn App.agrees(self, variety: Int, except: Int?) -> Bool {
  @known.varieties.get(variety) is some(row) and every marker, cell in row.profile {
    marker == except
      or cell is none
      or @entered.results.get(marker) is some(found) and (found is none or found == cell)
  }
}

// Rule 1. A variety is a match exactly if it agrees with the results wherever it isn't blank.
pub proof fn a_blank_never_eliminates(state: App, variety: Size) {
  claim state.findings.candidates.matches.has(variety) == state.agrees(variety, except: none)
}

// Rule 1. Rubbing out a cell of the table never counts against its variety.
pub proof fn a_blank_adds_no_conflict(profile: [Value?], results: [Value?], marker: Size) {
  require marker < profile.size

  claim distance(profile.with_item_at(marker, none), results) <= distance(profile, results)
}

// Rule 2. Whatever was entered before, two more results give the same findings in either order. Any
// reordering is a series of such swaps.
pub fn order_is_ignored(start: App, a: (Size, Value?), b: (Size, Value?)) -> Bool {
  require a.0 != b.0

  claim result

  var forward = copy start, backward = copy start
  forward.record(a.0, a.1)
  forward.record(b.0, b.1)
  backward.record(b.0, b.1)
  backward.record(a.0, a.1)
  forward == backward
}

// Rule 2. A result that was changed or deleted leaves no trace.
pub fn a_correction_is_complete(start: App, marker: Size, wrong: Value?, right: Value?) -> Bool {
  claim result

  var corrected = copy start, direct = copy start
  corrected.record(marker, wrong)
  corrected.record(marker, right)
  direct.record(marker, right)
  corrected == direct
}

// Rule 3. A variety with a look-alike never wins, and isn't shown as the only match without it.
pub proof fn a_look_alike_never_wins(state: App, a: Size, b: Size) {
  require a != b and a < state.known.varieties.size and b < state.known.varieties.size
  require not separable(
    state.entered,
    state.lab,
    state.known.varieties[a],
    state.known.varieties[b],
  )

  claim state.findings.verdict != :only(a)
  claim if state.findings.candidates.matches == [a] {
    state.findings.verdict is :through_blank(variety, others) and variety == a and others.has(b)
  }
}

// Rule 3. Look-alikes stand together, unless just one of them is blank at a tested marker.
pub proof fn look_alikes_stand_together(state: App, a: Size, b: Size) {
  require a < state.known.varieties.size and b < state.known.varieties.size
  require not separable(
    state.entered,
    state.lab,
    state.known.varieties[a],
    state.known.varieties[b],
  )
  require every marker, found in state.entered.results {
    found is none
      or (state.known.varieties[a].profile[marker] is none)
        == (state.known.varieties[b].profile[marker] is none)
  }

  claim state.findings.candidates.fit(a) == state.findings.candidates.fit(b)
}

// Rule 3. The matches are called tied exactly if there are several, and all are look-alikes.
pub proof fn a_tie_is_reported(state: App) {
  spec matches = state.findings.candidates.matches
  claim (state.findings.verdict is :tied)
    == (matches.size > 1 and are_alike(state.known.varieties, state.entered, state.lab, matches))
}

// A lone match does win, if it has no look-alike.
pub proof fn a_distinct_match_wins(state: App, variety: Size) {
  require state.findings.candidates.matches == [variety]
  require is_distinct(state.known.varieties, state.entered, state.lab, variety)

  claim state.findings.verdict == :only(variety)
}

// While the results are right, no other variety wins, and the key never says that none matches.
pub proof fn right_results_never_mislead(state: App, truth: Size) {
  require state.agrees(truth, except: none)

  claim state.findings.verdict is not :no_match
  claim if state.findings.verdict is :only(winner) { winner == truth }
}

// Rule 4. The true variety is at worst a near miss.
pub proof fn one_mistake_is_tolerated(state: App, truth: Size, mistaken: Size) {
  require state.agrees(truth, except: mistaken)

  claim state.findings.candidates.matches.has(truth)
    or state.findings.candidates.near_misses.has(truth)
}

// Rule 4. A true label is at worst doubtful.
pub proof fn one_mistake_never_contradicts(state: App, truth: Size, mistaken: Size) {
  require state.agrees(truth, except: mistaken) and state.entered.label == :listed(truth)

  claim state.findings.label_check?.standing is some(:confirmed | :possible | :doubtful)
}

// Rule 5. If any test can be run, the top one can, and the other doesn't divide the survivors
// better for its cost.
pub proof fn the_top_test_is_the_best(state: App, other: Size) {
  require other < state.known.markers.size
  require state.lab.can_run[other] and state.entered.results[other] is none

  claim state.findings.suggestions.first()?.marker is some(top)
    and state.lab.can_run[top]
    and state.entered.results[top] is none
    and state.known.markers[top].cost is some(top_cost)
    and state.known.markers[other].cost is some(other_cost)
    and pairs_at(state.known.value, state.findings.candidates, top) * other_cost.units
      >= pairs_at(state.known.value, state.findings.candidates, other) * top_cost.units
    and (pairs_at(state.known.value, state.findings.candidates, top) > 0
      or pairs_at(state.known.value, state.findings.candidates, other) == 0)
}

// Rule 8. If a label is confirmed, its variety conflicts with no result, and any other does, at a
// marker where the label's variety has that very result.
pub proof fn a_confirmed_label_is_told_apart(state: App, variety: Size, other: Size) {
  require state.entered.label == :listed(variety)
  require state.findings.label_check?.standing == :confirmed
  require other < state.known.varieties.size and other != variety

  claim state.agrees(variety, except: none)
  claim any marker in 0..state.entered.results.size {
    state.entered.results[marker] is not none
      and state.known.varieties[variety].profile[marker] == state.entered.results[marker]
      and differ_at(state.known.varieties[other].profile, state.entered.results, marker)
  }
}

// While the results are right, a wrong label is never confirmed.
pub proof fn a_wrong_label_is_never_confirmed(state: App, truth: Size) {
  require state.agrees(truth, except: none) and state.entered.label != :listed(truth)

  claim state.findings.label_check?.standing != :confirmed
}

// Rule 9. The table, the results and the tolerance decide the candidates. Two states that share
// those may differ in their labels, their sheets and all that was done to reach them.
pub proof fn only_results_decide_the_candidates(a: App, b: App) {
  require a.known.value == b.known.value and a.tolerance == b.tolerance
  require a.entered.results == b.entered.results

  claim a.findings.candidates == b.findings.candidates
}

// Rule 10. Whatever the allowance, a sample has the matches and the look-alikes that it has without
// one, and its label is confirmed just if it would have been.
pub fn an_allowance_changes_no_match(start: App, at: Size, share: Allowance) -> Bool {
  claim result

  var plain = copy start, tolerant = copy start
  plain.open_sample(at)
  tolerant.open_sample(at, share)
  (usual, others) = (plain.look_alikes_of_matches(), tolerant.look_alikes_of_matches())
  plain.findings.candidates.matches == tolerant.findings.candidates.matches
    and usual.all(each => others.has(each))
    and others.all(each => usual.has(each))
    and (plain.findings.label_check?.standing == :confirmed)
      == (tolerant.findings.label_check?.standing == :confirmed)
}

// Rule 10. Raising the percentage never drops a near miss.
pub fn a_larger_allowance_drops_no_near_miss(
  start: App,
  at: Size,
  low: Allowance,
  high: Allowance,
) -> Bool {
  require low.percent <= high.percent

  claim result

  var strict = copy start, tolerant = copy start
  strict.open_sample(at, low)
  tolerant.open_sample(at, high)
  prove strict.entered == tolerant.entered
  proof allowance.tolerance_grows(low, high, strict.entered.tested().size)
  prove strict.tolerance <= tolerant.tolerance
  strict.findings.candidates.near_misses.all(
    each => tolerant.findings.candidates.near_misses.has(each)
  )
}
