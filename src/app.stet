// One identification in progress, and any sheet's other samples. This module knows nothing about
// the screen.
part proofs/rules

import ./allowance { Allowance }
import ./candidates { Candidates, match_count_of }
import ./lab { Lab }
import ./labels { LabelCheck, LabelStanding, standing_of }
import ./name { Name }
import ./next_test { Suggestion, is_ranking, pairs_at, survivors_of }
import ./profile { differ_at, distance }
import ./reference { Reference, Value }
import ./sample { Label, NamedSample, Sample }
import ./slot { Slot }
import ./verdict { Verdict, are_alike, is_distinct, separable }

pub data Findings {
  candidates: Candidates,
  verdict: Verdict,
  survivor_count: Size,
  suggestions: List<Suggestion>,
  label_check: LabelCheck?,
}

spec fn Findings.are_right_for(
  self,
  known: Reference,
  entered: Sample,
  lab: Lab,
  tolerance: Int,
) -> Bool {
  @candidates.are_right_for(known.varieties, entered.results, tolerance)
    and @verdict.is_right_for(known.varieties, entered, lab, @candidates.matches)
    and @survivor_count == survivors_of(@candidates).size
    and is_ranking(@suggestions, known, entered, lab, @candidates)
    and @label_check?.label == entered.label
    and if @label_check is some(checked) { checked.is_right_for(known, entered, lab, tolerance) }
}

fn analyze(known: Reference, entered: Sample, lab: Lab, tolerance: Size) -> Findings {
  claim result.are_right_for(known, entered, lab, tolerance)
  claim result.candidates == candidates.narrow(known.varieties, entered.results, tolerance)

  found = candidates.narrow(known.varieties, entered.results, tolerance)
  Findings {
    verdict: verdict.decide(known.varieties, entered, lab, found.matches),
    survivor_count: next_test.survivors_and_rest(found).0.size,
    suggestions: next_test.rank(known, entered, lab, found),
    label_check: entered.label.map(label => labels.check(known, entered, lab, tolerance, label)),
    candidates: found,
  }
}

// The large parts are frozen, since the screen's library copies the state for every key.
pub type App {
  pub readonly known: Frozen<Reference>,
  pub readonly entered: Sample,
  pub readonly lab: Lab,
  pub readonly tolerance: Size,
  pub readonly findings: Frozen<Findings>,
  // The open sample is `entered`, and its slot is brought up to date when another is opened.
  sheet: Frozen<List<Frozen<Slot>>>,
  pub readonly open_at: Size = 0,
}
  // The findings are never stale, and owe nothing to how this state was reached.
  claim @findings.value == analyze(@known.value, @entered, @lab, @tolerance)
  // The candidates owe nothing to the label or to the available markers.
  claim @findings.candidates == candidates.narrow(@known.varieties, @entered.results, @tolerance)
  // The findings are right, too. proofs/rules.stet derives the rules in NOTES.md from this.
  claim @findings.value.are_right_for(@known.value, @entered, @lab, @tolerance)
  // One mistaken result is always tolerated.
  claim @tolerance >= 1
  // The sample and the lab have a place for each marker, and any test that can be run has a cost.
  claim @entered.results.size == @known.markers.size
    and @lab.can_run.size == @known.markers.size
    and every at, marker in @known.markers { marker.cost is not none or not @lab.can_run[at] }
  // What's kept for the list of samples is right.
  claim every kept in @sheet.value { kept.value.is_right_for(@known.varieties) }

const usual_tolerance = 1

pub fn App.new(take known: Reference) -> App {
  claim result.known.value == old known and result.tolerance == 1
  claim result.entered.results.all(value => value is none) and result.entered.label is none
  claim every at, marker in (old known).markers {
    result.lab.can_run[at] == (marker.cost is not none)
  }

  entered = Sample(known.markers)
  start(known, entered, sheet: [])
}

// Starts on the first sample.
pub fn App.with_sheet(take known: Reference, samples: [NamedSample]) -> App {
  require not samples.is_empty()

  claim result.known.value == old known and result.tolerance == 1
  claim result.lab == Lab((old known).markers)
  claim result.open_at == 0 and result.sample_count() == samples.size
  claim every at, each in samples {
    result.sample_name(at) == each.name and result.sample(at) == each.entered
  }

  sheet = samples.map(each => Frozen.of(Slot(known.varieties, each.name, each.entered)))
  start(known, samples[0].entered, sheet)
}

fn start(take known: Reference, take entered: Sample, take sheet: List<Frozen<Slot>>) -> App {
  proved require every kept in sheet { kept.value.is_right_for(known.varieties) }

  lab = Lab(known.markers)
  findings = Frozen.of(analyze(known, entered, lab, usual_tolerance))
  App {
    known: Frozen.of(known),
    entered,
    lab,
    tolerance: usual_tolerance,
    findings,
    sheet: Frozen.of(sheet),
  }
}

pub fn App.record(edit self, marker: Size, value: Value?) {
  claim @entered.results == (old @entered.results).with_item_at(marker, value)
  claim @lab == old @lab and @entered.label == old @entered.label
  claim @known.value == old @known.value and @tolerance == old @tolerance
  claim @keeps_other_samples(old self)

  @entered.record(marker, value)
  @findings = Frozen.of(analyze(@known.value, @entered, @lab, @tolerance))
}

// A marker that the table calls unavailable stays so, since it has no cost to be ranked by.
pub fn App.toggle_available(edit self, marker: Size) {
  claim @lab.can_run == (old @lab.can_run).with_item_at(
    marker,
    @known.markers[marker].cost is not none and not (old @lab.can_run)[marker],
  )
  claim @entered == old @entered
  claim @known.value == old @known.value and @tolerance == old @tolerance
  claim @keeps_other_samples(old self)

  if @known.markers[marker].cost is none { return }
  @lab.toggle_available(marker)
  @findings = Frozen.of(analyze(@known.value, @entered, @lab, @tolerance))
}

// Makes this variety the label, or leaves none if it already is.
pub fn App.toggle_label(edit self, variety: Size) {
  claim if old @entered.label == :listed(variety) {
    @entered.label is none
  } else {
    @entered.label == :listed(variety)
  }

  claim @entered.results == old @entered.results and @lab == old @lab
  claim @known.value == old @known.value and @tolerance == old @tolerance
  claim @keeps_other_samples(old self)

  @entered.set_label(if @entered.label == :listed(variety) { none } else { :listed(variety) })
  @findings = Frozen.of(analyze(@known.value, @entered, @lab, @tolerance))
}

// Does nothing below 1, or above the number of markers, where no variety is ruled out any more.
pub fn App.set_tolerance(edit self, tolerance: Int) {
  claim @tolerance == if 1 <= tolerance <= @known.markers.size { tolerance } else { old @tolerance }
  claim @known.value == old @known.value and @entered == old @entered and @lab == old @lab
  claim @keeps_other_samples(old self)

  if not 1 <= tolerance <= @known.markers.size { return }
  @tolerance = tolerance
  @findings = Frozen.of(analyze(@known.value, @entered, @lab, @tolerance))
}

// The tolerance and the available markers belong to the lab, so they stay.
pub fn App.start_new_sample(edit self) {
  claim @entered.results.all(value => value is none) and @entered.label is none
  claim @lab == old @lab
  claim @known.value == old @known.value and @tolerance == old @tolerance
  claim @keeps_other_samples(old self)

  @entered = Sample(@known.markers)
  @findings = Frozen.of(analyze(@known.value, @entered, @lab, @tolerance))
}

// Returns the other varieties that can't be separated from a match, unless a marker can still
// divide the matches.
pub fn App.look_alikes_of_matches(self) -> List<Size> {
  spec matches = @findings.candidates.matches
  claim every other in result { other < @known.varieties.size }
  claim every at, variety in @known.varieties {
    result.has(at)
      == (are_alike(@known.varieties, @entered, @lab, matches)
        and not matches.has(at)
        and any kept in matches {
          not separable(@entered, @lab, @known.varieties[kept], variety)
        })
  }

  match @findings.verdict {
    :no_match | :undecided | :only(_) => []
    :through_blank(_, others) => others
    :tied =>
      verdict.look_alikes_of_group(@known.varieties, @entered, @lab, @findings.candidates.matches)
  }
}

pub fn App.has_sheet(self) -> Bool { @sample_count() > 0 }

pub fn App.sample_count(self) -> Size { @sheet.value.size }

pub fn App.sample_name(self, at: Size) -> read Name { @sheet.value[at].name }

fn App.sample(self, at: Size) -> read Sample {
  if at == @open_at { @entered } else { @sheet.value[at].entered }
}

spec fn App.keeps_other_samples(self, before: App) -> Bool {
  @open_at == before.open_at and @sheet.value == before.sheet.value
}

// Each sample keeps its results and its label. The tolerance and the available markers are shared,
// except that an allowance sets the tolerance from this sample's own results.
pub fn App.open_sample(edit self, at: Size, allowance: Allowance? = none) {
  claim @open_at == at and @sample_count() == (old self).sample_count()
  claim every each in 0..@sample_count() {
    @sample_name(each) == (old self).sample_name(each) and @sample(each) == (old self).sample(each)
  }

  claim @lab == old @lab and @known.value == old @known.value
  claim @tolerance
    == if allowance is some(share) {
      share.tolerance_for(@entered.tested().size)
    } else {
      old @tolerance
    }

  var slots = copy @sheet.value
  slots[@open_at] = Frozen.of(Slot(@known.varieties, @sample_name(@open_at), @entered))
  @entered = slots[at].entered
  (@sheet, @open_at) = (Frozen.of(slots), at)
  if allowance is some(share) { @tolerance = share.tolerance_for(@entered.tested().size) }
  @findings = Frozen.of(analyze(@known.value, @entered, @lab, @tolerance))
}

// A sample's row in the list of samples.
pub data Overview { label: Label?, standing: LabelStanding?, match_count: Size }

pub fn App.overview(self, at: Size) -> Overview {
  spec results = @sample(at).results
  claim result.label == @sample(at).label
  claim result.standing
    == result.label.map(label => standing_of(@known.varieties, results, @tolerance, label))
  claim result.match_count == match_count_of(@known.varieties, results)

  if at == @open_at {
    proof candidates.matches_are_counted(@known.varieties, results, @findings.candidates.matches)
    return Overview {
      label: @entered.label,
      standing: @findings.label_check?.standing,
      match_count: @findings.candidates.matches.size,
    }
  }

  kept = @sheet.value[at].value
  Overview {
    label: kept.entered.label,
    standing: kept.evidence.map(evidence => evidence.standing(@tolerance)),
    match_count: kept.match_count,
  }
}

// Visits each of the sheet's samples in order, as the open one. Without a sheet there's just one,
// which is visited as it is.
pub fn App.for_each_sample(self, allowance: Allowance? = none, visit: fn(App)) {
  if not @has_sheet() { return visit(self) }
  var state = copy self
  for at in 0..@sample_count() {
    state.open_sample(at, allowance)
    visit(state)
  }
}
