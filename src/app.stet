// One identification in progress. This module knows nothing about the screen.
import ./candidates { Candidates }
import ./next_test { Suggestion }
import ./reference { Reference, Value }
import ./sample { Sample }
import ./verdict { Verdict }

pub data Findings {
  candidates: Candidates,
  verdict: Verdict,
  survivor_count: Size,
  suggestions: List<Suggestion>,
}

fn analyze(known: Reference, entered: Sample, tolerance: Size) -> Findings {
  found = candidates.narrow(known.varieties, entered.results, tolerance)
  Findings {
    verdict: verdict.decide(known.varieties, entered, found.matches),
    survivor_count: next_test.survivors_and_rest(found).0.size,
    suggestions: next_test.rank(known, entered, found),
    candidates: found,
  }
}

// The large parts are frozen, since the screen's library copies the state for every key.
pub type App {
  pub readonly known: Frozen<Reference>,
  pub readonly entered: Sample,
  pub readonly tolerance: Size,
  pub readonly findings: Frozen<Findings>,
}
  // The findings are never stale, and owe nothing to how this state was reached.
  claim @findings.value == analyze(@known.value, @entered, @tolerance)
  // One mistaken result is always tolerated.
  claim @tolerance >= 1

const usual_tolerance = 1

pub fn App.new(take known: Reference) -> App {
  entered = Sample(known.markers)
  findings = Frozen.of(analyze(known, entered, usual_tolerance))
  App { known: Frozen.of(known), entered, tolerance: usual_tolerance, findings }
}

pub fn App.record(edit self, marker: Size, value: Value?) {
  @entered.record(marker, value)
  @findings = Frozen.of(analyze(@known.value, @entered, @tolerance))
}

// A marker that the table calls unavailable stays so, since it has no cost to be ranked by.
pub fn App.toggle_available(edit self, marker: Size) {
  if @known.markers[marker].cost is none { return }
  @entered.toggle_available(marker)
  @findings = Frozen.of(analyze(@known.value, @entered, @tolerance))
}

// Does nothing below 1, or above the number of markers, where no variety is ruled out any more.
pub fn App.set_tolerance(edit self, tolerance: Int) {
  if not 1 <= tolerance <= @known.markers.size { return }
  @tolerance = tolerance
  @findings = Frozen.of(analyze(@known.value, @entered, @tolerance))
}

// The tolerance and the available markers belong to the lab, so they stay.
pub fn App.start_new_sample(edit self) {
  @entered.clear_results()
  @findings = Frozen.of(analyze(@known.value, @entered, @tolerance))
}
