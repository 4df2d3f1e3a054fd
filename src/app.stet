// One identification in progress. This module knows nothing about the screen.
import ./candidates { Candidates }
import ./next_test { Suggestion }
import ./reference { Reference, Value }
import ./sample { Sample }
import ./verdict { Verdict }

pub data Findings {
  candidates: Candidates,
  verdict: Verdict,
  survivor_count: Size,
  suggestions: List<Suggestion>,
}

fn analyze(known: Reference, entered: Sample, tolerance: Size) -> Findings {
  found = candidates.narrow(known.varieties, entered.results, tolerance)
  Findings {
    verdict: verdict.decide(known.varieties, entered, found.matches),
    survivor_count: next_test.survivors_and_rest(found).0.size,
    suggestions: next_test.rank(known, entered, found),
    candidates: found,
  }
}

// The large parts are frozen, since the screen's library copies the state for every key.
pub type App {
  pub readonly known: Frozen<Reference>,
  pub readonly entered: Sample,
  pub readonly tolerance: Size,
  pub readonly findings: Frozen<Findings>,
}
  // The findings are never stale, and owe nothing to how this state was reached.
  claim @findings.value == analyze(@known.value, @entered, @tolerance)

const usual_tolerance = 1

pub fn App.new(take known: Reference) -> App {
  entered = Sample(known.markers)
  findings = Frozen.of(analyze(known, entered, usual_tolerance))
  App { known: Frozen.of(known), entered, tolerance: usual_tolerance, findings }
}

pub fn App.record(edit self, marker: Size, value: Value?) {
  @entered.record(marker, value)
  @findings = Frozen.of(analyze(@known.value, @entered, @tolerance))
}
