// A sample of the sheet while another is open.
import ./candidates { count_matches, match_count_of }
import ./labels { Evidence, standing_of }
import ./name { Name }
import ./reference { Variety }
import ./sample { Sample }

// It keeps what the list of samples shows, so that the list never has to search the table. None of
// that depends on the tolerance or on the available markers.
pub data Slot { name: Name, entered: Sample, match_count: Size, evidence: Evidence? }

pub spec fn Slot.is_right_for(self, varieties: [Variety]) -> Bool {
  @match_count == match_count_of(varieties, @entered.results) and every tolerance: Size {
    @evidence.map(evidence => evidence.standing(tolerance))
      == @entered.label.map(label => standing_of(varieties, @entered.results, tolerance, label))
  }
}

pub fn Slot.new(varieties: [Variety], name: Name, entered: Sample) -> Slot {
  claim result.name == name and result.entered == entered and result.is_right_for(varieties)

  Slot {
    name,
    entered,
    match_count: count_matches(varieties, entered),
    evidence: entered.label.map(label => labels.weigh(varieties, entered, label)),
  }
}
