// Whether the results bear out a sample's label.
import ./profile { differ_at, differences, distance }
import ./reference { Value, Variety }
import ./sample { Label, Sample }
import ./verdict { differ_among }

pub table LabelStanding | words: Str {
  confirmed             | "confirmed"
  possible              | "possible"
  doubtful              | "doubtful"
  contradicted          | "contradicted"
  not_in_table          | "not in table"
}

// Some marker that has a result separates these two.
pub spec fn are_told_apart(results: [Value?], a: Variety, b: Variety) -> Bool {
  any marker in 0..results.size {
    results[marker] is not none and differ_at(a.profile, b.profile, marker)
  }
}

// The variety is known at some marker that has a result, and is told apart from every other.
spec fn is_singled_out(varieties: [Variety], results: [Value?], at: Int) -> Bool {
  varieties.get(at) is some(variety)
    and (any marker in 0..results.size {
      results[marker] is not none and variety.profile.get(marker) is some(some(_))
    })
    and every other in 0..varieties.size {
      other == at or are_told_apart(results, variety, varieties[other])
    }
}

pub spec fn standing_of(
  varieties: [Variety],
  results: [Value?],
  tolerance: Int,
  label: Label,
) -> LabelStanding {
  :listed(at) = label else return :not_in_table
  variety = varieties.get(at) else return :not_in_table
  conflicts = distance(variety.profile, results)
  if conflicts == 0 {
    return if is_singled_out(varieties, results, at) { :confirmed } else { :possible }
  }

  if conflicts <= tolerance { :doubtful } else { :contradicted }
}

// What the results say of a label. It stays true when the tolerance or the available markers
// change.
pub type Evidence = unlisted | conflicting(Size) | inconclusive | conclusive

pub fn Evidence.standing(self, tolerance: Size) -> LabelStanding {
  match self {
    :unlisted => :not_in_table
    :conflicting(count) => if count <= tolerance { :doubtful } else { :contradicted }
    :inconclusive => :possible
    :conclusive => :confirmed
  }
}

pub fn weigh(varieties: [Variety], entered: Sample, label: Label) -> Evidence {
  require every variety in varieties { variety.profile.size == entered.results.size }

  claim every tolerance: Size {
    result.standing(tolerance) == standing_of(varieties, entered.results, tolerance, label)
  }

  :listed(variety) = label else return :unlisted
  profile = varieties[variety].profile
  conflicts = differences(profile, entered.results).size
  if conflicts > 0 { return :conflicting(conflicts) }
  agrees = entered.tested().any(marker => profile[marker] is not none)
  if agrees and unseparated(varieties, entered, variety).is_empty() {
    :conclusive
  } else {
    :inconclusive
  }
}

// Returns the other varieties that no marker with a result separates from this one.
fn unseparated(varieties: [Variety], entered: Sample, variety: Size) -> List<Size> {
  require variety < varieties.size

  claim result == range_list(0, varieties.size).filter(other => {
    other != variety and not are_told_apart(entered.results, varieties[variety], varieties[other])
  })

  tested = entered.tested()
  everyone: List<Size> = List.filled_by(varieties.size, at => at)
  everyone.filter(other => {
    other != variety and not differ_among(tested, varieties[variety], varieties[other])
  })
}
