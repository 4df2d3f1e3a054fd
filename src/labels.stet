// Whether the results bear out a sample's label, and which test would settle it.
import ./lab { Lab }
import ./next_test { is_better_value }
import ./profile { differ, differ_at, differences, distance }
import ./reference { Cost, Reference, Value, Variety }
import ./sample { Label, Sample }
import ./verdict { differ_among }

pub table LabelStanding | words: Str {
  confirmed             | "confirmed"
  possible              | "possible"
  doubtful              | "doubtful"
  contradicted          | "contradicted"
  not_in_table          | "not in table"
}

// Some marker that has a result separates these two.
pub spec fn are_told_apart(results: [Value?], a: Variety, b: Variety) -> Bool {
  any marker in 0..results.size {
    results[marker] is not none and differ_at(a.profile, b.profile, marker)
  }
}

// The variety is known at some marker that has a result, and is told apart from every other.
spec fn is_singled_out(varieties: [Variety], results: [Value?], at: Int) -> Bool {
  varieties.get(at) is some(variety)
    and (any marker in 0..results.size {
      results[marker] is not none and variety.profile.get(marker) is some(some(_))
    })
    and every other in 0..varieties.size {
      other == at or are_told_apart(results, variety, varieties[other])
    }
}

pub spec fn standing_of(
  varieties: [Variety],
  results: [Value?],
  tolerance: Int,
  label: Label,
) -> LabelStanding {
  :listed(at) = label else return :not_in_table
  variety = varieties.get(at) else return :not_in_table
  conflicts = distance(variety.profile, results)
  if conflicts == 0 {
    return if is_singled_out(varieties, results, at) { :confirmed } else { :possible }
  }

  if conflicts <= tolerance { :doubtful } else { :contradicted }
}

// What the results say of a label. It stays true when the tolerance or the available markers
// change.
pub type Evidence = unlisted | conflicting(Size) | inconclusive | conclusive

pub fn Evidence.standing(self, tolerance: Size) -> LabelStanding {
  match self {
    :unlisted => :not_in_table
    :conflicting(count) => if count <= tolerance { :doubtful } else { :contradicted }
    :inconclusive => :possible
    :conclusive => :confirmed
  }
}

pub fn weigh(varieties: [Variety], entered: Sample, label: Label) -> Evidence {
  require every variety in varieties { variety.profile.size == entered.results.size }

  claim every tolerance: Size {
    result.standing(tolerance) == standing_of(varieties, entered.results, tolerance, label)
  }

  :listed(variety) = label else return :unlisted
  profile = varieties[variety].profile
  conflicts = differences(profile, entered.results).size
  if conflicts > 0 { return :conflicting(conflicts) }
  agrees = entered.tested().any(marker => profile[marker] is not none)
  if agrees and unseparated(varieties, entered, variety).is_empty() {
    :conclusive
  } else {
    :inconclusive
  }
}

// Returns the other varieties that no marker with a result separates from this one.
fn unseparated(varieties: [Variety], entered: Sample, variety: Size) -> List<Size> {
  require variety < varieties.size

  claim result == range_list(0, varieties.size).filter(other => {
    other != variety and not are_told_apart(entered.results, varieties[variety], varieties[other])
  })

  tested = entered.tested()
  prove every other in varieties {
    are_told_apart(entered.results, varieties[variety], other)
      == any marker in tested { differ_at(varieties[variety].profile, other.profile, marker) }
  }

  everyone: List<Size> = List.filled_by(varieties.size, at => at)
  everyone.filter(other => {
    other != variety and not differ_among(tested, varieties[variety], varieties[other])
  })
}

pub data LabelCheck { label: Label, standing: LabelStanding, test_next: List<Size> }

pub spec fn LabelCheck.is_right_for(
  self,
  known: Reference,
  entered: Sample,
  lab: Lab,
  tolerance: Int,
) -> Bool {
  @standing == standing_of(known.varieties, entered.results, tolerance, @label)
    and match (@label, @standing) {
      (:listed(at), :possible) => is_best_test(@test_next, known, entered, lab, at)
      (:listed(at), :doubtful) => known.varieties.get(at) is some(variety)
        and @test_next == range_list(0, entered.results.size)
          .filter(marker => differ_at(variety.profile, entered.results, marker))
      else => @test_next.size == 0
    }
}

pub fn check(
  known: Reference,
  entered: Sample,
  lab: Lab,
  tolerance: Size,
  label: Label,
) -> LabelCheck {
  require entered.results.size == known.markers.size

  claim result.label == label and result.is_right_for(known, entered, lab, tolerance)

  standing = weigh(known.varieties, entered, label).standing(tolerance)
  test_next: List<Size> = match (label, standing) {
    (:listed(variety), :possible) => best_test(known, entered, lab, variety)
    (:listed(variety), :doubtful) => differences(known.varieties[variety].profile, entered.results)
    else => []
  }

  LabelCheck { label, standing, test_next }
}

// Counts the varieties that this marker separates from one, and that no tested marker does.
spec fn gain_at(varieties: [Variety], results: [Value?], at: Int, marker: Int) -> Int {
  variety = varieties.get(at) else return 0
  range_list(0, varieties.size).count(other => {
    not are_told_apart(results, variety, varieties[other])
      and differ_at(variety.profile, varieties[other].profile, marker)
  })
}

// The first marker gains more for its cost, or as much and more in all, or is no later in the
// table.
spec fn is_preferred(
  known: Reference,
  results: [Value?],
  at: Int,
  first: Int,
  second: Int,
) -> Bool {
  ours = gain_at(known.varieties, results, at, first)
  theirs = gain_at(known.varieties, results, at, second)
  known.markers.get(first)?.cost is some(our_cost)
    and known.markers.get(second)?.cost is some(their_cost)
    and (ours * their_cost.units, ours, -first) >= (theirs * our_cost.units, theirs, -second)
}

// The marker is untested and can be run, and would separate the variety from one more at least.
spec fn is_useful(known: Reference, entered: Sample, lab: Lab, at: Int, marker: Int) -> Bool {
  entered.results.get(marker) is some(none)
    and lab.can_run.get(marker) == true
    and gain_at(known.varieties, entered.results, at, marker) > 0
}

spec fn is_best_test(named: [Size], known: Reference, entered: Sample, lab: Lab, at: Int) -> Bool {
  named.size <= 1
    and (every best in named { is_useful(known, entered, lab, at, best) })
    and every other in 0..known.markers.size {
      if is_useful(known, entered, lab, at, other) {
        named.first() is some(best) and is_preferred(known, entered.results, at, best, other)
      }
    }
}

data Offer { marker: Size, cost: Cost, gain: Size }

fn Offer.beats(self, other: Offer) -> Bool {
  if is_better_value(other.gain, other.cost, @gain, @cost) { return false }
  is_better_value(@gain, @cost, other.gain, other.cost) or @gain > other.gain
}

// Returns one marker, or none if no test would help.
fn best_test(known: Reference, entered: Sample, lab: Lab, variety: Size) -> List<Size> {
  require entered.results.size == known.markers.size and variety < known.varieties.size

  claim is_best_test(result, known, entered, lab, variety)

  others = unseparated(known.varieties, entered, variety)
  var best: Offer? = none
  for marker in 0..known.markers.size {
    invariant if best is some(leader) {
      leader.marker < marker
        and leader.cost == known.markers[leader.marker].cost
        and leader.gain == gain_at(known.varieties, entered.results, variety, leader.marker)
        and is_useful(known, entered, lab, variety, leader.marker)
    }

    invariant every other in 0..marker {
      if is_useful(known, entered, lab, variety, other) {
        best is some(leader) and is_preferred(known, entered.results, variety, leader.marker, other)
      }
    }

    if not lab.can_test(entered, marker) { continue }
    offer = Offer {
      marker,
      cost: known.markers[marker].cost else panic("a test that can be run has a cost"),
      gain: count_separated(known.varieties, variety, others, marker),
    }

    prove offer.gain == gain_at(known.varieties, entered.results, variety, marker)
    if offer.gain > 0 and (best.map(leader => offer.beats(leader)) else true) { best = offer }
  }

  if best is some(offer) { [offer.marker] } else { [] }
}

fn count_separated(varieties: [Variety], variety: Size, others: [Size], marker: Size) -> Size {
  require variety < varieties.size and every other in others { other < varieties.size }

  claim result == others.count(
    other => differ_at(varieties[variety].profile, varieties[other].profile, marker)
  )

  ours = varieties[variety].profile[marker]
  others.count(other => differ(ours, varieties[other].profile[marker]))
}
