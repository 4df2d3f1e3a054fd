// What can be concluded about the sample, and which varieties can't be told apart.
import ./lab { Lab }
import ./profile { differ, differ_at }
import ./reference { Value, Variety }
import ./sample { Sample }

pub type Verdict =
  | no_match
  // An available marker separates some of the matches.
  | undecided
  // There are several matches, and no available marker separates any two.
  | tied
  // There's one match, but it has look-alikes, which it outlasted only by its blanks.
  | through_blank(variety: Size, look_alikes: List<Size>)
  | only(Size)

pub spec fn separable(entered: Sample, lab: Lab, a: Variety, b: Variety) -> Bool {
  any marker in 0..entered.results.size {
    (lab.can_run.get(marker) == true or entered.results[marker] is not none)
      and differ_at(a.profile, b.profile, marker)
  }
}

// An available marker separates this variety from every other one in the table.
pub spec fn is_distinct(varieties: [Variety], entered: Sample, lab: Lab, variety: Int) -> Bool {
  0 <= variety < varieties.size and every other in 0..varieties.size {
    other == variety or separable(entered, lab, varieties[variety], varieties[other])
  }
}

// No available marker separates any two of this group.
pub spec fn are_alike(varieties: [Variety], entered: Sample, lab: Lab, group: [Size]) -> Bool {
  every a in group {
    every b in group {
      a < varieties.size
        and b < varieties.size
        and not separable(entered, lab, varieties[a], varieties[b])
    }
  }
}

pub fn differ_among(markers: [Size], a: Variety, b: Variety) -> Bool {
  require a.profile.size == b.profile.size

  claim result == any marker in markers { differ_at(a.profile, b.profile, marker) }

  markers.any(marker => differ(a.profile[marker], b.profile[marker]))
}

// Returns the other varieties that no available marker separates from this one.
pub fn look_alikes(varieties: [Variety], entered: Sample, lab: Lab, variety: Size) -> List<Size> {
  require variety < varieties.size

  claim every other in 0..varieties.size {
    result.has(other)
      == (other != variety and not separable(entered, lab, varieties[variety], varieties[other]))
  }

  claim every other in result { other < varieties.size }

  // This runs for each row on the screen, at each key, so it reads no marker that can't count.
  available = lab.available(entered)
  everyone: List<Size> = List.filled_by(varieties.size, at => at)
  everyone.filter(other => {
    other != variety and not differ_among(available, varieties[variety], varieties[other])
  })
}

// Returns the varieties outside this group that no available marker separates from at least one of
// its members, in the table's order.
pub fn look_alikes_of_group(
  varieties: [Variety],
  entered: Sample,
  lab: Lab,
  group: [Size],
) -> List<Size> {
  require every variety in varieties { variety.profile.size == entered.results.size }
  proved require are_alike(varieties, entered, lab, group)

  claim every other in 0..varieties.size {
    result.has(other)
      == (not group.has(other) and any member in group {
        not separable(entered, lab, varieties[member], varieties[other])
      })
  }

  claim every other in result { other < varieties.size }

  // A tie may have thousands of members, too many to compare at every marker. They agree wherever
  // they're known, so a variety can only differ from one of them where it differs from this.
  agreed = List.filled_by(entered.results.size, marker => first_known(varieties, group, marker))
  available = lab.available(entered)
  var found = List<Size>()
  for other, variety in varieties {
    invariant every at in 0..varieties.size {
      found.has(at)
        == (at < other and not group.has(at) and any member in group {
          not separable(entered, lab, varieties[member], varieties[at])
        })
    }

    if group.has(other) { continue }
    markers = available.filter(marker => differ(agreed[marker], variety.profile[marker]))
    prove every member in group {
      separable(entered, lab, varieties[member], variety) == any marker in markers {
        differ_at(varieties[member].profile, variety.profile, marker)
      }
    }

    if group.any(member => not differ_among(markers, varieties[member], variety)) {
      found.push(other)
    }
  }

  found
}

fn first_known(varieties: [Variety], group: [Size], marker: Size) -> Value? {
  require every at in group { at < varieties.size and marker < varieties[at].profile.size }

  claim if result is none {
    every at in group { varieties[at].profile[marker] is none }
  } else {
    any at in group { varieties[at].profile[marker] == result }
  }

  first = try group.first_where(at => varieties[at].profile[marker] is not none)
  varieties[first].profile[marker]
}

// No two of these cases can hold at once, so this says exactly which verdict is due.
pub spec fn Verdict.is_right_for(
  self,
  varieties: [Variety],
  entered: Sample,
  lab: Lab,
  matches: [Size],
) -> Bool {
  match self {
    :no_match => matches.size == 0
    :undecided => matches.size > 1 and not are_alike(varieties, entered, lab, matches)
    :tied => matches.size > 1 and are_alike(varieties, entered, lab, matches)
    :only(winner) => matches == [winner] and is_distinct(varieties, entered, lab, winner)
    :through_blank(variety, others) => matches == [variety]
      and variety < varieties.size
      and others.size > 0
      and every other: Size {
        others.has(other)
          == (other < varieties.size
            and other != variety
            and not separable(entered, lab, varieties[variety], varieties[other]))
      }
  }
}

pub fn decide(varieties: [Variety], entered: Sample, lab: Lab, matches: [Size]) -> Verdict {
  require every at in matches { at < varieties.size }
  require every variety in varieties { variety.profile.size == entered.results.size }

  claim result.is_right_for(varieties, entered, lab, matches)

  if matches.is_empty() { return :no_match }
  if matches is [variety] {
    others = look_alikes(varieties, entered, lab, variety)
    return if others.is_empty() { :only(variety) } else { :through_blank(variety, others) }
  }

  for marker in 0..entered.results.size {
    if lab.is_available(entered, marker) and divides(varieties, matches, marker) {
      return :undecided
    }
  }

  :tied
}

fn divides(varieties: [Variety], group: [Size], marker: Size) -> Bool {
  require every at in group { at < varieties.size and marker < varieties[at].profile.size }

  claim result == any a in group {
    any b in group {
      differ_at(varieties[a].profile, varieties[b].profile, marker)
    }
  }

  first = first_known(varieties, group, marker) else return false
  group.any(at => differ(first, varieties[at].profile[marker]))
}
