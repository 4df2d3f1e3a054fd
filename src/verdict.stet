// What can be concluded about the sample, and which varieties can't be told apart.
import ./profile { differ, differ_at }
import ./reference { Value, Variety }
import ./sample { Sample }

pub type Verdict =
  | no_match
  // An available marker separates some of the matches.
  | undecided
  // There are several matches, and no available marker separates any two.
  | tied
  // There's one match, but it has look-alikes, which it outlasted only by its blanks.
  | unconfirmed(variety: Size, look_alikes: List<Size>)
  | only(Size)

pub spec fn separable(entered: Sample, a: Variety, b: Variety) -> Bool {
  any marker in 0..entered.results.size {
    (entered.can_run[marker] or entered.results[marker] is not none)
      and differ_at(a.profile, b.profile, marker)
  }
}

// An available marker separates this variety from every other one in the table.
pub spec fn is_distinct(varieties: [Variety], entered: Sample, variety: Int) -> Bool {
  0 <= variety < varieties.size and every other in 0..varieties.size {
    other == variety or separable(entered, varieties[variety], varieties[other])
  }
}

// No available marker separates any two of this group.
pub spec fn are_alike(varieties: [Variety], entered: Sample, group: [Size]) -> Bool {
  every a in group {
    every b in group {
      a < varieties.size
        and b < varieties.size
        and not separable(entered, varieties[a], varieties[b])
    }
  }
}

fn differ_among(markers: [Size], a: Variety, b: Variety) -> Bool {
  require a.profile.size == b.profile.size

  claim result == any marker in markers { differ_at(a.profile, b.profile, marker) }

  markers.any(marker => differ(a.profile[marker], b.profile[marker]))
}

// Returns the other varieties that no available marker separates from this one.
pub fn look_alikes(varieties: [Variety], entered: Sample, variety: Size) -> List<Size> {
  require variety < varieties.size

  claim every other in 0..varieties.size {
    result.has(other)
      == (other != variety and not separable(entered, varieties[variety], varieties[other]))
  }

  claim every other in result { other < varieties.size }

  // This runs for each row on the screen, at each key, so it reads no marker that can't count.
  available = entered.available()
  everyone: List<Size> = List.filled_by(varieties.size, at => at)
  everyone.filter(other => {
    other != variety and not differ_among(available, varieties[variety], varieties[other])
  })
}

// No two of these cases can hold at once, so this says exactly which verdict is due.
pub spec fn Verdict.is_right_for(
  self,
  varieties: [Variety],
  entered: Sample,
  matches: [Size],
) -> Bool {
  match self {
    :no_match => matches.size == 0
    :undecided => matches.size > 1 and not are_alike(varieties, entered, matches)
    :tied => matches.size > 1 and are_alike(varieties, entered, matches)
    :only(winner) => matches == [winner] and is_distinct(varieties, entered, winner)
    :unconfirmed(variety, others) => matches == [variety]
      and variety < varieties.size
      and others.size > 0
      and every other: Size {
        others.has(other)
          == (other < varieties.size
            and other != variety
            and not separable(entered, varieties[variety], varieties[other]))
      }
  }
}

pub fn decide(varieties: [Variety], entered: Sample, matches: [Size]) -> Verdict {
  require every at in matches { at < varieties.size }
  require every variety in varieties { variety.profile.size == entered.results.size }

  claim result.is_right_for(varieties, entered, matches)

  if matches.is_empty() { return :no_match }
  if matches is [variety] {
    others = look_alikes(varieties, entered, variety)
    return if others.is_empty() { :only(variety) } else { :unconfirmed(variety, others) }
  }

  for marker in 0..entered.results.size {
    if entered.is_available(marker) and divides(varieties, matches, marker) { return :undecided }
  }

  :tied
}

fn divides(varieties: [Variety], group: [Size], marker: Size) -> Bool {
  require every at in group { at < varieties.size and marker < varieties[at].profile.size }

  claim result == any a in group {
    any b in group {
      differ_at(varieties[a].profile, varieties[b].profile, marker)
    }
  }

  first = group.first_where(at => varieties[at].profile[marker] is not none) else return false
  group.any(at => differ(varieties[first].profile[marker], varieties[at].profile[marker]))
}
