// Which varieties are closest to one that the technician has opened.
import ./lab { Lab }
import ./profile { differ_at, differences }
import ./reference { Variety }
import ./sample { Sample }

// `separators` counts the available markers that separate it from the opened variety.
pub data Rival { variety: Size, separators: Size }

spec fn separator_count(entered: Sample, lab: Lab, a: Variety, b: Variety) -> Int {
  range_list(0, a.profile.size).count(marker => {
    (lab.can_run.get(marker) == true or entered.results.get(marker) is some(some(_)))
      and differ_at(a.profile, b.profile, marker)
  })
}

spec fn is_closer(a: Rival, b: Rival, conflicts: [Size]) -> Bool {
  if (a.separators == 0) != (b.separators == 0) { return a.separators == 0 }
  conflicts.get(a.variety) is some(ours)
    and conflicts.get(b.variety) is some(theirs)
    and (ours < theirs or (ours == theirs and a.separators < b.separators))
}

// Returns every other variety. Look-alikes come first, and then those that fit the results best,
// since they are the ones left to rule out. Among those, the most similar comes first.
pub fn closest(
  varieties: [Variety],
  entered: Sample,
  lab: Lab,
  conflicts: [Size],
  opened: Size,
) -> List<Rival> {
  require opened < varieties.size and conflicts.size == varieties.size
  require every variety in varieties { variety.profile.size == entered.results.size }

  claim result.size == varieties.size - 1
  claim every at in 0..varieties.size { result.any(rival => rival.variety == at) == (at != opened) }
  claim every rival in result {
    rival.variety < varieties.size
      and rival.separators
        == separator_count(entered, lab, varieties[opened], varieties[rival.variety])
  }

  claim every later in 0..result.size {
    every earlier in 0..later { not is_closer(result[later], result[earlier], conflicts) }
  }

  var found = List<Rival>()
  for at, other in varieties {
    invariant found.size == if at > opened { at - 1 } else { at }
    invariant every rival in found {
      rival.variety < at
        and rival.separators
          == separator_count(entered, lab, varieties[opened], varieties[rival.variety])
    }

    if at == opened { continue }
    markers = differences(varieties[opened].profile, other.profile)
    separators = markers.count(each => lab.is_available(entered, each))
    found.push(Rival { variety: at, separators })
  }

  found.sort_by(rival => (rival.separators > 0, conflicts[rival.variety], rival.separators))
  found
}
