// Which varieties are closest to one that the technician has opened.
import ./profile { differences }
import ./reference { Variety }
import ./sample { Sample }

// `separators` counts the available markers that separate it from the opened variety.
pub data Rival { variety: Size, separators: Size }

// Returns every other variety. Look-alikes come first, and then those that fit the results best,
// since they are the ones left to rule out. Among those, the most similar comes first.
pub fn closest(
  varieties: [Variety],
  entered: Sample,
  conflicts: [Size],
  opened: Size,
) -> List<Rival> {
  var found = List<Rival>()
  for at, other in varieties {
    if at == opened { continue }
    markers = differences(varieties[opened].profile, other.profile)
    found.push(Rival { variety: at, separators: markers.count(each => entered.is_available(each)) })
  }

  found.sort_by(rival => (rival.separators > 0, conflicts[rival.variety], rival.separators))
  found
}
