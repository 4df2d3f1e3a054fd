// Which of the table's markers the lab can run. All of a sheet's samples share this.
import ./reference { Marker }
import ./sample { Sample }

pub type Lab { pub readonly can_run: List<Bool> }

pub fn Lab.new(markers: [Marker]) -> Lab {
  claim result.can_run.size == markers.size
  claim every at, marker in markers { result.can_run[at] == (marker.cost is not none) }

  Lab { can_run: markers.map(marker => marker.cost is not none) }
}

pub fn Lab.toggle_available(edit self, marker: Size) {
  require marker < @can_run.size

  claim @can_run == (old @can_run).with_item_at(marker, not (old @can_run)[marker])

  @can_run[marker] = not @can_run[marker]
}

pub fn Lab.can_test(self, entered: Sample, marker: Size) -> Bool {
  entered.results[marker] is none and @can_run[marker]
}

// A result that's in hand still counts after its test can no longer be run.
pub fn Lab.is_available(self, entered: Sample, marker: Size) -> Bool {
  @can_run[marker] or entered.results[marker] is not none
}

pub fn Lab.available(self, entered: Sample) -> List<Size> {
  require entered.results.size == @can_run.size

  claim every marker: Size {
    result.has(marker)
      == (marker < @can_run.size and (entered.results[marker] is not none or @can_run[marker]))
  }

  entered.markers_where(marker => @is_available(entered, marker))
}

pub fn Lab.unavailable(self, entered: Sample) -> List<Size> {
  require entered.results.size == @can_run.size

  claim every marker: Size {
    result.has(marker)
      == (marker < @can_run.size and entered.results[marker] is none and not @can_run[marker])
  }

  entered.markers_where(marker => not @is_available(entered, marker))
}
