// What the technician has found out about the sample, and which tests she can still run.
import ./name { Name }
import ./reference { Marker, Value }

// The variety that a sample is said to be: its position in the table, or a name that isn't there.
pub type Label = listed(Size) | unlisted(Name)

// Each list has an item for each marker. No trace is kept of the order of entry.
pub type Sample {
  pub readonly results: List<Value?>,
  pub readonly other_values: List<Text?>,  // how a sheet spelled a result that no variety has
  pub readonly can_run: List<Bool>,
  pub readonly label: Label? = none,
} where results.size == can_run.size and results.size == other_values.size

pub data NamedSample { name: Name, entered: Sample }

pub fn Sample.new(markers: [Marker]) -> Sample {
  claim result.results.size == markers.size and result.results.all(value => value is none)
  claim every at, marker in markers { result.can_run[at] == (marker.cost is not none) }
  claim result.label is none

  Sample {
    results: List.filled(markers.size, none),
    other_values: List.filled(markers.size, none),
    can_run: markers.map(marker => marker.cost is not none),
  }
}

// Replaces any earlier result for this marker. None takes the result back.
pub fn Sample.record(edit self, marker: Size, value: Value?) {
  require marker < @results.size

  claim @results == (old @results).with_item_at(marker, value) and @can_run == old @can_run

  @results[marker] = value
  @other_values[marker] = none
}

// Records a result by its spelling. One that isn't among the marker's values is "another value".
pub fn Sample.record_written(edit self, marker: Size, values: [Text], written: Str) {
  require marker < @results.size

  listed = values.find_where(value => value == written)
  @record(marker, listed else values.size)
  if listed is none { @other_values[marker] = written }
}

pub fn Sample.clear_results(edit self) {
  claim @results.all(value => value is none) and @can_run == old @can_run

  @results = List.filled(@results.size, none)
  @other_values = List.filled(@results.size, none)
}

pub fn Sample.set_label(edit self, take label: Label?) {
  claim @label == old label and @results == old @results and @can_run == old @can_run

  @label = label
}

// The other sample's results and label replace these. The markers that can be run stay.
pub fn Sample.switch_to(edit self, other: Sample) {
  claim @is_same_sample(other) and @can_run == old @can_run

  self = Sample { ..other, can_run: @can_run }
}

pub spec fn Sample.is_same_sample(self, other: Sample) -> Bool {
  @results == other.results and @other_values == other.other_values and @label == other.label
}

pub fn Sample.toggle_available(edit self, marker: Size) {
  require marker < @can_run.size

  claim @can_run == (old @can_run).with_item_at(marker, not (old @can_run)[marker])
  claim @results == old @results

  @can_run[marker] = not @can_run[marker]
}

pub fn Sample.can_test(self, marker: Size) -> Bool { @results[marker] is none and @can_run[marker] }

// A result that's in hand still counts after its test can no longer be run.
pub fn Sample.is_available(self, marker: Size) -> Bool {
  @can_run[marker] or @results[marker] is not none
}

pub fn Sample.tested(self) -> List<Size> {
  claim every marker: Size {
    result.has(marker) == (@results.get(marker) is some(some(_)))
  }

  claim result.size == @results.count(value => value is not none)

  @markers_where(marker => @results[marker] is not none)
}

pub fn Sample.available(self) -> List<Size> {
  claim every marker: Size {
    result.has(marker)
      == (marker < @results.size and (@results[marker] is not none or @can_run[marker]))
  }

  @markers_where(marker => @is_available(marker))
}

pub fn Sample.unavailable(self) -> List<Size> {
  claim every marker: Size {
    result.has(marker)
      == (marker < @results.size and @results[marker] is none and not @can_run[marker])
  }

  @markers_where(marker => not @is_available(marker))
}

fn Sample.markers_where(self, is_wanted: fn(Size) -> Bool) -> List<Size> {
  markers: List<Size> = List.filled_by(@results.size, marker => marker)
  markers.filter(is_wanted)
}
