// What the technician has found out about the sample.
import ./name { Name }
import ./reference { Marker, Value }

// The variety that a sample is said to be: its position in the table, or a name that isn't there.
pub type Label = listed(Size) | unlisted(Name)

// Each list has an item for each marker. No trace is kept of the order of entry.
pub type Sample {
  pub readonly results: List<Value?>,
  pub readonly other_values: List<Text?>,  // how a sheet spelled a result that no variety has
  pub readonly label: Label? = none,
} where results.size == other_values.size

pub data NamedSample { name: Name, entered: Sample }

pub fn Sample.new(markers: [Marker]) -> Sample {
  claim result.results.size == markers.size and result.results.all(value => value is none)
  claim result.label is none

  Sample { results: List.filled(markers.size, none), other_values: List.filled(markers.size, none) }
}

// Replaces any earlier result for this marker. None takes the result back.
pub fn Sample.record(edit self, marker: Size, value: Value?) {
  require marker < @results.size

  claim @results == (old @results).with_item_at(marker, value)

  @results[marker] = value
  @other_values[marker] = none
}

// Records a result by its spelling. One that isn't among the marker's values is "another value".
pub fn Sample.record_written(edit self, marker: Size, values: [Text], written: Str) {
  require marker < @results.size

  listed = values.find_where(value => value == written)
  @record(marker, listed else values.size)
  if listed is none { @other_values[marker] = written }
}

pub fn Sample.set_label(edit self, take label: Label?) {
  claim @label == old label and @results == old @results

  @label = label
}

pub fn Sample.tested(self) -> List<Size> {
  claim every marker: Size {
    result.has(marker) == (@results.get(marker) is some(some(_)))
  }

  claim result.size == @results.count(value => value is not none)

  @markers_where(marker => @results[marker] is not none)
}

pub fn Sample.markers_where(self, is_wanted: fn(Size) -> Bool) -> List<Size> {
  markers: List<Size> = List.filled_by(@results.size, marker => marker)
  markers.filter(is_wanted)
}
