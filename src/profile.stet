// Compares two profiles, each of which is a variety's or a sample's. The rule that a blank
// differs from nothing is stated here. Code that counts by value for speed, as next_test does, is
// proved against it.
import ./reference { Value }

pub fn differ(a: Value?, b: Value?) -> Bool { a is not none and b is not none and a != b }

pub spec fn differ_at(a: [Value?], b: [Value?], marker: Int) -> Bool {
  a.get(marker) is some(some(first)) and b.get(marker) is some(some(second)) and first != second
}

pub spec fn distance(a: [Value?], b: [Value?]) -> Int {
  range_list(0, a.size).count(marker => differ_at(a, b, marker))
}

// Returns the markers at which both profiles are known, and aren't the same.
pub fn differences(a: [Value?], b: [Value?]) -> List<Size> {
  require a.size == b.size

  claim every marker: Size { result.has(marker) == differ_at(a, b, marker) }
  claim result.size == distance(a, b)
  claim result == range_list(0, a.size).filter(marker => differ_at(a, b, marker))

  var markers = List<Size>()
  for marker in 0..a.size {
    if differ(a[marker], b[marker]) { markers.push(marker) }
  }

  markers
}

expect differences([0, 0, none, 1, none], [0, 1, 1, none, none]) == [1]
