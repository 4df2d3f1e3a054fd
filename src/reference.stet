// The reference table: what each variety is known to show at each marker.
import ./genotype { Scoring }
import ./name { Name }

// What a variety or a sample shows at one marker, as a position in that marker's `values`. A blank
// is none. A sample's value may also be just past those, if no variety in the table has it.
pub type Value = Size

pub type Amount = Decimal(4)
pub type Cost = Amount where it >= 0

// A marker has no cost if the table says that it's unavailable.
pub data Marker { name: Name, cost: Cost?, values: List<Text>, scoring: Scoring = Scoring {} }
pub data Variety { name: Name, profile: List<Value?> }

pub data Reference { markers: List<Marker>, varieties: List<Variety> }
  where every variety in varieties { variety.profile.size == markers.size }
