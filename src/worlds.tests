// Tables and samples for the other tests.
import ./allowance { Allowance, Percent }
import ./app { App }
import ./lab { Lab }
import ./name { Name }
import ./reference { Amount, Cost, Marker, Reference, Value, Variety }
import ./reference_csv
import ./report
import ./sample { Sample }
import ./sample_csv

// Birch and Beech are the same everywhere, and Elm has a blank.
pub fn grove() -> Reference {
  text = """
    variety,M1,M2,M3
    cost,1,1,10
    Ash,A,C,X
    Birch,A,D,Y
    Cedar,B,C,Z
    Beech,A,D,Y
    Elm,B,,W
    """
  table_of(text)
}

pub const three_trees = "variety,M1,M2\nAsh,A,A\nOak,A,G\nElm,G,A"

// These names are 16 and 17 columns wide.
pub const two_ambers = "variety,M1\nAmber Ridge Late,A\nAmber Ridge Early,G"

// Only an unavailable marker separates Elm from Yew, and Fir has two blanks.
pub const orchard_csv = """
  variety,M1,M2,M3,M4,M5
  cost,1,2,1,4,unavailable
  Ash,AA,174,+,C,A
  Oak,AG,174,-,C,A
  Elm,GG,180,-,T,A
  Yew,GG,180,-,T,G
  Fir,,186,+,,A
  """

pub fn orchard() -> Reference { table_of(orchard_csv) }

// Samples for the orchard, with each standing that a label can have.
pub const standings_csv = """
  sample,Label,m2,M1,M3
  S1,ash,174,A/A,+
  S2,Ash,174,GA,-
  S3,Oak,174,AG,+
  S4,Elm,180,GG,-
  S5,Ash,-9,NN,+
  "Lot 6, bag 2",Pine,186,,+
  S7,,176,R,-
  """

// Samples for the three trees, with each standing from the best to the worst.
pub const five_labels = """
  sample,label,M1,M2
  S1,Ash,A,A
  S2,Ash,A,
  S3,Ash,A,G
  S4,Oak,G,A
  S5,Pine,A,A
  """

// S2 has a blank, S4 has a value that no variety has, and M5 is unavailable.
pub const miscalled_csv = """
  sample,label,M1,M2,M3,M4,M5
  S1,Ash,AG,174,-,C,A
  S2,Ash,AG,174,-,C,NN
  S3,Ash,AA,174,+,C,A
  S4,Elm,GG,176,-,C,A
  S5,Yew,AA,174,+,C,A
  """

// Its sample's name ends in α, and its label in β.
pub fn long_named_sheet() -> Text {
  name = "x".repeat(90)
  "sample,label,M1\n{name}α,{name}β,A"
}

pub fn app_with_sheet(sheet: Str, known: Reference = orchard()) -> App {
  App.with_sheet(known, sample_csv.parse(sheet, known) catch e { panic("{e.message}") })
}

// Starts as the program does when it's given these files.
pub fn app_of(table: Str, sheet: Str? = none) -> App {
  known = table_of(table)
  if sheet is some(text) { app_with_sheet(text, known) } else { App(known) }
}

// Returns the rows of `--report`, without its header.
pub fn report_rows(sheet: Str, table: Str = orchard_csv, percent: Percent? = none) -> List<Text> {
  allowance = percent.map(share => Allowance { percent: share })
  report.write(app_of(table, sheet), allowance).lines()[1..].map(line => Text(line))
}

pub fn table_of(text: Str) -> Reference {
  reference_csv.parse(text) catch e { panic("{e.message}") }
}

// Takes results such as "M1=A M2=C". A value that the table lacks is entered as "another value".
pub fn sample_of(known: Reference, results: Str) -> Sample {
  var entered = Sample(known.markers)
  for word in results.words() {
    (name, some(value)) = word.cut('=') else panic("a result has an =")
    marker = known.markers.find_where(each => each.name.seen == name) else panic("no such marker")
    values = known.markers[marker].values
    entered.record(marker, values.find_where(each => each == value) else values.size)
  }

  entered
}

pub fn lab_without(known: Reference, unavailable: [Size]) -> Lab {
  var lab = Lab(known.markers)
  for marker in unavailable { lab.toggle_available(marker) }
  lab
}

// A generated case. It has few values, so that ties and look-alikes are common.
pub type Cell = Int where 0 <= it <= 2
pub type Price = Int where 0 <= it <= 3
pub data Column { price: Price, is_available: Bool, found: Cell? }
pub data World { columns: [Column; 4], first: [Cell?; 4], others: List<[Cell?; 4]> }

fn Column.cost(self) -> Cost? {
  if @is_available { Cost(Amount.units(@price * 5000)) } else { none }
}

pub fn World.rows(self) -> List<[Cell?; 4]> { [@first] + @others.first_items(8) }

pub fn World.reference(self) -> Reference {
  Reference {
    markers: List.filled_by(4, at => Marker {
      name: Name("M{at}"),
      cost: @columns[at].cost(),
      values: ["A", "B", "C"],
    }),
    varieties: List.filled_by(@rows().size, at => Variety {
      name: Name("V{at}"),
      profile: @rows()[at].map(cell => cell.map(value => Value(value))),
    }),
  }
}

pub fn World.sample(self) -> Sample {
  var entered = Sample(@reference().markers)
  for marker, column in @columns { entered.record(marker, column.found) }
  entered
}

// The rest is a plain model, which calls none of the program's rules.
pub fn World.conflicts(self, variety: Int) -> Int {
  var count = 0
  for marker, column in @columns {
    known = @rows()[variety][marker] else continue
    if column.found is some(found) and found != known { count += 1 }
  }

  count
}

pub fn World.with_conflicts(self, fewest: Int, most: Int) -> List<Size> {
  var found = List<Size>()
  for count in fewest..=most {
    for variety in 0..@rows().size {
      if @conflicts(variety) == count { found.push(variety) }
    }
  }

  found
}
