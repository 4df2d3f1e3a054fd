import random
import ./driver { Terminal, roomy }
import ./name { Name }
import ./drawn_tables { draw_table }
import ./worlds { app_of }

const base_pairs = Scoring { has_bases: true, is_in_pairs: true }

fn refusal(text: Str) -> Text {
  _ = parse(text) catch e { return e.message }
  "accepted"
}

test "a table has markers, costs, varieties and blanks" {
  loaded = parse("variety,M1,M2\ncost,2.5,Unavailable\nAsh,104,G/A\nBirch,98,\n")
  expect loaded.markers == [
    Marker { name: Name("M1"), cost: 2.5, values: ["98", "104"] },
    Marker { name: Name("M2"), cost: none, values: ["A/G"], scoring: base_pairs },
  ]
  expect loaded.varieties == [
    Variety { name: Name("Ash"), profile: [1, 0] },
    Variety { name: Name("Birch"), profile: [0, none] },
  ]
}

test "without a row of costs, every marker costs 1" {
  expect parse("variety,M1\nAsh,A").markers[0].cost == 1
}

test "the costs may come last, and name their unit" {
  loaded = parse("variety,M1\nCosta,A\nCost (EUR),0")
  expect loaded.markers[0].cost == 0 and loaded.varieties.map(each => each.name.seen) == ["Costa"]
}

test "a row has the costs exactly if its name's first word is cost or costs" (ending: Text) {
  word = each("cost", "Costs", "COST", "cOsTs")
  rest = ending.replace("\"", "")
  for next in " /(_-.:,;*€·".chars {
    loaded = parse("variety,M1\n\"{word}{next}{rest}\",7\nAsh,A")
    expect loaded.markers[0].cost == 7 and loaded.varieties.size == 1
  }

  for next in "aZ2éśя٣".chars {
    loaded = parse("variety,M1\n\"{word}{next}{rest}\",7\n{next} {word},A")
    expect loaded.markers[0].cost == 1 and loaded.varieties.size == 2
  }
}

test "a spreadsheet's export is read" {
  loaded = parse("\u{feff}Sorte;M1;M2\r\ncost;1,25;3\r\n\"Ash; late\"; A ;B\r\n;;\r\n")
  expect loaded.markers[0]
    == Marker { name: Name("M1"), cost: 1.25, values: ["A"], scoring: base_pairs }
  expect loaded.varieties == [Variety { name: Name("Ash; late"), profile: [0, 0] }]
  expect parse("\tM1\tM2\nAsh\t\tB\n").varieties[0].profile == [none, 0]
}

test "bars in markers' names and in genotypes don't divide the cells" {
  loaded = parse("variety,1001|F|0-12,1002|F|0-7\nAsh,A|G,C|C\nOak,G|A,C|T")
  expect loaded.markers.map(marker => marker.values) == [["A/G"], ["C", "C/T"]]
}

type Bars = Int where 0 <= it <= 3

test "any number of bars in a name or a genotype leaves each cell in its column" (
  first: (Bars, Bars),
  others: List<(Bars, Bars)>,
) {
  separator = each(",", ";", "\t")
  var names = List<Text>(), cells = List<Text>()
  for at, (in_name, in_cell) in [first] + others {
    names.push("M{at}{"|F".repeat(in_name)}")
    cells.push("98{"|98".repeat(in_cell)}")
  }

  loaded = parse("variety,{names.join(",")}\nAsh,{cells.join(",")}".replace(",", separator))
  expect loaded.markers == names.map(name => Marker { name: Name(name), cost: 1, values: ["98"] })
}

test "bars do divide the cells if nothing else does" {
  expect parse("variety|M1|Height, cm\nAsh|A|90").markers.map(marker => marker.name.seen)
    == ["M1", "Height, cm"]
  expect parse("variety|M1\nAsh|A").markers[0].values == ["A"]
}

test "fragment sizes are in order, both within a genotype and in a marker's values" {
  loaded = parse("variety,M1\nAsh,98/104\nElm,100\nOak,98\nYew,99/98")
  expect loaded.markers[0].values == ["98", "98/99", "98/104", "100"]
}

test "any genotypes of fragment sizes are offered in numerical order" (
  first: (u8, u8),
  others: List<(u8, u8)>,
) {
  pairs = [first] + others
  var text = "variety,M1"
  for at, (a, b) in pairs { text.add("\nV{at},{a}/{b}") }

  var in_order = pairs.map(((a, b)) => (min(a, b), max(a, b))).sorted()
  in_order.dedup()
  expect parse(text).markers[0].values
    == in_order.map(((low, high)) => if low == high { "{low}" } else { "{low}/{high}" })
}

test "a cell that looks blank is blank" {
  cell = each("\u{200b}", " \u{feff} ", "NA\u{200e}", "\u{2013}", "\u{2014}")
  expect parse("variety,M1\nAsh,{cell}\nElm,A").varieties[0].profile == [none]
}

test "cells that look the same are one value" {
  (plain, odd) = each(
    ("A", "A\u{200b}"),
    ("dor\u{e9}", "dore\u{301}"),
    ("pale red", "pale\u{a0} red"),
    ("pale red", "\"pale\nred\""),
    ("+/-", "\u{2212}/+"),
  )
  expect parse("variety,M1\nAsh,{plain}\nElm,{odd}").markers[0].values == [Text(plain)]
}

test "a table that can't be trusted is refused, with the reason" {
  expect refusal("") == "the table is empty"
  expect refusal("variety\nAsh") == "line 1: the header names no markers"
  expect refusal("variety,M1\ncost,1") == "the table has no varieties"
  expect refusal("variety,M1,\nAsh,A,B") == "line 1: column 3 has no marker name"
  expect refusal("variety,M1,m1\nAsh,A,B") == "line 1: m1 is listed twice"
  expect refusal("variety,M1\nAsh,A\n\nASH,B") == "line 4: ASH is listed twice"
  expect refusal("variety,M1\nÖland,A\nöland,B") == "line 3: öland is listed twice"
  expect refusal("variety,M1\n\u{a0},A") == "line 2: the variety has no name"
  expect refusal("variety,M1\n,A") == "line 2: the variety has no name"
  expect refusal("variety,M1,M2\nAsh,A") == "line 2: expected 3 cells, but found 2"
  expect refusal("variety,M1\nAsh,A,B") == "line 2: expected 2 cells, but found 3"
  expect refusal("variety,M1\ncost,1\ncosts,2\nAsh,A") == "line 3: the costs are given twice"
  expect refusal("variety,M1,M2\nCost per test,9,2\nCosta,A,C\nPrice,G,T\ncost,1,1")
    == "line 5: the costs are given twice"
  expect refusal("variety,M1\n\"Ash,A") == "line 2: a quote isn't closed"
}

test "a cost isn't guessed" {
  cost = each("", "-1", "cheap", "0.00001", "99999999999999999999", "\"1,000\"")
  expect refusal("variety,M1\ncost,{cost}\nAsh,A").starts_with("line 2: the cost of M1 must be")
}

fn cost_between(separator: Str, cell: Str) -> Cost? {
  loaded = parse("variety{separator}M1\ncost{separator}{cell}\nAsh{separator}A") catch _ {
    return none
  }

  loaded.markers[0].cost
}

type Thousands = Int where 1000 <= it <= 999_999

test "a cost with a point for thousands is refused, and both of the ways offered are read" (
  amount: Thousands,
) {
  with_comma = amount.with_commas()
  with_point = with_comma.replace(",", ".")
  message = refusal("variety;M1\ncost;{with_point}\nAsh;A")
  expect message.contains(" as {amount} ") and message.contains(" as {with_comma} ")
  expect cost_between(";", "{amount}")?.units == amount * 10_000
  expect cost_between(";", with_comma)?.units == amount * 10
  expect cost_between(each(",", "\t"), with_point)?.units == amount * 10
  expect cost_between(";", with_point + each(",50", ".000")) is none
}

test "a point that can't mark thousands is a decimal point" {
  whole = each("", "0", "01", "1", "12", "999", "1000")
  fraction = each("", "5", "50", "500", "5000", "5e1")
  cell = "{whole}.{fraction}"
  if cell is "1.500" | "12.500" | "999.500" { return }
  expect cost_between(";", cell) == cost_between(",", cell)
}

test "the row of costs may say what they are for, and Costa and Price are varieties" {
  terminal = Terminal(
    app_of("variety,M1,M2\n{each("Cost per test", "COSTS/sample")},9,2\nCosta,A,C\nPrice,G,T"),
    roomy,
  )
  expect terminal.top_lines()[0] == "2 of 2 varieties match."
  expect terminal.rows("Next test, best first")[1..] == ["M2 2 1 of 1 pair", "M1 9 1 of 1 pair"]
}

test "a cost that can only be read one way is ranked by that" {
  (separator, cost, ranked) = each(
    (";", "1200", ["M2 50", "M1 1200"]),
    (";", "1,200", ["M1 1.2", "M2 50"]),
    (";", "1.20", ["M1 1.2", "M2 50"]),
    (";", "0.125", ["M1 0.125", "M2 50"]),
    (",", "1.200", ["M1 1.2", "M2 50"]),
    ("\t", "1.200", ["M1 1.2", "M2 50"]),
  )
  terminal = Terminal(
    app_of("variety;M1;M2\ncost;{cost};50\nAsh;A;C\nOak;G;T".replace(";", separator)),
    roomy,
  )
  expect terminal.rows("Next test, best first")[1..] == ranked.map(row => "{row} 1 of 1 pair")
}

test "however a table is spelled, each cell is read as it was meant" (seed: u32) {
  var rng = random.new(seed)
  drawn = draw_table(edit rng)
  loaded = parse(drawn.text)
  expect loaded.markers.map(
    marker => (marker.name.seen, marker.cost.map(cost => cost.units), marker.values)
  )
    == drawn.markers.map(
      marker => (marker.name, marker.tenths.map(tenths => tenths * 1000), marker.values)
    )
  expect loaded.varieties.map(variety => variety.name.seen)
    == drawn.varieties.map(variety => variety.name)
  for at, variety in drawn.varieties {
    for column, cell in variety.cells {
      value = loaded.varieties[at].profile[column]
      expect value.map(position => loaded.markers[column].values[position]) == cell
    }
  }
}
