// A Session runs the view with no terminal.
import ./reference { Reference }
import ./worlds { grove, table_of }

fn render(edit session: ui.Session, edit screen: Screen) -> tui.Frame {
  session.render((edit provider) => with ui.View = edit provider { show(edit screen) })
}

// Returns the screen after these keys, with each run of spaces made into one.
fn screen_after(keys: Str, known: Reference = grove()) -> Text {
  var screen = Screen(App(known)), session = ui.Session.new((80, 24))
  session.send_keys(keys, uses_alt: false)
  frame = render(edit session, edit screen)
  frame.text().lines().map(line => line.words().list().join(" ")).join("\n")
}

test "every variety starts as a match, and look-alikes name each other" {
  shown = screen_after("")
  expect shown.contains("5 of 5 varieties match.")
  expect shown.contains("● match Birch inseparable from Beech")
  expect shown.contains("● match Beech inseparable from Birch")
}

test "a large tie is counted in the headline, and listed in full below" {
  shown = screen_after("", table_of("v,M1\nV1,A\nV2,A\nV3,A\nV4,A\nV5,A\nV6,"))
  expect shown.contains("No available marker can separate these: V1, V2, V3, V4 and 2 more.")
  expect shown.count("● match") == 6
}
