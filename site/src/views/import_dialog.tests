import test_tabs { BrowserTab, css, open_tab, role }
import ../steps {
  detail, download, dropped_zero_legs, entries, gap, headline, import_legs, square, square_with,
  stations,
}

with test_tabs

const triangle = "A B 30.0 000 0\nB C 40.0 270 0\nA C 50.0 053 0"

test "pasted legs are judged like any others" {
  tab = open_tab("/")
  tab.click("Import")
  tab.type("Legs", triangle)
  tab.click("Use these legs")
  expect headline(tab) == "Suspect the bearing of B → C" and gap(tab) == "79.93 m"
  expect tab.count(role(:dialog)) == 0
}

test "text that can't be read stays in the dialog, and replaces nothing" {
  tab = open_tab("/")
  tab.type("Length, leg 1", "11.3")
  tab.click("Import")
  expect tab.is_visible("These will replace the loop that you have now.")
  tab.type("Legs", "{triangle}\nC D 4")
  tab.click("Use these legs")
  expect tab.has_text(css("dialog"), "Line 4 isn't a leg.") and tab.value("Legs").ends_with("C D 4")
  tab.click("Cancel")
  expect tab.value("Length, leg 1") == "11.3"
}

test "corrected readings can be downloaded, and opened again" {
  tab = open_tab("/")
  tab.click("Accept 114 as the bearing of A6 → A7")
  corrected = entries(tab, 10)
  tab.add_file("loop.csv", "text/csv", download(tab, "Download").body)
  tab.click("New loop")
  tab.click("Import")
  tab.type(css("input[type=file]"), "loop.csv")
  tab.click("Use these legs")
  expect entries(tab, 10) == corrected and gap(tab) == "0.17 m"
}

test "legs that are typed into the dialog outlast a stray Escape" {
  tab = open_tab("/")
  tab.click("Import")
  tab.type("Legs", triangle)
  tab.press("escape")
  tab.click("Import")
  expect tab.value("Legs") == triangle
}

type Exit = escape | click_outside | cancel | use_the_legs

test "however the dialog is left, its legs are either in the notebook or still in the dialog" {
  tab = open_tab("/")
  tab.click("Import")
  tab.paste("Legs", triangle)
  exit = Exit.all[each(0..4)]
  match exit {
    :escape => tab.press("escape")
    :click_outside => {
      tab.point_at(css("dialog"), -20.0, -20.0)
      tab.pointer_down()
      tab.pointer_up()
    }
    :cancel => tab.click("Cancel")
    :use_the_legs => tab.click("Use these legs")
  }

  expect tab.count(role(:dialog)) == 0
  expect tab.value("From, leg 1") == if exit == :use_the_legs { "A" } else { "A1" }
  tab.click("Import")
  expect tab.value("Legs") == if exit == :use_the_legs { "" } else { triangle }
}

fn under(headings: Text) -> List<Text> { [headings] + dropped_zero_legs }

fn refusal(tab: BrowserTab) -> Text { tab.texts(css("dialog [role=alert]")).join("") }

test "lengths in feet are refused until feet are chosen, and then the same text is taken" {
  set_time_limit(120s)
  tab = open_tab("/")
  import_legs(tab, under("from,to,Length (FT),bearing,slope"))
  expect refusal(tab)
    == "Line 1 has the heading “Length (FT)”, but the page is in meters. Choose feet first, and then import this again."
  tab.click("Cancel")
  expect gap(tab) == "5.22 m"
  tab.type("Unit of length", "feet")
  tab.click("Import")
  tab.click("Use these legs")
  expect gap(tab) == "0.85 ft" and entries(tab, 1) == ["A", "B", "2.9", "072", "2"]
}

test "a unit that the page doesn't have is refused, and the loop and the text are kept" {
  set_time_limit(120s)
  tab = open_tab("/")
  (readings, heading, advice) = each(
    ("length,bearing,gradient (%)", "gradient (%)", "a slope has to be in degrees"),
    ("length,bearing [grads],slope", "bearing [grads]", "a bearing has to be in degrees"),
    ("length (cm),bearing,slope", "length (cm)", "a length has to be in meters"),
  )
  lines = under("from,to,{readings}")
  import_legs(tab, lines)
  expect refusal(tab) == "Line 1 has the heading “{heading}”, but {advice}."
  expect tab.value("Legs") == lines.join("\n")
  tab.click("Cancel")
  expect gap(tab) == "5.22 m" and tab.is_disabled("Undo")
}

test "headings that name the page's own units are taken" {
  tab = open_tab("/")
  import_legs(tab, under("from,to,tape (metres),compass (°),clino (deg)"))
  expect gap(tab) == "0.85 m" and tab.count(css(".entry")) == 20
}

test "the readings' download names their unit, and imports to the same readings" {
  set_time_limit(120s)
  tab = open_tab("/")
  (unit, headings) = each(
    ("meters", "from,to,length (m),bearing,slope"),
    ("feet", "from,to,length (ft),bearing,slope"),
  )
  tab.type("Unit of length", unit)
  import_legs(tab, dropped_zero_legs)
  imported = entries(tab, 4)
  file = download(tab, "Download")
  expect file.body.starts_with("\u{feff}{headings}\r\n")

  tab.type("Length, leg 1", "3")
  import_legs(tab, [file.text()])
  expect entries(tab, 4) == imported and tab.count(css(".entry")) == 20
}

fn square_separated_by(separator: Str) -> List<Text> {
  square.map(leg => leg.replace(" ", separator))
}

test "with semicolons, headings that begin with a blank are refused, and the loop and the text stay" {
  set_time_limit(120s)
  tab = open_tab("/")
  (headings, line) = each(
    (";;Length (ft);Bearing;Slope", 1),
    (";;Bearing;Length;Slope", 1),
    ("From;To;Length;Bearing;Slope\n;;(ft);(deg);(deg)", 2),
  )
  lines = [Text(headings)] + square_separated_by(";")
  import_legs(tab, lines)
  expect refusal(tab)
    == "Line {line} looks like headings, but not from, to, length, bearing and slope in that order."
  expect tab.value("Legs") == lines.join("\n")
  tab.click("Cancel")
  expect gap(tab) == "5.22 m" and tab.is_disabled("Undo")
}

test "with semicolons, an unfinished leg is kept and pointed out" {
  tab = open_tab("/")
  import_legs(tab, ["A;B;10;000;0", ";C;;090;0", "C;D;10;180;0", "D;A;10;270;0"])
  expect tab.count(css(".entry")) == 20 and detail(tab) == "Leg 2 needs a station at each end."
}

test "comments and blank rows aren't legs" {
  set_time_limit(120s)
  tab = open_tab("/")
  lines = each(
    [Text("; by the pool")] + square_separated_by(";") + [";;;;"],
    square_separated_by(",") + [",,,,"],
    [Text("; wet; cold; tight; muddy")] + square,
  )
  import_legs(tab, lines)
  expect tab.count(css(".entry")) == 20
  expect headline(tab) == "The loop closes" and gap(tab) == "0.00 m"
}

test "Survex legs that mix spaces and tabs are read rightly, with or without a comment" {
  tab = open_tab("/")
  import_legs(tab, [
    "1 2\t10.00\t045\t+05\t; by the pool",
    "2\t3\t10.00 135 0\t\t; wet",
    "3 4\t10.00\t225\t-05",
    "4 1\t10.00\t315\t0",
  ])
  expect headline(tab) == "The loop closes" and gap(tab) == "0.00 m"
  expect stations(tab)[1..3] == ["2 7.04 7.04 0.87 0.00", "3 14.12 -0.03 0.87 0.00"]
}

test "five words with four tabs and no comment are a spreadsheet's row" {
  tab = open_tab("/")
  import_legs(tab, ["Big Room\tPit 1\t10\t000\t"])
  expect entries(tab, 1) == ["Big Room", "Pit 1", "10", "000", ""]
  expect detail(tab) == "Leg 1: The slope is missing."
}

test "a row of six cells with one blank is closed up if it has tabs, and is otherwise refused" {
  tab = open_tab("/")
  separator = each("\t", ",", ";")
  lines = square_with(["A B 10 000 0", "B C 10  090 0"])
  import_legs(tab, lines.map(line => line.replace(" ", separator)))
  if separator == "\t" {
    expect headline(tab) == "The loop closes" and gap(tab) == "0.00 m"
  } else {
    expect refusal(tab) == "Line 2 isn't a leg. It should have just those five columns."
  }
}

test "a heading may have another usual name, and is known by its beginning alone" {
  tab = open_tab("/")
  import_legs(tab, [Text("start,end,distance,azimuth,inclination")] + square_separated_by(","))
  expect headline(tab) == "The loop closes" and gap(tab) == "0.00 m"
  import_legs(tab, ["from,to,length,bearing backsight,slope backsight", "A,B,10,180,-20"])
  expect entries(tab, 1) == ["A", "B", "10", "180", "-20"]
}

test "text with no legs, or with a Survex command, is refused with the reason" {
  tab = open_tab("/")
  import_legs(tab, ["; only a note"])
  expect refusal(tab) == "There are no legs here yet."
  tab.type("Legs", "A B 10 000 0\n*units tape feet")
  tab.click("Use these legs")
  expect refusal(tab)
    == "Line 2 is a Survex command, which could change what the numbers mean. Paste just the legs."
}

test "a file that isn't UTF-8 is refused, and what was typed stays" {
  tab = open_tab("/")
  tab.add_file("latin.txt", "text/plain", [65, 246, 10])
  tab.click("Import")
  tab.type("Legs", "A B 10 000 0")
  tab.type(css("input[type=file]"), "latin.txt")
  expect refusal(tab) == "That file couldn't be read as text."
  expect tab.value("Legs") == "A B 10 000 0"
}
