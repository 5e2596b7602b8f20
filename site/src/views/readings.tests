import test_tabs { BoundingBox, BrowserTab, css, open_blank_tab, open_tab }
import ../steps { act_on_leg, detail, entries, gap, headline, import_legs, mark_leg, type_leg }

with test_tabs

test "a loop is typed in with the Enter key, and judged once it's finished" {
  tab = open_tab("/")
  tab.click("New loop")
  expect tab.is_focused("Length, leg 1") and detail(tab) == "Leg 1: The length is missing."
  type_leg(tab, 1, "30.0", "000", "0")
  type_leg(tab, 2, "40.0", "270", "0")
  expect tab.is_focused("Length, leg 3") and headline(tab) == "Not a loop yet"
  tab.type("To, leg 3", "1")
  type_leg(tab, 3, "50.0", "233", "0")
  expect tab.count(css(".entry")) == 15
  expect headline(tab) == "Suspect the bearing of 2 → 3" and gap(tab) == "79.93 m"
}

test "looking through the suspects leaves every reading as it was typed" {
  tab = open_tab("/")
  tab.type("Length, leg 2", " 9,170")
  typed = entries(tab, 10)
  for rank in 1..=4 { tab.click(css(".suspects li:nth-child({rank}) .pick")) }
  expect entries(tab, 10) == typed and typed[7] == " 9,170"
  expect tab.attribute(css(".is-suspect input"), "aria-label") == "Length, leg 7"
}

test "accepting changes one field, and shows what it held crossed out" {
  tab = open_tab("/")
  var expected = entries(tab, 10)
  expected[5 * 5 + 3] = "114"
  tab.click("Accept 114 as the bearing of A6 → A7")
  expect entries(tab, 10) == expected and tab.texts(css(".entry del")) == ["141"]
  tab.type("Bearing, leg 6", "115")
  expect tab.count(css(".entry del")) == 0
}

test "a bad reading is marked and kept, and stops the verdict until it's mended" {
  tab = open_tab("/")
  tab.type("Slope, leg 4", "-122")
  tab.focus("From, leg 1")
  expect detail(tab) == "Leg 4: The slope has to be from -90 to +90."
  expect tab.value("Slope, leg 4") == "-122"
    and tab.attribute("Slope, leg 4", "aria-invalid") == "true"
  expect tab.count(css(".suspects")) == 0 and tab.count(css("#plan .station")) == 4
  tab.type("Slope, leg 4", "-22")
  expect gap(tab) == "5.22 m"
}

test "a leg that's removed breaks the loop, and one that's inserted mends it" {
  tab = open_tab("/")
  act_on_leg(tab, 3, "Remove this leg")
  expect detail(tab) == "Leg 3 has to lead on from A3 to a new station, or back to A1."
  act_on_leg(tab, 2, "Insert a leg below")
  expect tab.is_focused("To, leg 3")
  tab.type("To, leg 3", "A4")
  type_leg(tab, 3, "11.15", "053", "-08")
  expect gap(tab) == "5.22 m"
}

test "the page says what to do when the last leg has gone" {
  tab = open_tab("/")
  tab.click("New loop")
  act_on_leg(tab, 1, "Remove this leg")
  expect detail(tab) == "Add the first leg, or try an example."
  tab.click("Add a leg")
  expect entries(tab, 1) == ["1", "2", "", "", ""]
}

test "Undo takes back all the typing in one field at a time" {
  tab = open_tab("/")
  for text in ["1", "12", "12.5"] { tab.type("Length, leg 1", text) }
  tab.press("down")
  expect tab.is_focused("Length, leg 2")
  tab.type("Length, leg 2", "7")
  tab.click("Undo")
  expect tab.value("Length, leg 1") == "12.5" and tab.value("Length, leg 2") == "9.17"
  tab.click("Undo")
  expect tab.value("Length, leg 1") == "11.27" and tab.is_disabled("Undo")
}

test "what a crossed-out reading means can be found out without a mouse" {
  tab = open_tab("/")
  hint = "A crossed-out reading is what was typed, before it was corrected."
  expect not tab.is_visible(hint)
  tab.click("Accept 114 as the bearing of A6 → A7")
  expect tab.is_visible(hint)
}

fn expect_whole_table(tab: BrowserTab) {
  expect not tab.overflows_horizontally(css(".entry input"))
  expect not tab.overflows_horizontally(css(".entry"))
  expect not tab.overflows_horizontally(css("html, .notebook, .readings"))

  // A field's text is on a line across its middle, which is at most 19 pixels high.
  lines = tab.bounding_boxes(css(".entry input"))
    .map(field => BoundingBox { ..field, y: field.y + (field.height - 19.0) / 2.0, height: 19.0 })
  texts = lines
    + if tab.count(css(".entry del")) > 0 { tab.bounding_boxes(css(".entry del")) } else { [] }
  expect not tab.bounding_boxes(css(".tick")).any(tick => texts.any(text => text.overlaps(tick)))
}

test "a laser's readings show whole, and clear of their ticks" {
  set_time_limit(120s)
  tab = open_tab("/")
  import_legs(tab, ["AB12 AB13 110.255 180.725 -12.255", "AB13 AB14 10.25 180.72 -12.25"])
  mark_leg(tab, 1)
  for width in [360, 390, 768, 1280] {
    tab.resize(width, 800)
    expect_whole_table(tab)
  }
}

test "at any width, seven characters of a reading and four of a name show whole, in any state" {
  set_time_limit(120s)
  tab = open_blank_tab()
  if each(false, true) { tab.add_touch_screen() }
  tab.visit("/")

  // These names have the widest letters of their scripts. The first and last bearings are wrong.
  import_legs(tab, [
    "WWWW שששש 110.255 180.000 +00.000",
    "שששש 洞窟入口 1000.00 090.00° −00.000",
    "洞窟入口 ЖЖЖЖ 0110,25 180.000 -00.000",
    "ЖЖЖЖ WWWW 0001000 207.000 +000000",
  ])
  mark_leg(tab, 3)
  tab.click(css(".suspects li:first-child > button", text: "Accept"))
  tab.click(css(".suspects li:first-child .pick"))
  for leg in [2, 4] { mark_leg(tab, leg) }
  expect tab.count(css(".is-marked del")) == 1 and tab.count(css(".is-suspect")) == 1

  // The layout is tightest just before or after it changes.
  for width in [
    360, 375, 390, 414, 480, 481, 500, 528, 529, 560, 640, 768, 1119, 1120, 1280, 1920,
  ] {
    tab.resize(width, 800)
    expect_whole_table(tab)
  }
}
