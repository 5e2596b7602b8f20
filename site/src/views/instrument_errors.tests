import test_tabs { BrowserTab, css, open_tab }
import ../steps { enter_declination, enter_error, gap, headline, import_legs, square_with }

with test_tabs

fn errors(tab: BrowserTab) -> List<Text> {
  ["Tape", "Compass", "Clino", "Station"].map(name => tab.value("{name} error"))
}

fn expected(tab: BrowserTab) -> List<Text> { tab.texts(css("figcaption span")) }

test "a gap is no longer a blunder if the instruments could explain it" {
  tab = open_tab("/")
  enter_error(tab, "Compass", "3")
  expect headline(tab) == "The loop closes" and tab.count(css(".suspects")) == 0
  expect expected(tab) == ["Within the 5.60 m expected", "Within the 0.98 m expected"]
  tab.click("Undo")
  expect headline(tab) == "Suspect the bearing of A6 → A7"
}

test "each field sets its own error" {
  tab = open_tab("/")
  for (name, text) in [("Tape", "0.1"), ("Compass", "0,2"), ("Clino", "0.3"), ("Station", "0.4")] {
    enter_error(tab, name, text)
  }

  expect errors(tab) == ["0.1", "0.2", "0.3", "0.4"]
  expect expected(tab) == ["Beyond the 3.26 m expected", "Within the 2.28 m expected"]
}

test "a kind of survey sets all four" {
  tab = open_tab("/")
  expect tab.attribute("Careful", "aria-pressed") == "true"
  tab.click("Rough")
  expect errors(tab) == ["0.25", "2", "1.5", "0.25"]
  tab.click("Laser")
  expect errors(tab) == ["0.01", "0.5", "0.25", "0.03"]
}

test "an error that can't be right is turned down, with the reason" {
  tab = open_tab("/")
  enter_error(tab, "Clino", each("", "-1", "10.5", "a bit"))
  expect errors(tab) == ["0.05", "0.75", "0.5", "0.05"]
  expect tab.has_text(css(".instruments"), "The clino error has to be a number from 0 to 10")
}

test "an error's refusal and the declination's show at once, and a kit clears only the error's" {
  tab = open_tab("/")
  enter_error(tab, "Clino", "10.5")
  enter_declination(tab, "200")
  refusals: List<Text> = [
    "The declination has to be a number from -180 to 180, with up to three decimals, so it wasn't changed.",
    "The clino error has to be a number from 0 to 10, so it wasn't changed.",
  ]
  expect tab.texts(css(".notebook [role=alert]")) == refusals
  tab.click("Rough")
  expect tab.texts(css(".notebook [role=alert]")) == refusals[..1]
  expect tab.value("Clino error") == "1.5" and tab.value("Declination") == "0"
}

test "feet change what the lengths mean, and convert a kit's errors but nothing that was typed" {
  tab = open_tab("/")
  tab.type("Unit of length", "feet")
  expect gap(tab) == "5.22 ft" and tab.value("Length, leg 1") == "11.27"
  expect errors(tab) == ["0.16", "0.75", "0.5", "0.16"]
  expect not tab.screen().contains(" m ") and tab.texts(css("#plan .scale-bar")) == ["5 ft"]

  enter_error(tab, "Tape", "0.1")
  tab.type("Unit of length", "meters")
  expect errors(tab) == ["0.1", "0.75", "0.5", "0.05"]
}

test "a typed error doesn't keep the others from being converted, and get a good loop accused" {
  tab = open_tab("/")
  enter_error(tab, "Compass", "0.5")
  tab.type("Unit of length", "feet")
  import_legs(tab, square_with(["A B 10.9 000 0"]))
  expect headline(tab) == "The loop closes" and gap(tab) == "0.90 ft"
  expect errors(tab) == ["0.16", "0.5", "0.5", "0.16"]

  enter_error(tab, "Tape", "0.1")
  tab.type("Unit of length", "meters")
  expect errors(tab) == ["0.1", "0.5", "0.5", "0.05"]
}
