// Steps and questions that the page tests share.
import test_tabs { BrowserTab, css, role }

pub fn headline(tab: BrowserTab) -> Text { tab.texts(css(".verdict h2")).join("") }

pub fn open_example(tab: BrowserTab, label: Str) {
  tab.click("Examples")
  tab.click(role(:menuitem, label))
}

pub fn gap(tab: BrowserTab) -> Text { tab.texts(css(".figure strong")).join("") }

pub fn detail(tab: BrowserTab) -> Text { tab.texts(css(".verdict [role=status] p")).join("") }

// What's in each field of the first legs, a row at a time.
pub fn entries(tab: BrowserTab, legs: Int) -> List<Text> {
  columns = ["From", "To", "Length", "Bearing", "Slope"]
  List.filled_by(legs * 5, i => tab.value("{columns[i % 5]}, leg {i / 5 + 1}"))
}

pub fn type_leg(tab: BrowserTab, leg: Int, length: Str, bearing: Str, slope: Str) {
  for (column, text) in [("Length", length), ("Bearing", bearing), ("Slope", slope)] {
    tab.type("{column}, leg {leg}", text)
    tab.press("enter")
  }
}

pub fn act_on_leg(tab: BrowserTab, leg: Int, action: Str) {
  tab.click("Actions for leg {leg}")
  tab.click(role(:menuitem, action))
}

pub fn import_legs(tab: BrowserTab, lines: [Text]) {
  tab.click("Import")
  tab.paste("Legs", lines.join("\n"))
  tab.click("Use these legs")
}
