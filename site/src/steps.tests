// Steps and questions that the page tests share.
import test_tabs { BrowserTab, css, role }

pub fn headline(tab: BrowserTab) -> Text { tab.texts(css(".verdict h2")).join("") }

pub fn open_example(tab: BrowserTab, label: Str) {
  tab.click("Examples")
  tab.click(role(:menuitem, label))
}

pub fn gap(tab: BrowserTab) -> Text { tab.texts(css(".figure strong")).join("") }
