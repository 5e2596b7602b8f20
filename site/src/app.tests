// What holds of the page as a whole. Each part has its tests beside it.
import test_tabs { css, open_tab }
import ./steps { download, gap, headline, import_legs }

with test_tabs

test "README.md's example runs as shown, with a download at each stage" {
  tab = open_tab("/")
  import_legs(tab, ["A B 10 000 0", "B C 10 090 0", "C A 14.14 045 0"])
  expect headline(tab) == "Suspect the bearing of C → A" and gap(tab) == "28.28 m"
  expect tab.texts(css(".suspects .is-previewed :is(.what strong, del, ins)"))
    == ["Reversed bearing", "045", "225"]
  readings = download(tab, "Download")
  expect readings.name == "readings.csv" and readings.text().ends_with("\r\nC,A,14.14,045,0\r\n")
  list = download(tab, "Download the list")
  expect list.name == "resurvey.csv"
    and list.text().lines()[1..] == ["C,A,bearing,deg,045,225.0,0.00"]

  tab.click("Accept 225 as the bearing of C → A")
  expect headline(tab) == "The loop closes" and gap(tab) == "0.00 m"
  expect tab.texts(css(".entry del")) == ["045"]
  adjusted = download(tab, "Download CSV")
  expect adjusted.name == "stations.csv"
  expect adjusted.text().lines() == [
    "name,east (m),north (m),up (m),moved (m)",
    "A,0.00,0.00,0.00,0.00",
    "B,0.00,10.00,0.00,0.00",
    "C,10.00,10.00,0.00,0.00",
  ]
}

test "the page fits a phone, with no reading cut short" {
  tab = open_tab("/")
  tab.resize(360, 800)
  tab.type("Bearing, leg 6", "141.5")
  expect not tab.overflows_horizontally(css("html"))
  expect not tab.overflows_horizontally("Bearing, leg 6")
  expect not tab.overflows_horizontally("Tape error")
  tab.click("Accept 114.5 as the bearing of A6 → A7")
  expect not tab.overflows_horizontally(css("html"))
}

test "all of the page can be scrolled clear of the toasts" {
  set_time_limit(120s)
  tab = open_tab("/")
  tab.resize(each(360, 800, 1280), 800)
  for _ in 0..3 {
    tab.click("Accept 114 as the bearing of A6 → A7")
    tab.click("Undo")
  }

  tab.scroll_by(css(".masthead"), 0.0, 5000.0)
  (main, toasts) = (tab.bounding_box(css("main")), tab.bounding_boxes(css(".toast")))
  expect toasts.size == 3 and not toasts.any(toast => toast.overlaps(main))
}

test "nothing that's done at random breaks the page" {
  set_time_limit(120s)
  open_tab("/").run_random_steps(150)
}
