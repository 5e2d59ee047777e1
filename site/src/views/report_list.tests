import test_tabs { BrowserTab, css }
import ../pages { busy_day, go_to, open_sheet }
import ../rules/fixtures { march, sheet_of }

with test_tabs

fn drop_file(tab: BrowserTab, text: Str) {
  tab.add_file("calls.csv", "text/csv", text.bytes)
  tab.drop_files(css(".page"), ["calls.csv"])
}

test "the page's own example of a file can be imported, and only counts once" {
  tab = open_sheet(sheet_of([]))
  go_to(tab, "Reports")
  text = tab.texts(css("code")).join("\n")
  drop_file(tab, text)
  expect tab.is_visible("Added 1 report.")
  drop_file(tab, text)
  expect tab.is_visible("Added 0 reports, and skipped 1 already here.")
  expect tab.texts(css("tbody td")).join("|")
    == "Fir St at 7th Ave|#1|F7|70 kg|Mar 1, 2027|Not in a run"
}

test "one bad row stops the file, and is named" {
  tab = open_sheet(sheet_of([]))
  go_to(tab, "Reports")
  drop_file(tab, "{tab.texts(css("code")).join("\n")}\nZ9,street,60,8,2027-03-05,")
  expect tab.has_text(css(".notice"), "line 3") and tab.has_text(css(".notice"), "from A1 to L16")
  expect tab.is_visible("There are no reports yet.") and tab.is_disabled("Undo")
}

test "the list can be searched, and the export leaves out what's repaired" {
  var sheet = busy_day()
  for id in 1..=3 { sheet.set_repaired(id, march(1)) }
  tab = open_sheet(sheet)
  go_to(tab, "Reports")
  tab.type("Search", "9th")
  tab.click("Export open reports")
  expect tab.texts(css(".plan")) == ["Repaired today"]
  expect tab.downloads()[0].text().lines()[1..] == ["C3,street,100,5,2027-03-02,"]
}
