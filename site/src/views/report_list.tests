import json
import test_tabs { BrowserTab, css }
import ../pages { busy_day, choose, go_to, open_sheet, wait_until }
import ../rules/fixtures { march, sheet_of }

with test_tabs

// A file's name, and what it holds.
type Dropped = (Text, List<u8>)

fn drop_together(tab: BrowserTab, files: [Dropped]) {
  for (name, bytes) in files { tab.add_file(name, "text/csv", bytes) }
  tab.drop_files(css(".page"), files.map(file => file.0))
}

fn drop_file(tab: BrowserTab, text: Str) { drop_together(tab, [("calls.csv", concat([text]))]) }

test "the page's own example of a file can be imported, and only counts once" {
  tab = open_sheet(sheet_of([]))
  go_to(tab, "Reports")
  text = tab.texts(css("code")).join("\n")
  drop_file(tab, text)
  expect tab.is_visible("Added 1 report.")
  drop_file(tab, text)
  expect tab.is_visible("Added 0 reports, and skipped 1 already here or imported before.")
  expect tab.texts(css("tbody td")).join("|")
    == "Fir St at 7th Ave|#1|F7|70 kg|Mar 1, 2027|Not in a run"
}

test "one bad row stops the file, and is named" {
  tab = open_sheet(sheet_of([]))
  go_to(tab, "Reports")
  drop_file(tab, "{tab.texts(css("code")).join("\n")}\nZ9,street,60,8,2027-03-05,")
  expect tab.has_text(css(".notice"), "line 3") and tab.has_text(css(".notice"), "from A1 to L16")
  expect tab.is_visible("There are no reports yet.") and tab.is_disabled("Undo")
}

test "the list can be searched, and the export leaves out what's repaired" {
  var sheet = busy_day()
  for id in 1..=3 { sheet.set_repaired(id, march(1)) }
  tab = open_sheet(sheet)
  go_to(tab, "Reports")
  tab.type("Search", "9th")
  tab.click("Export open reports")
  expect tab.texts(css(".plan")) == ["Repaired today"]
  expect tab.downloads()[0].text().lines()[1..] == ["C3,street,100,5,2027-03-02,"]
}

const header = "position,along,width_cm,depth_cm,promised"

// A file with a usual hole at each of these positions.
fn file_of(positions: [Text]) -> Text {
  "{header}\n{positions.map(position => "{position},street,100,10,2027-03-05").join("\n")}"
}

// Returns what the page then says.
fn import_holes(tab: BrowserTab, positions: [Text]) -> Text {
  go_to(tab, "Reports")
  drop_file(tab, file_of(positions))
  tab.texts(css(".notice span")).join("")
}

test "a report that was corrected, deleted or forgotten isn't imported again" {
  set_time_limit(120s)
  tab = open_sheet(sheet_of([]), at: "23:00")
  expect import_holes(tab, ["A2", "C5", "E9"]) == "Added 3 reports."
  tab.click("Alder St at 2nd Ave")
  tab.click("Correct #1")
  tab.type("Width (cm)", "80")
  tab.click("Save")
  tab.click("Close")
  tab.click("Cedar St at 5th Ave")
  tab.click("Delete #2")
  tab.reload()
  expect import_holes(tab, ["A2", "C5", "E9", "G12"])
    == "Added 1 report, and skipped 3 already here or imported before."
  expect tab.texts(css("tbody td:nth-child(3)")) == ["A2", "E9", "G12"]

  go_to(tab, "Dispatch")
  choose(tab, "#3 Elm St at 9th Ave", "Give to Ana")
  go_to(tab, "Job sheets")
  tab.click("Repaired #3 Elm St at 9th Ave")
  wait_until("00:02")
  go_to(tab, "Setup")
  tab.click("Forget finished repairs")
  expect tab.is_visible("Forgot 1 finished repair from before today.")
  expect import_holes(tab, ["A2", "C5", "E9", "G12"])
    == "Added 0 reports, and skipped 4 already here or imported before."
  expect tab.texts(css("tbody td:nth-child(3)")) == ["A2", "G12"]
}

test "a file is new again after the sheet is cleared or replaced, or its import is undone" {
  (button, answer) = each(("Clear all reports", "Clear"), ("Load the example", "Replace"))
  tab = open_sheet(sheet_of([]))
  expect import_holes(tab, ["A2", "C5", "E9"]) == "Added 3 reports."
  go_to(tab, "Setup")
  tab.click(button)
  tab.click(answer)
  expect import_holes(tab, ["A2", "C5", "E9", "G12"]) == "Added 4 reports."
  tab.click("Undo")
  expect tab.count(css("tbody td", text: "G12")) == 0
  expect import_holes(tab, ["A2", "C5", "E9", "G12"]) == "Added 4 reports."
  expect tab.count(css("tbody td", text: "G12")) == 1
}

test "an import names the columns that it ignored" {
  tab = open_sheet(sheet_of([]))
  go_to(tab, "Reports")
  drop_file(tab, "{header},notes,ward\nA2,street,100,10,2027-03-05,By the curb,4")
  expect tab.texts(css(".notice span")) == ["Added 1 report. Ignored 2 columns: “notes”, “ward”."]
  tab.click("Alder St at 2nd Ave")
  expect tab.texts(css(".job small")) == ["100 cm wide, 10 deep · due Mar 5"]
}

test "a change in an ignored column doesn't make a new row" {
  tab = open_sheet(sheet_of([]))
  go_to(tab, "Reports")
  drop_file(tab, "{header},\nA2,street,100,10,2027-03-05,open")
  tab.click("Alder St at 2nd Ave")
  tab.click("Delete #1")
  drop_file(tab, "{header},\nA2,street,100,10,2027-03-05,closed")
  expect tab.texts(css(".notice span")) == [
    "Added 0 reports, and skipped 1 already here or imported before. Ignored 1 column: one with no heading.",
  ]
}

test "files that are dropped together each get their own result, until the next import" {
  set_time_limit(120s)
  files: List<Dropped> = [
    ("north.csv", file_of(["A2", "M3"]).into_bytes()),
    ("east.csv", concat(["{header},notes\nC2,street,100,10,2027-03-05,Deep"])),
    ("south.csv", file_of(["K2"]).into_bytes()),
  ]
  results: List<Text> = [
    "north.csv · Refused for “position” on line 3: must be from A1 to L16.",
    "east.csv · Added 1 report. Ignored 1 column: “notes”.",
    "south.csv · Added 1 report.",
  ]
  order = each([0, 1, 2], [0, 2, 1], [1, 0, 2], [1, 2, 0], [2, 0, 1], [2, 1, 0])
  tab = open_sheet(sheet_of([]))
  go_to(tab, "Reports")
  drop_together(tab, order.map(i => files[i]))
  expect tab.texts(css(".notice")) == order.map(i => results[i])
  expect tab.texts(css("tbody td:nth-child(3)")).sorted() == ["C2", "K2"]
  for screen in ["Dispatch", "Reports"] { go_to(tab, screen) }
  expect tab.texts(css(".notice")) == order.map(i => results[i])
  drop_file(tab, file_of(["E2"]))
  expect tab.texts(css(".notice")) == ["calls.csv · Added 1 report."]
}

test "files that are dropped together skip each other's rows, and are undone one by one" {
  tab = open_sheet(sheet_of([]))
  go_to(tab, "Reports")
  drop_together(tab, [
    ("east.csv", file_of(["C2"]).into_bytes()),
    ("south.csv", file_of(["C2", "K2"]).into_bytes()),
  ])
  expect tab.texts(css(".notice")) == [
    "east.csv · Added 1 report.",
    "south.csv · Added 1 report, and skipped 1 already here or imported before.",
  ]
  tab.click("Undo")
  expect tab.texts(css("tbody td:nth-child(3)")) == ["C2"]
  tab.click("Undo")
  expect tab.is_visible("There are no reports yet.")
}

test "a hole that's too wide is refused in a sentence that reads cleanly" {
  tab = open_sheet(sheet_of([]))
  go_to(tab, "Reports")
  drop_file(tab, "{header}\nA2,street,400,10,2027-03-05")
  expect tab.texts(css(".notice"))
    == ["calls.csv · Refused for “width_cm” on line 2: A pothole is from 10 to 300 cm across."]
}

// Files that add, overlap, are empty, and are refused in each way that the page words differently.
fn sample_files() -> List<List<u8>> {
  texts: List<Text> = [
    file_of(["A2"]),
    file_of(["A2", "C2"]),
    "{header},ward\nE2,street,100,10,2027-03-05,4",
    "",
    file_of(["G2", "M3"]),
    "{header}\nG2,road,100,10,2027-03-05",
    "{header}\nG2,street,100,99,2027-03-05",
    "{header}\nG2,street,100,10",
    "position,street\nG2,Grove",
  ]
  texts.map(text => concat([text])) + [[0xff, 0xfe, 0x41]]
}

test "any files that are dropped together say and do just what they would one by one" {
  set_time_limit(120s)

  // Each stride takes every sample in another order, and ends with the first one again.
  (samples, stride) = (sample_files(), each(1, 3, 7, 9))
  files = List.filled_by(samples.size + 1, i => ("{i}.csv", samples[i * stride % samples.size]))
  tab = open_sheet(sheet_of([]))
  go_to(tab, "Reports")
  var alone = List<Text>()
  for file in files {
    drop_together(tab, [file])
    alone += tab.texts(css(".notice"))
  }

  rows = tab.texts(css("tbody td"))
  tab.store(:local, "sheet", json.encode(sheet_of([])))
  tab.reload()
  go_to(tab, "Reports")
  drop_together(tab, files)
  expect tab.texts(css(".notice")) == alone and tab.texts(css("tbody td")) == rows
}

test "every result names its file, and is punctuated as sentences are" {
  set_time_limit(120s)
  tab = open_sheet(sheet_of([]))
  go_to(tab, "Reports")
  for i, bytes in sample_files() {
    drop_together(tab, [("{i}.csv", bytes)])
    said = tab.texts(css(".notice")).join("")
    expect said.starts_with("{i}.csv · ") and said.ends_with(".")
    expect [".,", "..", ".)", ". (", "()"].all(slip => not said.contains(slip))
  }
}

test "a long file name fits a phone" {
  tab = open_sheet(sheet_of([]))
  tab.resize(390, 800)
  go_to(tab, "Reports")
  drop_together(tab, [("{"calls_".repeat(15)}.csv", concat([file_of(["A2"])]))])
  expect tab.is_visible("Added 1 report.") and not tab.overflows_horizontally(css("html"))
}
