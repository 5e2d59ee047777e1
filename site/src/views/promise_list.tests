import test_tabs { css }
import ../pages { bos_tuesday, busy_day, go_to, open_sheet }
import ../rules/fixtures { ana_on, report, sheet_of }

with test_tabs

test "each missed promise is listed with its reason, earliest first" {
  var sheet = busy_day()
  sheet.move_stop(4, ana_on(5))
  sheet.add_report(report(5, at: "K4", due: 1))
  sheet.add_report(report(6, at: "K9", due: 2))
  tab = open_sheet(sheet)
  expect tab.is_visible("3 missed")
  go_to(tab, "Promises")
  expect tab.texts(css(".stats dd")) == ["3", "1", "2", "0"]
  expect tab.texts(css(".missed tbody td")) == [
    "Kapok St at 4th Ave",
    "#5",
    "K4",
    "240 kg",
    "Mar 1, 2027",
    "Not in a run",
    "Cedar St at 3rd Ave",
    "#4",
    "C3",
    "120 kg",
    "Mar 2, 2027",
    "Ana, Mar 5: 3 days late",
    "Alder St at 10th Ave",
    "#3",
    "A10",
    "240 kg",
    "Mar 10, 2027",
    "Ana, today: Mix runs out, 220 kg short",
  ]
  expect tab.texts(css(".open .link")) == ["Kapok St at 9th Ave"]
}

test "a missed promise names its own crew, its day and all that's wrong" {
  tab = open_sheet(bos_tuesday())
  go_to(tab, "Promises")
  expect tab.texts(css(".missed .plan"))
    == ["Bo, tomorrow: Mix runs out, 220 kg short. Mix too cold after 09:00"]
}

test "an empty sheet misses nothing" {
  tab = open_sheet(sheet_of([]))
  go_to(tab, "Promises")
  expect tab.is_visible("None, as the plan stands.")
}

test "a long list of missed promises prints whole" {
  tab = open_sheet(sheet_of(List.filled(60, report(0, due: 1))))
  go_to(tab, "Promises")
  tab.set_printing(true)
  expect tab.count(css(".missed .plan")) == 60 and tab.is_visible("#60")
}
