import test_tabs { css }
import ../pages {
  anas_tuesday, bos_tuesday, busy_day, choose, friday, open_sheet, saturday, tuesday,
}
import ../rules/fixtures { ana, ana_on, report, sheet_of, weekday_sheet }
import ../rules/hours { Hours }
import ../rules/lanes { KeepOpen }
import ../rules/trucks { Crew }

with test_tabs

test "a run shows its times, its asphalt and the stop where that runs out" {
  tab = open_sheet(busy_day())
  expect tab.texts(css(".run .timing"))
    == ["07:02–07:44 · 260 kg left", "07:58–08:40 · 20 kg left", "08:42–09:24 · 0 kg left"]
  expect tab.texts(css(".run li:nth-child(3) .flag")) == ["Mix runs out, 220 kg short"]
  expect tab.count(css(".flag")) == 1
  expect tab.is_visible("3 repairs · 720 kg · 36 min driving") and tab.is_visible("Back at 09:42")
  expect tab.texts(css(".waiting .facts")) == ["#4 · C3 · 120 kg · due tomorrow"]
}

test "repairs move by their menus, and stay there after a reload" {
  tab = open_sheet(busy_day())
  choose(tab, "#4 Cedar St at 3rd Ave", "Give to Ana")
  choose(tab, "#2 Alder St at 9th Ave", "Take out of the run")
  tab.reload()
  expect tab.texts(css(".run .title"))
    == ["Alder St at 2nd Ave", "Alder St at 10th Ave", "Cedar St at 3rd Ave"]
  expect tab.texts(css(".waiting .title")) == ["Alder St at 9th Ave"]
}

test "a dragged repair lands where it's dropped, unless Escape comes first" {
  is_canceled = each(false, true)
  tab = open_sheet(busy_day())
  tab.resize(1280, 1200)
  tab.point_at(css(".waiting .facts"), 20.0, 5.0)
  tab.pointer_down()
  tab.point_at(css(".run .cards"), 60.0, 20.0)
  tab.point_at(css(".run .cards"), 60.0, 5.0)
  if is_canceled { tab.press("escape") }
  tab.pointer_up()
  tab.reload()
  expect tab.texts(css(".run .title"))[0]
    == (if is_canceled { "Alder St at 2nd Ave" } else { "Cedar St at 3rd Ave" })
}

test "the refill goes where it was shown, and clears the flag" {
  tab = open_sheet(busy_day())
  expect tab.texts(css(".run li:nth-child(2) .offer p")) == ["Top-up fits here · +14 min"]
  expect tab.attribute(css(".detour"), "d") == "M64 32L32 32L288 32"
  tab.click("Add the refill before #2 Alder St at 9th Ave")
  expect tab.texts(css(".run .title"))[1] == "Top-up at the plant"
  expect tab.count(css(".flag, .offer, .detour")) == 0 and tab.is_visible("Back at 09:56")
  expect tab.is_visible("Cooling clock runs on: too cold after 10:00")
  choose(tab, "Top-up at the plant", "Make it a fresh load")
  expect tab.is_visible("Cooling clock restarts: good until 11:06")
}

test "a hole that's larger than the truck gets no offer" {
  var sheet = sheet_of([report(1, depth_cm: 21)])
  sheet.move_stop(1, ana_on(1))
  tab = open_sheet(sheet)
  expect tab.is_visible("No refill fits for this stop. Try another crew or time.")
}

test "waiting for a lane trades its flag for cold mix" {
  var sheet = sheet_of([report(1, at: "A2")])
  sheet.city.keep_open.push(KeepOpen { road: :street(1), hours: Hours { from: 463, to: 570 } })
  sheet.move_stop(1, ana_on(1))
  tab = open_sheet(sheet)
  expect tab.texts(css(".flag")) == ["Alder St must stay open 07:43–09:30"]
  tab.click("Wait 2 h 28 min, until 09:30")
  expect tab.texts(css(".flag")) == ["Mix too cold after 10:00"]
  expect tab.texts(css(".timing b")) == ["09:30–10:12"]
  tab.click("Wait 2 h 28 min, until 09:30")
  expect tab.texts(css(".timing b")) == ["07:02–07:44"]
}

test "a repair that's dragged into a later day's run stays on that day, and is marked late" {
  tab = open_sheet(busy_day())
  tab.resize(1280, 1200)
  tab.click("Wednesday, March 3, 2027")
  tab.drag(css(".waiting .facts"), css(".run .cards"))
  expect tab.texts(css(".run .late")) == ["late, due tomorrow"]
}

test "an offer warns of the stop that it would push past the shift" {
  // As it stands, the run is back at 10:45, just as the shift ends.
  var sheet = busy_day()
  sheet.add_refill(:fresh, ana_on(1))
  sheet.move_stop(4, ana_on(1))
  sheet.save_crew(Crew { ..ana, shift: Hours { from: 420, to: 645 } })
  tab = open_sheet(sheet)
  expect tab.texts(css(".offer p")) == ["Top-up fits here · +14 min, which flags 1 later stop"]
  tab.click("Add the refill before #2 Alder St at 9th Ave")
  expect tab.texts(css(".flag")) == ["Runs past the shift"]
}

test "a stop that's both short and cold says both, and gets the fresh load that it was offered" {
  tab = open_sheet(bos_tuesday())
  tab.click(tuesday)
  expect tab.texts(css(".crew-3 .flag"))
    == ["Mix runs out, 220 kg short", "Mix too cold after 09:00"]
  expect tab.texts(css(".crew-3 .offer p")) == ["Fresh load fits here · +24 min"]
  tab.click("Add the refill before #2 Alder St at 9th Ave")
  expect tab.texts(css(".crew-3 .title"))[1] == "Fresh load at the plant"
  expect tab.count(css(".flag")) == 0 and tab.is_visible("Back at 10:06")
  choose(tab, "Fresh load at the plant", "Make it a top-up")
  expect tab.texts(css(".crew-3 .flag")) == ["Mix too cold after 09:00"]
}

test "a repair and a refill go to the crew that's chosen, on the day that's shown" {
  set_time_limit(120s)
  is_dragged = each(false, true)
  tab = open_sheet(bos_tuesday())
  tab.resize(1280, 1600)
  tab.click(tuesday)
  if is_dragged {
    tab.drag(css(".waiting .facts"), css(".crew-3 .cards"))
  } else {
    choose(tab, "#4 Cedar St at 3rd Ave", "Give to Bo")
  }

  tab.click("Add a refill for Bo")
  titles = tab.texts(css(".crew-3 .title"))
  expect titles.size == 5 and titles.has("Cedar St at 3rd Ave")
  expect titles[4] == "Fresh load at the plant" and tab.count(css(".stop")) == 5
}

test "a crew that waits for its first lane is offered a fresh load before it sets out" {
  var sheet = sheet_of([report(1, at: "A2")])
  sheet.city.keep_open.push(KeepOpen { road: :street(1), hours: Hours { from: 420, to: 570 } })
  sheet.move_stop(1, ana_on(1))
  sheet.set_waits_for_lane(1, true)
  tab = open_sheet(sheet)
  expect tab.texts(css(".flag, .advice")) == ["Mix too cold after 10:00"]
  expect tab.texts(css(".offer p")) == ["Fresh load fits here · +0 min"]
  expect tab.attribute(css(".detour"), "d") == "M32 32L64 32"
  tab.click("Add the refill before #1 Alder St at 2nd Ave")
  expect tab.texts(css(".timing b")) == ["07:00–07:20", "09:30–10:12"]
  expect tab.count(css(".flag")) == 0
}

test "an offer warns that the stop it saves would then run past the shift" {
  // As it stands, the run is back at 09:42, just as the shift ends.
  var sheet = busy_day()
  sheet.save_crew(Crew { ..ana, shift: Hours { from: 420, to: 582 } })
  tab = open_sheet(sheet)
  expect tab.texts(css(".offer p")) == ["Top-up fits here · +14 min, which flags 1 later stop"]
  tab.click("Add the refill before #2 Alder St at 9th Ave")
  expect tab.texts(css(".flag")) == ["Runs past the shift"]
}

test "a run can be put in order by the keys alone" {
  tab = open_sheet(busy_day())
  tab.focus("Move #1 Alder St at 2nd Ave")
  for key in ["space", "down", "space"] { tab.press(key) }
  tab.reload()
  expect tab.texts(css(".run .title"))
    == ["Alder St at 9th Ave", "Alder St at 2nd Ave", "Alder St at 10th Ave"]
}

test "a Saturday that's switched to working takes Friday's repair, and outlasts a reload" {
  tab = open_sheet(weekday_sheet([report(1, at: "A2", due: 12)]))
  tab.click(saturday)
  tab.click("Ana is working")
  tab.reload()
  tab.click(friday)
  for choice in ["Give to Ana", "Put off by a day"] {
    choose(tab, "#1 Alder St at 2nd Ave", choice)
  }

  tab.click(saturday)
  expect tab.is_checked("Ana is working") and tab.texts(css(".timing b")) == ["07:02–07:44"]
}

test "switching a day off sends its repairs back and drops its refill, in one step" {
  tab = open_sheet(anas_tuesday())
  tab.click(tuesday)
  tab.click("Ana is working")
  expect tab.is_visible("3 repairs went back to waiting.")
  expect tab.count(css(".waiting .stop")) == 3 and tab.count(css(".stop")) == 3
  expect tab.texts(css(".run h2")) == ["Ana Off"]
  tab.click("Undo")
  expect tab.is_checked("Ana is working") and tab.is_disabled("Undo")
  expect tab.texts(css(".run .title"))
    == ["Alder St at 2nd Ave", "Alder St at 5th Ave", "Top-up at the plant", "Alder St at 8th Ave"]
}

test "the switch is for its own crew and the day that's shown, from today on" {
  tab = open_sheet(bos_tuesday())
  tab.click(tuesday)
  tab.click("Bo is working")
  expect tab.texts(css(".run h2")) == ["Ana", "Bo Off"]
  tab.click("Earlier days")
  expect not tab.is_visible("Bo is working")
  tab.click("Later days")
  expect tab.is_visible("Bo is working") and tab.texts(css(".run h2")) == ["Ana", "Bo"]
}
