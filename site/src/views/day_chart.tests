import test_tabs { css }
import ../pages { busy_day, open_sheet }
import ../rules/fixtures { ana, plant_stop, repair_at, town }
import ../rules/runs { estimate }
import ../rules/trucks { Crew }

test "the chart draws the load, the cold and the stops at their times" with test_tabs {
  tab = open_sheet(busy_day())
  expect tab.attribute(css(".load"), "d")
    == "M420 500V0H422L464 240H478L520 480H522L564 500H582V500"
  expect tab.texts(css(".hours span"))[3] == "10:00" and tab.texts(css(".cold")) == ["10:00"]
  expect tab.attribute(css(".cold"), "style") == "left: 37.5%; width: 62.5%;"
  expect tab.attribute(css(".bar.flagged"), "style") == "left: 21.25%; width: 8.75%;"
}

test "a fresh load ends a cold spell, and a top-up doesn't" {
  crew = Crew { ..ana, hot_minutes: 30 }
  fresh = estimate([repair_at(1, "A2"), plant_stop(:fresh)], crew, town)
  expect cold_spans(fresh) == [Span { from: 450, to: 466 }, Span { from: 516, to: 900 }]
  topped = estimate([repair_at(1, "A2"), plant_stop(:top_up)], crew, town)
  expect cold_spans(topped) == [Span { from: 450, to: 900 }]
}
