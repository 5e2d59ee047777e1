// The worked example in README.md, step by step.
import test_tabs { css }
import ./pages { choose, go_to, open_example, tuesday }

with test_tabs

test "the example of planning a day goes as shown, before, during and after today's shifts" {
  set_time_limit(120s)
  tab = open_example(at: each("00:00", "07:00", "12:00", "14:00", "23:59"))
  tab.click(tuesday)
  expect tab.count(css(".run .stop")) == 0 and tab.count(css(".waiting .stop")) == 9

  tab.click("2 possible duplicates")
  tab.click("Keep both")
  expect tab.texts(css(".outcome")) == ["Merged, it takes 174 kg once, and is due today."]
  tab.click("Merge")

  choose(tab, "#18 Juniper St at 10th Ave", "Give to Chen")
  expect tab.texts(css(".timing b, .flag"))
    == ["07:08–08:31", "Juniper St must stay open 08:00–09:00"]
  tab.click("Wait 1 h 52 min, until 09:00")
  expect tab.texts(css(".timing b, .flag")) == ["09:00–10:23"]

  choose(tab, "#13 Kapok St at 8th Ave", "Give to Chen")
  expect tab.texts(css(".timing b, .flag"))[1..] == ["10:29–11:03", "Mix too cold after 11:00"]
  expect tab.texts(css(".offer b")) == ["Fresh load fits here"]
  tab.click(css(".offer button"))
  expect tab.count(css(".flag")) == 0

  tab.click("Fill the runs")
  expect tab.is_visible("Slotted in 6 repairs, with 0 still waiting.")
  go_to(tab, "Job sheets")
  expect tab.texts(css("article.crew-3 time")).last() == "12:57"

  go_to(tab, "Promises")
  missed = tab.texts(css(".missed .plan"))
  expect missed.filter(plan => not plan.contains(", today: ")) == ["Chen, tomorrow: 1 day late"]
}
