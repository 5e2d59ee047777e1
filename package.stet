stet 56 sha384:658c0ceddce032c2ec93ad0d6c2df790ca35b82e3f3ce2910de0543e517042ed50e513aa28f6096ac7d51be6bb79e9c1

// The sites that the page may load from or send to. It checks each address against this as it runs (stet doc NEEDS, Pages).
limits site
  may connect to self

  // Views change the sheet only through edits.stet, so that every edit is in one list.
  only site/src/edits may use site/src/desk.change

  // The planner is reached through one place, which refuses a day that has gone.
  only site/src/edits, site/src/rules/ may use site/src/rules/planner.slot_in
  only site/src/edits, site/src/rules/ may use site/src/rules/planner.fill_day

  // A view can't choose a merged job's place for itself.
  only site/src/rules/ may use site/src/rules/sheet.Sheet.merge_into

  // Nor can it change a crew or untick a repair, without sending back the work on a day off.
  only site/src/rules/ may use site/src/rules/sheet.Sheet.save_crew
  only site/src/rules/ may use site/src/rules/sheet.Sheet.set_repaired
  only site/src/example, site/src/rules/ may use site/src/rules/sheet.Sheet.add_crew

ui site/
