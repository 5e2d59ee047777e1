# Pothole Crew Runs

A dispatch sheet that puts reported potholes into crews' runs, and checks the asphalt that each truck carries, how long that stays hot, and the hours when lanes may be closed. It's a web page with no server, and saves your work in the browser. It's written in Stet, whose pages are experimental.

    stet run --watch    # serves the page, and needs Node 22.15 or later
    stet test           # runs the tests, some of them in Chromium
    stet prove          # proves the claims
    stet release        # writes the site to site/dist

## Using it

The page opens on an example day with something wrong in each run. To begin on your own, clear it under **Setup**, where the crews, the plant and the lane hours are too.

1. **Add reports** by hand, or import a CSV file under **Reports**. The page points out possible duplicates to merge. Click a pothole anywhere to correct, merge, split or delete its reports.
2. **Drag repairs into runs** under **Dispatch**, or use a card's menu, or press **Fill the runs**. A stop is flagged if the mix runs out or goes cold, if its road must stay open, or if the crew would be back late. A dashed row shows where a refill fits.
3. **Print the job sheets,** and tick repairs off as they're made.
4. **Check Promises** for the dates that the plan will miss, and why.

Any edit can be undone, with the button or Ctrl+Z, until you reload or another tab changes the sheet.

## The rules

- **Merged reports use asphalt once, and keep the earliest promised date.** The largest reported size counts. The job stays in the sooner of the two runs, and answers to the lane hours of every road that its reports name.
- **A refill resets the cooling clock only for a fresh load,** which replaces what's in the truck. A top-up fills the truck and leaves the clock running, even if the estimate has the truck empty by then. Mix has to be hot until the repair ends.
- **A repair is flagged if any part of it falls in hours when its road must stay open.** One minute is enough, but ending just as those hours begin is fine. They're the same every day, and may cross midnight. A crew can be told to wait for the lane, while its mix cools.
- **A promise will be missed** if its repair ends on a later date, or is flagged, or is due by today and has no run. One that has no run and is due later is listed as still to plan. A past run counts only for what's been ticked off.

The estimates are simple. The city is a grid from A1 to L16 with one plant, and each block takes the same time to drive. Trucks are always loaded full. A hole is cut square and filled at 2,400 kg a cubic meter, which takes 12 minutes and one more for each 8 kg. A run's times count from the start of its shift, whatever the time is now.

## What's proved, and what's only tested

The rules are in site/src/rules. These are proved for every input, in calls that return.

| Proved | Only tested |
|-|-|
| A merged job takes the asphalt of its largest report, and has the earliest of their dates. Merging saves the whole of the smaller job's asphalt. | The kilograms and minutes for a size. Which run the job stays in. Spotting duplicates. |
| Merging, splitting and moving never lose or repeat a report. | That a stop lands where it was put, and the other edits. |
| A repair is flagged as short exactly when the asphalt called for since the last refill is more than a truckload, and as cold exactly when it ends too long after the last fresh load. | Driving and waiting times, and the flag for being back late. |
| A repair has a lane flag exactly when one of its minutes is in the hours of one of its roads. | Which minutes a span such as 22:00–02:00 holds, and which road a report names. |
| With a refill that's offered, no repair that's still to be made is short or cold, up to and including the first that was. | That one is found when it exists, and is the best. That the page adds it where it was found. |
| A run that the planner proposes has no flags, since it checks each one and drops those that do. | That it finds one, and puts it on the sheet as proposed. |
| A promise counts as planned in time exactly when its repair is still to be made, today or later, has no flag, and ends by the date of each of its reports. | Finding that repair in its run, the date on which it ends, and the lists. |

All that the page shows and does is only tested, including dragging, saving, Undo, CSV files and printing.

## Stet's parts

The page uses the starter's look, data_table, sortable, zoomable, undo, uploads, icons, dialog, toasts, tabs, menus, tooltips and shortcuts. It leaves out panes, since the page scrolls as a whole and its columns wrap on a phone, and combobox, since a plain select holds the 28 roads. A job sheet is an ordered list and not a data_table, because its order mustn't be changed by sorting.
