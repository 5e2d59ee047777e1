# Pothole Crew Runs

A dispatch sheet that puts reported potholes into crews' runs, and checks the asphalt that each truck carries, how long that stays hot, and the hours when lanes may be closed. It's a web page with no server, and saves your work in the browser. It's written in Stet, whose pages are experimental.

    stet run --watch    # serves the page, and needs Node 22.15 or later
    stet test           # runs the tests, some of them in Chromium
    stet prove          # proves the claims
    stet release        # writes the site to site/dist

## Limits

- A shift that's under way is timed from its start, from the hold-ups that have been typed in, and from when the planner added its stops.
- A stop that you place by hand takes no account of the clock, so it can be timed in hours that have gone, and count as planned in time. That goes for dragging, Give to, Put off by a day, and refills, offered ones included.
- Only the report that a correction moves is checked against its job. Others that are far apart, as on an older saved sheet, stay merged until you split them.
- A refill offer weighs flags, and not promised dates.
- Past runs are estimated from today's crews and city, and shown as off by today's weekdays.
- A run that's over is taken to stay over, so setting the clock back can reopen one on a day off.
- Plan the week holds the page while it works. With 500 reports and three crews that's 1 to 2 seconds, or up to 13 if every road has lane hours twice a day.
- The sheet is kept in one browser, with no backup.

## Using it

The page opens on an example day with something wrong in each run. To begin on your own, clear it under **Setup**, where the crews, their weekdays, the plant and the lane hours are too.

1. **Add reports** by hand, or import CSV files under **Reports**. The page points out possible duplicates to merge. Click a pothole anywhere to correct, merge, split or delete its reports.
2. **Drag repairs into runs** under **Dispatch**, or use a card's menu, or press **Fill the runs**. A stop is flagged if the mix runs out or goes cold, if its road must stay open, or if the crew would be back late. A dashed row shows where a refill fits. If a crew loses time at a repair, type the minutes under **Held up** in its menu. The **Working** switch above a crew's run makes the day that's shown a day off, or a working day.
3. **Plan the week,** or clear it, under **Week**. Click a cell there to open its day.
4. **Print the job sheets,** and tick repairs off as they're made.
5. **Check Promises** for the dates that the plan will miss, and why.

The last 100 edits can be undone, with the button or Ctrl+Z, until you reload or another tab changes the sheet.

## The rules

- **Merged reports use asphalt once, and keep the earliest promised date.** The largest reported size counts. The job answers to the lane hours of every road that its reports name. If only one was in a run, the job stays there. If both were, it takes a run that isn't over, then a place where the merged job is planned in time, and then the sooner place.
- **A correction splits a merged report off** if it moves it to a corner that's more than two blocks from every other report in its job. That report waits, the rest of the job stays where it is, ticked off or not, and the page says so. One Undo reverses both changes. A correction that leaves the corner as it was splits nothing off.
- **A refill resets the cooling clock only for a fresh load,** which replaces what's in the truck. A top-up fills the truck and leaves the clock running, even if the estimate has the truck empty by then. Mix has to be hot until the repair ends.
- **A repair is flagged if any part of it falls in hours when its road must stay open.** One minute is enough, but ending just as those hours begin is fine. They're the same every day, and may cross midnight. A crew can be told to wait for the lane, while its mix cools.
- **A crew has to be back by the end of its shift.** A stop is flagged if it couldn't be from there, and that goes for a refill too.
- **A refill is offered** before the stop where the mix gives out, and never ahead of a repair that's been ticked off. A fresh load before the first stop can save a crew that then waits for a lane. It wastes a truckload, so it's offered only if no later place does as well.
- **An unmade repair in a run can be held up** by whole minutes from 0 to 240. A new number replaces the old one, 0 removes it, and anything else is refused. The repair takes that much longer, and the stops after it, the return and the flags follow on. The minutes aren't driving. A hold-up changes no repair's asphalt or promised date, no earlier stop's times, and no other run's times. Each change is one step to undo. Older saved sheets have none.
- **A hold-up belongs to that repair in that run.** It stays when the run is reordered or added to, when a report is corrected, and when the repair is ticked off or unticked. It's dropped when the repair leaves the run, by any route. A merged job has the hold-up of the place that it keeps, and a report that's split off has none.
- **A hold-up never moves its own repair's start.** The wait for a lane, and the wait that a card offers, leave that repair's hold-up out. If it then runs into its road's hours, it's flagged. A hold-up doesn't count toward whether a repair can be made at all.
- **A run is over from the minute that its crew's shift ends,** even on its own day, and a night run goes on past midnight. From then on its repairs count only if they're ticked off, and Dispatch and Week both ask about the others.
- **A crew works on its weekdays,** of which it has at least one. New crews, and those on older saved sheets, work all seven. One date, from today on, can be switched to off or working. That wins over the weekdays, even if they change later. A night shift belongs to the day on which it starts.
- **Nothing can be added to a run on a day off,** by hand or by the planner, and no unmade repair is ever in one unless it's over. Put off by a day goes to the crew's first later working day whose run isn't over.
- **When a day becomes a day off,** its run's unmade repairs go back to waiting, and the page says how many. Its refills go, except those ahead of a ticked-off repair. Ticked-off repairs stay, and go back to waiting if they're unticked. A run that's over is left alone, so a repair that's unticked there stays, and the page asks about it. If a longer shift means that such a run is no longer over, it's emptied then.
- **Filling the runs only adds to them,** and never to a run that's over, on a crew's day off, or on a day that has gone. It leaves a run with no flag or else as it was, and never makes another repair late. It may add a repair that clears another's flag. A flag on a ticked-off repair doesn't count, though the repair still takes its time and mix. Each repair goes where it meets its own date, if it can, and then where it adds the least time.
- **The planner uses no time that has gone.** When Fill the runs or Slot in adds a repair or a refill to a shift that's under way, the crew sets out for it no sooner than the minute when it was added. Until then it waits where it is, and its mix cools. That wait isn't driving, and doesn't count when places are compared. A stop that it delays says "Not before 11:00" on its card and the job sheet. That time is saved, kept and dropped as a hold-up is, and older saved sheets have none.
- **Neither of those buttons puts anything ahead of a stop that the crew has set out for,** by the plan, before now. So if such a stop is flagged and isn't ticked off, its run takes no more from them.
- **Plan the week** covers today and the next six days, and leaves alone any run whose shift has begun. It only adds, flags no stop, and breaks no promise that was planned in time, before it or by its own first round. It takes the waiting repairs in three rounds, each by earliest promise and then lowest report number. Within a day, it chooses as Fill the runs does. It then says how many it planned in time, how many late, and how many still wait.
  1. Those due within the week. Each goes on the earliest day where it's planned in time, if there is one.
  2. Those overdue, or left by round 1. Each goes on the earliest day with room.
  3. Those due after the week, likewise.
- **Clear the week** sends unmade repairs back to waiting and drops every refill, in the week's runs whose shifts haven't begun. Each of the two buttons, and each change of working days, is one step to undo. None of them loses a report or undoes a finished repair.
- **A promise will be missed** if its repair ends on a later date, or is flagged, or is due by today and has no run. Any other that has no run is listed as still to plan. An unticked repair in a run that's over counts as having no run.
- **A repair that can't be made is missed at once,** if it has no run or its run is over. That's one that needs more mix than the largest truck holds, or whose roads' lane hours leave no free stretch as long as the repair. The stretch may cross midnight. With no crews, only lane hours count. Promises and its waiting card give the reason, or both.
- **A repair that no crew is working in time for is missed at once too,** if it would otherwise be still to plan. That's when no crew whose truck could carry it has a working shift that isn't over and starts on or before its promised date. Promises and its waiting card say so. With no crews, this doesn't apply.
- **An import skips a row that an earlier import has read, or that the sheet has now.** So a growing file can be imported again, whatever was corrected, deleted or forgotten in between. A row with any changed value is a new row. That memory is saved with the sheet, and undoing an import undoes it. Clear all reports and Load the example empty it. A sheet that was saved without one begins it at its next import. It only grows, and about 35,000 rows fill what a browser will store.
- **An import names each column that it ignores,** and goes ahead. Such a column's values don't make a row new. A file with the same heading twice is refused, though, even if both columns would be ignored.
- **Files that are dropped together are imported one by one,** in order, and each is one step to undo. One bad row refuses its whole file, and doesn't stop the others. The page shows each file's name with its own result, until the next import or a reload.
- **Forgetting finished repairs** drops a past run only once none of its repairs is left to tick off.

The estimates are simple. The city is a grid from A1 to L16 with one plant, and each block takes the same time to drive. Trucks are always loaded full. A hole is cut square and filled at 2,400 kg a cubic meter, which takes 12 minutes and one more for each 8 kg.

## What's proved, and what's only tested

The left column is proved for every input, though the proofs don't rule out a crash or a hang. The rules are in site/src/rules, and the files there that end in `_spec` define the words that the claims use. Three gaps apply to every row:

- **All that the page shows and does is only tested.** That includes passing the right crew, day, time and stop to these rules, splitting the promises into lists, dragging, saving, reloading and printing.
- **Undo and Load the example are only tested.** They replace the whole sheet, so "no edit" below leaves them out.
- **Times are the plan's.** Nothing proves that a crew keeps to them, or that it still has time for a stop that's placed by hand. A repair that's dragged in at 14:45 can be timed at 07:18, and count as planned in time.

| Proved | Only tested |
|-|-|
| **Sizes.** A hole's kilograms and minutes are those given above, rounded up. | Nothing checks that those figures suit real roads. |
| **Merging.** A merged job takes just the asphalt of its largest report, and has the earliest of their dates. Other stops keep their places, though their times and flags may change. The job is planned in time if it would be in either of the two places. A planned repair stays in a run, and doesn't move from one that isn't over to one that is. It moves to a later day only from a run that's over, or to a place where it's in time. | Spotting duplicates. That the sooner place wins where the two are otherwise alike. |
| **Reports.** No two share a number. Correcting or deleting one leaves all the others. A correction splits a report off exactly when it moves it more than two blocks from all the rest of its job. That report is then waiting, and the rest keep their place, and stay ticked off if they were. Forgetting finished repairs keeps every unmade one with its whole run, and every run from today on. Apart from those, and adding or clearing reports, no edit loses, repeats or changes a report. No edit but ticking off marks one as repaired. | |
| **Imports.** Every row that's imported is remembered, and no edit but Clear all reports forgets one. An import adds at most as many reports as it has new rows, so importing the same rows again adds nothing. | Reading and writing CSV, naming the ignored columns, and giving each file's result. That each new row is added, and that one which the sheet has is skipped. |
| **Runs.** A run holds just its crew's stops for its day, in order. A repair or a refill lands where it's put, and the rest keep their order. A ticked-off repair can't be moved out of its run. Removing a crew leaves no unmade repair with it, and leaves other crews' runs alone. | Changing the city or a refill's kind. |
| **Days off.** A switched date wins over the weekdays, and switching one changes no other. Put off by a day takes a stop to its crew's first later working day whose run isn't over. Nothing can be added to a run on a day off. No edit leaves an unmade repair in such a run unless it's over, and that stays true as time passes. When a day becomes a day off, just those repairs go back to waiting, and their count is right. Working days' runs, runs that are over and ticked-off repairs stay as they were. | Which refills stay on a day off. That a repair which is unticked there ends up waiting, and not in another run. That older sheets work all seven days. |
| **Times.** Each arrival, start and end, and the return to the plant, is exactly what the driving, work, waits, hold-ups, not-before times and loading add up to. A wait for the lane is the shortest after which the repair fits without its hold-up. A stop is flagged as past the shift exactly when the crew couldn't be back from it in time, so a run with no flag ends within its shift. | The totals at the top of a run. |
| **Hold-ups.** Only an unmade repair in a run can be given one. Setting it changes no repair's asphalt or promised date, no earlier stop's times, and no other run's times. The repair starts just when it would with no hold-up, and ends that much later. Other edits keep a hold-up while its repair stays in that run, and drop it when the repair leaves. | Reading and refusing what's typed. That the minutes aren't counted as driving. That older sheets have none. |
| **Not-before times.** A stop gets one only as it joins a run. Every edit keeps it while the stop stays in that run, and drops it when the stop leaves. | That only the planner gives one. That the wait isn't counted as driving, or when places are compared. That older sheets have none. |
| **Mix.** A repair is flagged as short exactly when it and the others since the last refill call for more than a truckload. It's flagged as cold exactly when it ends too long after the last fresh load. | |
| **Lanes.** A repair has a lane flag exactly when one of its minutes falls while one of its roads must stay open, across midnight too. The flag names hours that it breaks. | |
| **Refills.** An offer is for the first unmade repair in a run that's short or cold. It adds one refill, never ahead of ticked-off work, after which no unmade repair up to and including that one is short or cold. There's an offer whenever one refill would do that. It may still flag other stops, or make them miss their dates. | The count of stops that it would give a new flag, and that no other refill flags fewer. How ties are settled. |
| **Fill the runs, and Slot in.** A repair is added with at most one refill, and neither goes ahead of ticked-off work. The crew sets out for neither before now, and each stop that it has set out for keeps its place and its times. A run that's added to keeps its stops in order, has no flag except on ticked-off repairs, and meets every date that it met before. The flags and dates hold because each plan is checked on every call, and dropped if it fails. Other days are left alone, and so is any run that's over or on a day off. | That it finds a place when there is one, and one that meets the repair's date if it can. That it never fills a day that has gone, and takes the earliest promise first. Its count, and its messages. |
| **The week.** Plan the week adds to runs as safely as Fill the runs does. It changes no run that has begun, is on a day off or is outside the week. Whatever was planned in time, before it or by its first round, still is. Clear the week sends unmade repairs back to waiting and drops the refills, in just the week's runs that haven't begun. Neither changes a ticked-off repair. | That it plans anything, the order of the rounds, and the choice of the earliest day. That a ticked-off repair gains no flag. The counts that both buttons give. |
| **Promises.** Each job is listed once, with the earliest date first. It's missed, still to plan, planned in time or repaired exactly as the rules above say. None is planned in time in a run whose shift has ended. One that's overdue and not ticked off is always missed. Ticking off closes no other repair, and none in a later day's run. It can close one in today's run before the shift begins. | Reading the date and the time from the clock. The reason that's given for a miss. That ticking off closes the repair, and on which date. |

A saved sheet is checked as it's read, and is refused if two stops, reports or crews share a number, if a crew has no weekday, if a hold-up is out of range or on anything but a repair in a run, or if a not-before time is out of range or on a stop that's in no run.

## Stet's parts

The page uses the starter's look, data_table, sortable, zoomable, undo, uploads, icons, dialog, toasts, tabs, menus, tooltips and shortcuts. It leaves out panes, since the page scrolls as a whole and its columns wrap on a phone, and combobox, since a plain select holds the 28 roads. A job sheet is an ordered list and not a data_table, because its order mustn't be changed by sorting.
