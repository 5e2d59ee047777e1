# Pothole Crew Runs

This page helps a city dispatcher put reported potholes into crews' runs. It works out each run's times, and flags a stop where the asphalt would run out or go cold, the road must stay open, or the crew would be back late. It prints the crews' job sheets, and lists the promised dates that the plan will miss. It has no server, and saves your work in the browser.

To start it, run `stet run --watch` and open the address that it prints. That needs Node 22.15 or later.

## Planning a day

A first visit shows an example city, and **Load the example** under **Setup** brings it back. These steps plan its tomorrow, so they go the same way at any hour.

1. Under **Dispatch**, click the day after Today. The three runs are empty, and nine repairs are waiting.
2. Click **2 possible duplicates**. Press **Keep both** for the pair on Cedar St, and **Merge** for the pair on Kapok St. The merged hole takes 174 kg once.
3. Open the menu on the card for Juniper St at 10th Ave, and choose **Give to Chen**. The repair is at 07:08–08:31, and is flagged "Juniper St must stay open 08:00–09:00".
4. Tick **Wait 1 h 52 min, until 09:00** on that card. The repair moves to 09:00–10:23, and the flag goes.
5. Give Kapok St at 8th Ave to Chen too. It's at 10:29–11:03, and is flagged "Mix too cold after 11:00".
6. A dashed row says "Fresh load fits here". Press its **Add** button, and the flag goes.
7. Press **Fill the runs**. The page says "Slotted in 6 repairs, with 0 still waiting."
8. Open **Job sheets** to print the runs. Chen's has the crew back at the plant at 12:57. On the day, you tick each repair off here.
9. Open **Promises**. Kapok St at 8th Ave was due today, so it's listed as "Chen, tomorrow: 1 day late". The others that are missed come from today's runs.

To plan your own city, press **Clear all reports** under **Setup**, and enter your crews, plant and lane hours there. Add reports by hand, or import CSV files under **Reports**. Click a pothole anywhere to correct, merge, split or delete its reports. You can also drag cards between runs, or plan seven days at once under **Week**, where each cell opens its day.

Each change is one step for **Undo** or Ctrl+Z. The last 100 are kept until you reload, or another tab changes the sheet.

## The rules

A *job* is one pothole, with all its reports. A *run* is one crew's stops for one day, and a *stop* is a repair or a refill at the plant. A repair is *unmade* until it's ticked off, and is *waiting* while it's in no run.

### Reports

- **Merged reports use asphalt once, and keep the earliest promised date.** The largest size counts, and so do the lane hours of every road that they name. If only one was in a run, the job stays there. If both were, it prefers a run that isn't over, then a place where it's planned in time, and then the sooner place.
- **A correction splits a report off** if it moves it to a new corner that's more than two blocks from all the rest of its job. The page says so, and that report waits. The rest of the job stays where it is, ticked off or not.
- **Files are imported one by one,** in order, and each is its own step to undo. One bad row refuses its whole file, but not the others. Columns that the page doesn't use are named and ignored. Each file's result shows until the next import or a reload.
- **An import skips a row that's on the sheet, or that an earlier import has read,** even if its report has since been corrected, deleted or forgotten. A changed value makes a row new, unless its column is ignored. This memory is saved and undone with the sheet, and Clear all reports and Load the example empty it.
- **Forget finished repairs** drops a past run only once none of its repairs is unmade.

### Times and flags

- **The estimates are simple.** The city is a grid from A1 to L16 with one plant, and each block takes the same time to drive. A hole is cut square and filled at 2,400 kg a cubic meter, which takes 12 minutes and one more for each 8 kg. Both figures are rounded up.
- **There has to be enough mix, and it has to be hot until the repair ends.** Trucks are always loaded full. A fresh load replaces the mix and restarts the cooling clock. A top-up leaves the clock running, even if the truck was empty.
- **A repair is flagged if even one minute of it falls when its road must stay open.** It may end just as those hours begin. They're the same every day, and may cross midnight. A crew can be told to wait for the lane, while its mix cools.
- **Any stop is flagged if the crew couldn't be back from it by the end of its shift.**
- **A refill is offered** before the stop where the mix gives out, and never ahead of a ticked-off repair. One before the first stop wastes a truckload, so it's offered only if no later place does as well.

### Delays

- **An unmade repair in a run can be held up** from its menu, by whole minutes from 0 to 240. A new number replaces the old one, and 0 removes it. The repair ends that much later, and the later stops, the return and the flags follow on. Nothing else changes, not even its own start or wait for the lane, so it's flagged if it runs into its road's hours.
- **A stop that the planner adds to a shift under way gets a not-before time,** which is the minute when it was added. Until then the crew waits where it is, and its mix cools. If that delays the stop, its card and job sheet say "Not before 11:00".
- **Both delays last just while their stop stays in that run,** and neither counts as driving. A merged job has those of the place that it keeps, and a report that's split off has none.

### Shifts and days off

- **A crew works on its weekdays,** of which it has at least one, and a new crew has all seven. The **Working** switch above a run overrides them for one date from today on, even if they change later. A night shift belongs to the day on which it starts.
- **A run is over from the minute that its shift ends.** Dispatch and Week then ask about its unmade repairs.
- **Nothing can be added to a run on a day off.** Put off by a day goes to the crew's first later working day whose run isn't over.
- **A run on a day off is emptied, unless it's over.** Its unmade repairs go back to waiting, and the page says how many. Only ticked-off repairs stay, with the refills ahead of them. The same happens when a repair is unticked there, or a longer shift means that the run is no longer over.

### The planner

- **The planner only adds to runs,** whether you press Fill the runs, Slot in or Plan the week. It leaves a run with no flag or else as it was, and never makes another repair late. It may add a repair that clears another's flag. A flag on a ticked-off repair doesn't count, though that repair still takes its time and mix.
- **It uses no time that has gone.** It adds nothing to a past day or a run that's over, and nothing ahead of a stop that the plan has the crew already setting out for. So if such a stop is flagged, the planner adds no more to that run until it's ticked off.
- **Within a day, each repair goes where it meets its own date,** if it can, and then where it adds the least time. Waiting for a not-before time isn't counted.
- **Plan the week** covers the runs of today and the next six days whose shifts haven't begun. First, repairs that are due within the week go on the earliest day where they're in time. Next, those that are overdue or left over go on the earliest day with room, and last, so do those due later. Each round goes by earliest promise, and then by lowest report number. The page says how many are in time, late and still waiting.
- **Clear the week** sends those same runs' unmade repairs back to waiting, and drops their refills.

### Promises

- **A repair in a run that isn't over is planned in time,** unless it's flagged, or ends after its promised date, or that date has gone. Then its promise is missed.
- **Any other unmade repair is still to plan,** unless it's due by today, or one of the reasons below applies. Then it's missed at once, and Promises and its waiting card give the reasons.
  - It needs more mix than the largest truck holds.
  - Its roads' lane hours leave no free stretch as long as the repair, without any hold-up. The stretch may cross midnight.
  - No crew that could carry it has a working shift that isn't over and starts by its promised date. This reason is given only if nothing else makes it missed.

  With no crews, only the reason about lane hours applies.

### Saved sheets

- **Older sheets still open.** Their crews work all seven days, they have no delays, and their memory of imports begins with the next one.
- **A damaged sheet is refused.** That's one where two stops, reports or crews share a number, or a crew has no weekday, or a delay is out of range or on a stop that can't have it.

## What's proved, and what's only tested

The proofs hold for every input, though they don't rule out a crash or a hang. They cover the rules, and not the page. All that the page shows and does is only tested, including whether it gives the rules the right crew, day, time and stop. So are Undo and Load the example, which replace the whole sheet, and "no edit" below leaves them out. Nothing checks that the estimates suit real roads, or that a crew keeps to them.

| Subject | Proved | Only tested |
|-|-|-|
| Reports | No two share a number. No edit loses, repeats or changes a report, except one that it's meant to add, correct or drop. A correction splits a report off exactly as the rule says. Forgetting keeps each unmade repair's whole run, and every run from today on. | Tests cover spotting duplicates. |
| Merging | The asphalt and the date follow the rule, and other stops keep their places. The job is planned in time if it would be in either place. A planned repair stays in a run, and doesn't move from a run that isn't over to one that is. It moves to a later day only from a run that's over, or to be in time. | Tests check that the sooner place wins a tie. |
| Imports | Every imported row is remembered, and no edit but Clear all reports forgets one. An import adds no more reports than it has new rows. | Tests cover reading and writing CSV, and check that each new row is added and each row on the sheet is skipped. |
| Moving stops | A run holds just its own stops, in order. A stop lands where it's put, and the rest keep their order. A ticked-off repair can't leave its run. Removing a crew leaves it no unmade repair, and leaves other crews' runs alone. | Tests cover changing the city, or a refill's kind. |
| Times and flags | Each hole's kilograms and minutes, each time in a run and each flag are exactly what the rules give. A lane flag names hours that the repair breaks. A wait for the lane is the shortest that will do. A run with no flag ends within its shift. | Tests cover the totals at the top of a run. |
| Refill offers | There's an offer whenever one refill would give good mix to every unmade repair, up to the first that's short or cold. The offer does that, and is never ahead of ticked-off work. | Tests check the count of stops that it would flag, that no other refill flags fewer, and how ties are settled. |
| Delays | Only an unmade repair in a run can be given a hold-up. That moves its end by just those minutes, and changes no asphalt, promised date, earlier time or other run. A stop gets a not-before time only as it joins a run. Both last just while it stays there. | Tests cover the minutes that are typed. They check that neither delay is driving, and that only the planner gives a not-before time. |
| Days off | A switched date overrides the weekdays, and changes no other date. Put off by a day picks the right day. Nothing joins a run on a day off, and no unmade repair is ever in one that isn't over. Just those repairs go back to waiting, and their count is right. Other runs and ticked-off repairs stay as they were. | Tests check which refills stay, and that a repair which is unticked there ends up waiting. |
| The planner | It adds a repair with at most one refill, and neither goes ahead of ticked-off work or changes the crew's day up to now. It keeps a run's stops in order, and leaves alone other days' runs, and those that are over or on a day off. It leaves no flag on a run that it adds to, except on ticked-off repairs, and makes no other repair late. Those last two hold because each plan is checked on every call, and dropped if it fails. | Tests check that it places a repair as well as could be done by hand, and takes the earliest promise first. They also check its counts, that it fills no past day, and that Plan the week flags no ticked-off repair. |
| The week | Plan the week changes no run that has begun or is outside the week. A promise that was planned in time, before it or by its first round, still is afterward. Clear the week empties just the runs that the rule names. Neither changes a ticked-off repair. | Tests check the order of the rounds, and the choice of the earliest day. |
| Promises | Each job is listed once, with the earliest date first, and has exactly the verdict that the rules give. No edit but ticking off marks a repair as made. That marks no other repair, and none in a later day's run. | Tests cover reading the clock and the reasons that are shown. They check that ticking off does mark the repair, and with which date. |
| Saved sheets | A sheet is checked for damage each time that it's read. | Tests cover saving, reloading and older sheets. |

## Limits

**Reports**
- An import refuses "Street" with a capital, and a file with the same heading twice, even on ignored columns. A note that's just a quotation mark can swallow the next row.
- A new report that's merged with an unticked past repair is ticked off with it.
- Only the report that a correction moves is checked against its job. Others that are far apart stay merged until you split them.

**Planning**
- A repair that has to wait for its lane may be planned only by a second press.
- A stop that you place by hand ignores the clock, so it can be timed in hours that have gone, and still count as planned in time. That goes for dragging, Give to, Put off by a day and refills.
- A stop that no refill can save hides the offer for later ones. An offer is timed as if placed by hand, so a card may say that none fits where one made now would. An offer weighs flags, and not promised dates.
- A repair that outlasts the mix's heat, or whose road is free only outside every shift, stays under Still to plan.
- Plan the week holds the page while it works. With 500 reports and three crews that's 1 to 2 seconds, or up to 13 if every road has lane hours twice a day.

**Times**
- A shift that's under way is timed only from its start and its delays.
- A repair in today's run can be ticked off before the shift begins.
- A job sheet has the crew leave the plant as its shift starts, even if its first stop says "Not before".
- Past runs are estimated from today's crews, weekdays and city. Changing a shift can reopen a run that's over. So can setting the clock back, even on a day off.
- Removing a crew sends its unticked past repairs back to waiting without asking.
- Times ignore a change of the clocks.

**Saving**
- The sheet is kept in one browser, with no backup. An unreadable sheet can't be brought back in the page.
- An open form can overwrite another tab's change.
- The memory of imports only grows, and about 35,000 rows fill what a browser will store.

## Working on the code

The page is written in Stet, whose pages are experimental.

    stet test       # runs the tests, some of them in Chromium
    stet prove      # proves the claims
    stet release    # writes the site to site/dist

The code is in site/src. The rules and their claims are in rules/, where the files that end in `_spec` define the words that the claims use. The screens are in views/. They read the page's state from desk.stet, and change the sheet only through edits.stet. The tests share pages.tests, rules/fixtures.tests and rules/drawn.tests, and readme.tests runs the example above.

The page uses the starter's look, data_table, sortable, zoomable, undo, uploads, icons, dialog, toasts, tabs, menus, tooltips and shortcuts. It leaves out panes, since the page scrolls as a whole and its columns wrap on a phone, and combobox, since a plain select holds the 28 roads. A job sheet is an ordered list and not a data_table, because its order mustn't be changed by sorting.
