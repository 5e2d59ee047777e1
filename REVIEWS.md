# Reviews

## 2027-01-08, at 5a8c22b

One bug was found.

### Bug: dropping two files reports on only the last

**Input.** On an empty sheet, drop these two files together on Reports. The second row of north.csv is off the grid.

    north.csv   position,along,width_cm,depth_cm,promised,note
                A2,street,60,8,2027-03-02,
                M3,street,60,8,2027-03-02,

    south.csv   position,along,width_cm,depth_cm,promised,note
                K2,street,60,8,2027-03-05,

**The right answer.** The page says that north.csv was refused and why, as it does when that file is dropped alone, and that south.csv added a report. Or else it refuses to take two files. The dispatcher has to know which reports aren't on the sheet, since Promises can't warn her about those.

**What it did.** It says just "Added 1 report." A2, which is due tomorrow, isn't on the sheet. The refusal was replaced after about 20 ms.
- With south.csv first, it says "Nothing was imported: position: must be from A1 to L16, on line 3", though K2 was imported.
- If the first file is good but has the heading `notes`, its notes are dropped and the page ends up not saying so. README.md says that an import names each column that it ignores.

### For the owner to decide

These follow README.md, and could still hurt a user. Each was seen in the page. Unless it says otherwise, it's March 1, the plant is at A1, Ana works 07:00–15:00 with 500 kg, and a hole takes 240 kg and 42 minutes.

1. **Work is planned into hours that have gone, and then counts as in time.** At 14:45, four repairs that are due today are waiting. Fill the runs times them from 07:18 to 11:12, and Promises goes from 4 missed to none, with 15 minutes of the shift left. Likewise at 09:20, with Ana held up at A5 since 07:08 and a larger truck, it puts a new repair ahead of that one, at 07:02.
2. **A short hold-up can move a repair that has begun by many hours.** This is README.md's question. Alder St is free only 09:00–10:00 and 05:00–07:00, and A2 waits there for 09:00–09:42. Held up by 30 at 09:20, it's at "05:00–06:12" and she's "Back at 07:12", both tomorrow. All repaired, the next morning, records it and the stop after it as "1 day late".
3. **A wait for the lane stays set where it can't be seen.** A repair that waited in an earlier run is given to Ana at 07:02–07:44, before its road's hours of 08:00–11:00, so its card has no Wait box. Held up by 30, it moves to 11:00–12:12 with no flag, though nobody asked it to wait in this run.
4. **A refill offer can break a promise without saying so.** Ana starts at 22:30 with A2, A3 and A4. A3 is due today and ends at 23:58. The offer is "Top-up fits here · +14 min" ahead of A3, which then ends at 00:12 and is missed. A top-up after A3 would keep it.
5. **A stop that no refill can save hides the offer for later ones.** With mix that's hot for 180 minutes, hold A2 up by 150. A2 and A5 are both cold, and the fresh load that would save A5 isn't offered until A2 is ticked off.
6. **Some repairs that no run could make without a flag stay under Still to plan** until their date. One is a hole of 200 by 20 cm, which takes 252 minutes, for a 2,000 kg truck whose mix is hot for 180. Another is on a road that's free only 20:00–06:00, when every crew works by day.
7. **Changing a shift can reopen a run that's over.** At 16:00, move Ana to 22:00–06:00, meaning from tomorrow. Today's unticked repair is no longer missed or asked about, and is planned for 22:02. Setting the clock back does the same, even on a day off.
8. **Put off by a day can land in the past.** On March 5, it moves an unticked repair from March 1 to March 2, where the page goes on asking about it.
9. **A saved sheet that can't be read has no way back in the page.** The example is shown with a warning, and the first edit saves the example and ends the warning. The old text is left in the browser under `sheet.unread`.

### What was tried, and held

Most of this was in the built page, in Chromium.
- **Proved rules.** 85 random sheets, with night and 24-hour shifts, lane hours, waits and hold-ups, each had 25 random steps. Times, loads, flag counts and the number planned in time matched a separate model. No report was lost, no hold-up left its run, and planning added no flag and broke no promise.
- **Files.** 21 odd CSV files, each then exported and imported again: other separators and line ends, stray quotes, formulas, a repeated row or heading, the years 0 and 9999, and a file cut short. 5,000 rows import in under 2 seconds, and outlast a reload.
- **Forms and saved work.** Odd hold-ups, dates and travel times. Merging and splitting a held-up job, and moving one away and back by the keys. Undo after Clear all reports, and after Load the example across midnight. Full storage, which the page reports.
- **Speed.** Plan the week with three crews took up to 4 seconds for 500 reports, and 14 for 2,000 with lane hours twice a day on every road.

## 2027-01-08, second review, at 10ca9b7

One small bug was found. The code hasn't changed since the review above, so its bug is still open too.

### Bug: a file is refused if two of its ignored columns share a heading

**Input.** Import this under Reports. Headings of `Phone` and `phone` do the same.

    position,along,width_cm,depth_cm,promised,note,phone,phone
    A2,street,60,8,2027-03-05,,555-0100,555-0101

**The right answer.** One report is added, and the page names the ignored columns. README.md says that an import "names each column that it ignores, and goes ahead", and no value that the page reads is in doubt. It does just that if the headings are `phone` and `phone2`, or are both blank.

**What it did.** It says "Nothing was imported: two columns have the same name, on line 1", without saying which. Nothing is lost, but a call center's file of that shape has to be edited before each import.

### For the owner to decide

README.md doesn't rule these out, and they could still hurt a user. Each was seen in the page, with the same defaults as above.

1. **The planner can leave the most urgent repair waiting, in a run that has room for it.** Ana has 1,000 kg that's hot for 180 minutes, and Alder St stays open 07:00–10:00. A2 is due tomorrow, and C2, C4, C6 and C8 on March 12. At 06:00, Plan the week plans those four and leaves A2, with six days empty. A second press plans A2 for 10:04 today. Fill the runs does the same. A2 is tried first, while the run is empty and the mix would go cold in the wait, and isn't tried again once the others are in.
2. **A merged report that's corrected to another place stays merged, and is closed with the job.** Merge two reports at A2, and correct the second to K12, 20 blocks away. The job sheet names only A2, and a search of Reports for K12 finds nothing. Ticking A2 off marks both as repaired. Only the job's dialog shows K12, and it gives no warning.
3. **A new report can be closed by a repair that came before it.** A2 was in the run of March 1, and isn't ticked off. On March 3 there's a new report there, "Patch has sunk". The page offers the two as duplicates, without saying that one is in a run that's over. After Merge and All repaired, both are "Repaired Mar 1". Had A2 been ticked off first, the merge wouldn't have been offered.
4. **A form that's open in one tab puts back what another tab has changed.** Open Correct on a report. In a second tab, change its width from 100 to 140. Type a note in the first and save, and the width is 100 again, with no word. A crew's form likewise turns a truck of 300 kg back into one of 500.
5. **Removing a crew settles its past runs without asking.** At 16:00, Ana has one repair ticked off and one that the page is asking about. Remove sends the second back to waiting with no message, though it may have been made. The first is then on no job sheet, so it can't be unticked. Undo brings both back, until a reload.
6. **A night run ignores a change of the clocks.** In New York, a run from 23:00 on March 13, 2027 has B2 at 03:16–03:58, with no flag for lane hours that begin at 04:30. The clocks go forward at 02:00, so the crew is there at 04:16–04:58.
7. **Ditto marks in a file's notes hide a row.** If two rows in succession have just `"` as their note, the second row becomes the first one's note, and the page gives only the number added. That's how CSV quotes work, but the hole isn't on the sheet.

### What was tried, and held

All of this was in the built page, in Chromium.
- **The planner's choice, which is only tested.** On 220 random sheets with one waiting repair, Fill the runs or Plan the week was compared with a search of every crew, day, place, wait and single refill. The day, whether the date was met, and the minutes added matched on 219. On the other, the search saved 13 minutes by using a needless top-up as a delay.
- **Printing,** to PDF. Job sheets from dark mode, each crew on its own page. Missed promises on A4, and a list of 400 after scrolling to its end.
- **Dragging and clicking.** Mouse drags among eight crews at three widths, by the keys, across midnight, and while another tab removed a crew. Double clicks on eight controls. A card's menu on a phone, with 19 crews.
- **Saved work.** A tab that was frozen, or left and reached again by Back, shows the other tab's edit and can't undo it. 105 edits, of which 100 were undone and redone. A sheet with no hold-ups, weekdays or import memory.
- **Input.** 25 more odd CSV files, bad numbers under Setup, sorting and searching Reports, and four languages and time zones.
- **Speed.** With 200 days of past runs and 5,100 repairs, the page loads in under 2 seconds. Planning, settling, forgetting and removing a crew each took under one.
