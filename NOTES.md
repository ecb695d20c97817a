# Notes

## Rules that must always hold
1. A gap in the readings never counts as cooking time.
2. Separate stretches are never added together: a batch is credited with its longest one, no more
   and no less.
3. No stretch includes a moment at which one of its batch's readings, the recorder's or an operator's,
   was too low.
4. A mixed batch is checked against every product in it, and a product that isn't in the schedule
   never passes.
5. A loaded basket with no completed cook is always listed.
6. A basket never passes on a cook that may be another load's. So it's listed if its batch's records
   fell silent for longer than the limit before cooling began, or if the recorder read above 100 C
   before the first phase.
7. A line that can't be trusted, or a cooker that reads above 100 C with no batch, is never passed
   over in silence. With `--day`, every bad line is in some day's review.
8. With a tolerance, no basket passes unless the thermometer confirmed the recorder during its own
   batch's cook, and never found it high there.
9. No basket's pass depends on cooking time recorded between its batch's last agreeing check and a
   next check that's high, leaving low ones aside.
10. A tolerance never takes a basket off the list, or changes a longest stretch.
11. A day's review has every listed batch that was loaded, changed phase, was recorded or was
    overturned by a high check that day.
12. A day's review that has a batch has all of it, with the same result, reasons and sheet as in the
    whole log's review.
13. A review is saved whole or not at all, and never replaces an earlier one.

## Other rules
README.md gives the main ones, and these are the rest.

### Batches and stretches
- A batch begins with a cooker's first basket, or with a phase other than `done` if no basket came
  first. It ends with `done`, with a basket that's loaded after its first phase, or with the log.
- A phase that repeats the current one is ignored, and so are an empty cooker's `done` and its
  readings of 100 C or less.
- A basket's name may be used again. Each LOAD line is a basket of its own, so a later good cook
  doesn't take an earlier failure off the list, and a basket that's in two cookers at once isn't
  listed for that.
- Going back from `cook` to `heat` only ends a stretch, and the cook can still be completed.
- If two of a batch's readings have the same time, the colder one is believed.
- Of two equally long stretches, the sheet shows the earlier.

### Manual readings and checks
- A manual reading belongs to each batch of its cooker's whose records' times span its own. A batch
  spans from its earliest time to its latest, even if a record is misdated, so that no low manual
  reading is missed.
- A good manual reading never bridges a gap or lengthens a stretch.
- A disagreement between an operator and the recorder doesn't list a batch by itself, unless it's a
  high check. A long enough stretch before or after a low manual reading still passes, and the sheet
  shows the two readings side by side.
- A manual reading is at most one check in each batch that it belongs to. If its time is within two
  of the batch's cook phases, it's compared with the latest reading that either allows.
- A cooker's next batch is the next to begin in the log, whatever its times are. Of high checks that
  share the earliest time, a sheet names the first in the log.
- A product that isn't in the schedule never had a long enough stretch, so it keeps its batch from
  being spared. A misdated reading that's after the last agreeing check doesn't count toward sparing
  a batch, but still separates the stretches on either side of it.

### Bad lines
- A line that can't be read or is out of order counts against its cooker's current batch, or the next
  if the cooker is empty, and against any batch that was running at a time that's written anywhere in
  the line. If the current batch has no `done`, such a line after its last change of phase counts
  against the next batch too. It counts against every cooker unless it names one, and its time, its
  type and its number of values are all right.
- A cooker's record with a time before an earlier one's is a bad line, but is still used where it
  stands. It ends a silence like any other record, and the next silence is measured from its own time.
- Only the recorder's readings begin an empty cooker's run of hot ones, in the log's order. A manual
  reading, a `done` or a line that can't be read doesn't end it, and nor does time.
- The later lines of such a run can be a bad line's neighbours, as can an empty cooker's other records
  and a repeated phase.
- Spaces, double quotes and byte-order marks may come before a bad line's date in any order. The date
  is the ten characters after them, even if more digits follow. One further on in the line isn't used.

### Numbers and times
- `--tolerance` is read as a temperature in the log is, so `.5` and `0.5000` both mean 0.5.
- Times are kept to the microsecond, and any further digits are dropped. A leap second is read as the
  second after it, and has that second's date unless it's on a bad line.
- A schedule's `minutes` is used exactly as written. One that's too large for that, at about 36,000
  years, refuses the schedule.

### What's shown
- A sheet names at most 100 bad lines, and says so when it's full. Those that count by their place in
  the log are chosen before those that count by their time. The whole log's summary has every one.
- In examine.csv, a name that a spreadsheet would run or change, such as `=1+1`, `007` or `MAR12`,
  has a `'` put before it. Only English months are known. On the sheets and in the summary, control
  characters are replaced.
- A table's row with a name of more than 100 bytes is shown whole, but isn't lined up with the others.
