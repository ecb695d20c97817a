# Notes

## Open questions
- Should a day's review also have a signed batch that something other than a high check overturns? A
  low manual reading that's entered the next day can list it, and so can a later bad line. Rule 16
  takes "overturned" to mean a high check, since the ticket gives a day for nothing else. So the later
  day's review doesn't have that batch, though it does have such a bad line.

## Rules that must always hold
1. A gap in the readings never counts as cooking time.
2. Separate stretches are never added together: a batch is credited with its longest one, no more
   and no less.
3. No stretch includes a moment at which one of its batch's readings, the recorder's or an operator's,
   was too low.
4. A mixed batch is checked against every product in it, and a product that isn't in the schedule
   never passes.
5. A loaded basket with no completed cook is always listed.
6. A line of the log that can't be trusted is never passed over in silence. With `--day`, every bad
   line is in some day's review.
7. A review is saved whole or not at all, and never replaces an earlier one.
8. A basket never passes if its batch's records fell silent for longer than the limit before cooling
   began. That rule only adds baskets to the list, and changes no longest stretch.
9. A cooker that reads above 100 C with no batch is never passed over in silence. That rule changes
   no batch's result and no longest stretch.
10. With a tolerance, no basket passes unless the thermometer confirmed the recorder during its own
    batch's cook, and never found it high there.
11. No basket's pass depends on cooking time recorded between its batch's last agreeing check and a
    next check that's high, leaving low ones aside.
12. A tolerance never takes a basket off the list, or changes a longest stretch.
13. A batch has the same result, reasons and sheet in its day's review as in the whole log's.
14. A batch is never split between two days' reviews: each that has it has all of it.
15. A basket never passes if its batch's recorder read above 100 C before the first phase. That rule
    changes no longest stretch.
16. A day's review has every listed batch that was loaded, changed phase, was recorded or was
    overturned by a high check that day.

## Other rules
The quality manager has settled these, with README.md's formats, its 60 seconds for a gap, its
meaning of a completed cook, and its rule that a batch passes or is listed as a whole:
- A low manual reading breaks a stretch, but a good one never bridges a gap or lengthens a stretch.
- Without `--tolerance`, a disagreement between an operator and the recorder doesn't list a batch by
  itself. A long enough stretch before or after a low manual reading still passes, and the sheet
  shows the two readings side by side. With it, the same goes for any that isn't a high check.
- Going back from `cook` to `heat` only ends a stretch, and the cook can still be completed.
- A reading with a mistyped cooker or time doesn't count against the batch that it was meant for,
  which can pass without it. An operator's is listed as a bad line if it falls in no batch. The
  recorder's under a mistyped cooker is taken for an empty cooker's.
- A bad line with no readable time counts only by its place in the log. So if a low manual reading is
  entered late, and without its UTC offset, the line is listed but its batch can pass.
- A basket that's in two cookers at once isn't listed for that, as names may be used again.
- A batch spans from its earliest time to its latest, even if a record is misdated, so that no low
  manual reading is missed. If every LOAD line has the wrong year, the batches overlap, and their
  sheets repeat each other's manual readings.
- A sheet names at most 100 bad lines, and says so when it's full. Those that count by their place in
  the log are chosen before those that count by their time. The whole log's summary has every one.

These were decided here:
- A batch begins with a cooker's first basket, or with a phase other than `done` if no basket came
  first. It ends with `done`, with a basket that's loaded after its first phase, or with the log.
- A phase that repeats the current one is ignored, and so are an empty cooker's `done` and its
  readings of 100 C or less.
- Only the recorder's readings begin or end an empty cooker's run of hot ones, in the log's order. A
  manual reading, a `done` or a line that can't be read doesn't end it, and nor does time.
- If two of a batch's readings have the same time, the colder one is believed.
- Of two equally long stretches, the sheet shows the earlier.
- A basket's name may be used again. Each LOAD line is a basket of its own, and a later good cook
  doesn't take an earlier failure off the list.
- A line that can't be read or is out of order counts against its cooker's current batch, or the next
  if the cooker is empty, and against any batch that was running at a time that's written anywhere in
  the line. If the current batch has no `done`, such a line after its last change of phase counts
  against the next batch too. It counts against every cooker unless it names one, and its time, its
  type and its number of values are all right.
- A cooker's record with a time before an earlier one's is a bad line, but is still used where it
  stands. So one time far in the future puts the rest of that cooker's log in doubt. It ends a
  silence like any other record, and the next silence is measured from its own time.
- A manual reading that falls in no batch is listed as a bad line, but counts against no batch.
- A manual reading belongs to each batch of its cooker's whose records' times span its own.
- A manual reading is at most one check in each batch that it belongs to. If its time is within two
  of the batch's cook phases, it's compared with the latest reading that either allows.
- A cooker's next batch is the next to begin in the log, whatever its times are. Of high checks that
  share the earliest time, a sheet names the first in the log.
- A MANUAL line that can't be read, or falls in no batch, is a bad line and not a check. So it can't
  list an earlier batch as a high check would.
- A product that isn't in the schedule never had a long enough stretch, so it keeps its batch from
  being spared. A misdated reading that's after the last agreeing check doesn't count toward sparing
  a batch, but still separates the stretches on either side of it (rule 2).
- `--tolerance` is read as a temperature in the log is, so `.5` and `0.5000` both mean 0.5.
- Spaces, double quotes and byte-order marks may come before a bad line's date in any order. The date
  is the ten characters after them, even if more digits follow. One further on in the line isn't used.
- Only the first line of an empty cooker's run of hot readings is a bad line, so the run is reported
  on that line's days alone. Its other lines can be a bad line's neighbours, as can an empty cooker's
  other records and a repeated phase.
- Times are kept to the microsecond, and any further digits are dropped. A leap second is read as the
  second after it, and has that second's date unless it's on a bad line.
- A log with nothing but bad lines is reviewed and not refused, so that they're listed.
- A schedule's `minutes` is used exactly as written. One that's too large for that, at about 36,000
  years, refuses the schedule.
- In examine.csv, a name that a spreadsheet would run or change, such as `=1+1`, `007` or `MAR12`,
  has a `'` put before it. Only English months are known. On the sheets and in the summary, control
  characters are replaced.
- A table's row with a name of more than 100 bytes is shown whole, but isn't lined up with the others.
