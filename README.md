# cookreview

Reads the log that a cannery's pressure cookers share, rebuilds each batch, and checks its longest
unbroken stretch of cooking against the plant's own schedule. It writes a review sheet for each
batch, and lists the baskets that a qualified person must examine. It checks records, and doesn't
decide whether food is safe.

## Running it
`stet build` builds tmp/main. This reviews the sample, whose schedule is made up:

    tmp/main --schedule sample/schedule.csv --out review sample/log.csv

    4 batches, 1 passed. 4 baskets to examine. 0 bad lines in the log.

    Batches
      Batch  Cooker  Began                      Baskets  Result
      1      R1      2027-01-08T06:00:00-06:00  2        passed
      2      R2      2027-01-08T06:02:00-06:00  1        EXAMINE
      3      R1      2027-01-08T06:22:00-06:00  2        EXAMINE
      4      R2      2027-01-08T06:30:00-06:00  1        EXAMINE

    Baskets to examine
      Batch  Cooker  Basket  Product      Can size  Reason
      2      R2      B21     green beans  300x407   held 121.1 C for 5 min, needs 8 min
      3      R1      B13     green beans  300x407   another product in the batch didn't pass
      3      R1      B14     green beans  603x700   held 121.1 C for 9 min, needs 12 min
      4      R2      B22     carrots      300x407   no completed cook; held 118 C for 3 min, needs 10 min

    Bad lines: none

Give `-` as the log to read standard input. `--max-gap 30s` sets the longest time between two
readings that isn't a gap, which is 60 seconds by default. `--max-silence 30m` sets the longest
silence that a batch may have, which is 15 minutes by default. Neither affects the other.
`--tolerance 0.5` checks each recorder against the operators' thermometer, and
`--day 2027-01-08` reviews one day of the log, both as described below.

The folder after `--out` has to be new or empty, in a folder that exists, and can't be `.` or a link.
It gets:
- **batch-0001.txt** and so on: a sheet with each product's longest stretch, and the batch's baskets,
  phases, gaps and manual readings, with their lines in the log. If any silence was too long, it
  shows each of those too, and likewise the first reading above 100 C before the first phase. With
  `--tolerance`, it shows that and each thermometer check.
- **examine.csv**: the baskets to examine and why, then any batch with no baskets and any bad line.
- **summary.txt**: what was printed.

| Exit code | Meaning |
|-|-|
| 0 | Every batch in the review passed, and it has no bad lines. |
| 1 | There's something to examine. |
| 2 | An option or the schedule is wrong, a file can't be read, or the log, or the day, has no batches and no bad lines. Nothing is saved. |
| 3 | The review couldn't be saved, or couldn't be printed. |

## The schedule
A CSV file with a row for each product and can size. Other columns are ignored.

    product,can_size,min_celsius,minutes
    green beans,300x407,121.1,8

`min_celsius` is from 100 to 200, and one row outside that refuses the whole schedule. That catches
12.1 for 121, but not a slip that stays in the range, such as 112, or a wrong number of minutes.

## The log
Each line is a CSV row: an RFC 3339 time with its UTC offset, the cooker, the type, and its values.
There's no header.

    2027-01-08T06:00:00-06:00,R1,LOAD,B11,green beans,300x407
    2027-01-08T06:04:00-06:00,R1,PHASE,cook
    2027-01-08T06:04:00-06:00,R1,TEMP,121.4
    2027-01-08T06:06:00-06:00,R1,MANUAL,121.5,A. Ortiz

| Type | Values |
|-|-|
| LOAD | The basket, the product and the can size. The last two have to match the schedule's exactly. |
| PHASE | `heat` (venting and coming up), `cook`, `cool`, `abort`, or `done` when the cooker is emptied. |
| TEMP | The recorder's reading in °C, from -50 to 200, with up to three decimals. |
| MANUAL | An operator's reading in °C, and the operator's name. |

A cooker's own lines have to be in order of time, but a MANUAL line may be anywhere. A line that
can't be read or is out of order is a *bad line*. It's listed, and so are the baskets of the batches
that it could belong to, going by its place in the log and by any time that can be read in it.

The first of a run of TEMP lines above 100 C from a cooker with no batch is a bad line too, since a
load may have been cooked with no record. It counts against no batch. A run ends when the cooker reads
100 C or less, or begins a batch. A reading that's also out of order is reported and counted just as
that, but still begins or continues its run.

## When a batch passes
A *stretch* runs from one TEMP line to a later one in the same cook phase, with no gap, and with no
reading below the product's temperature from the recorder or an operator. A batch passes if:
- every product in it is in the schedule, and has one stretch that's at least as long as required;
- its cook went straight on to cooling, and it wasn't aborted, or heated again after cooling;
- it has baskets, and they weren't loaded while the batch before was still heating or cooking;
- no bad line puts it in doubt;
- it has no silence of more than 15 minutes, or of more than `--max-silence` if that's given;
- none of its TEMP lines is above 100 C before its first phase, in the log's order, or while it has
  none. Exactly 100 C and manual readings don't count;
- and, with `--tolerance`, it has none of the thermometer's findings.

Otherwise all of its baskets are listed. NOTES.md has the finer rules.

A *silence* is the time from one of a batch's LOAD, PHASE and TEMP lines to the next, in the log's
order, up to and including its first `cool`, or to its last line if it has none. Manual readings,
other cookers' lines, unreadable lines and a phase that repeats the current one don't end a silence.
After a long one, the log can't say whose cook it's recording. Lines that are lost in a shorter
silence, or after cooling began, can still go unnoticed.

Heat before the first phase may be a cook whose PHASE lines were lost, so that the cook on record is
the next load's. A cooker that's brought above 100 C before its `heat` is logged is listed for it too.

## Checking the recorders
The thermometer is the reference, since recorders drift. `--tolerance` is in °C, from 0 to 5, with up
to three decimals. Without it, nothing in this section applies.

A *check* is a batch's manual reading whose time is within one of its cook phases, from that `cook` to
any next change of phase, both included. The recorder has to have a reading from that same phase, at
that time or at most `--max-gap` before. The check is compared with the latest such reading, or the
colder if two share a time. Its *difference* is the recorder's minus the operator's. It's *high* if
that's above the tolerance, *low* if it's below minus the tolerance, and otherwise it *agrees*.

A low check errs on the safe side, so it neither lists a batch nor confirms a recorder. Any manual
reading still breaks a stretch if it's below the product's temperature. A batch gets the first of
these findings that applies:

| Finding | When |
|-|-|
| the recorder read above the thermometer | It has a high check. |
| no thermometer reading confirms the recorder | It has no agreeing check. |
| the recorder read high at its next check | In the cooker's next batch that has an agreeing or high check, the earliest of those is high, or ties with one that is. But this batch is spared if every product already had a long enough stretch by the time of its own last agreeing check. |

A sheet with the third finding names both of those checks, and the later batch. A high check counts
against no later batch. The summary counts each cooker's checks, and gives the difference that's
farthest from zero, or the positive one in a tie.

**A check that isn't in the log yet can't list a cooker's last batch.** So that batch can pass today,
and be listed in the review of a longer log. The same goes for an earlier batch, if no check after it
has agreed or been high. An agreeing check at the end of each cook leaves nothing to a later one.

## Reviewing one day
`--day` takes a real date, written as `2027-01-08`. The whole log is still read, so each batch has
the same result, reasons and sheet as in the whole log's review. But the review holds only:
- the batches whose `Began` time has that date, as the log writes it, in its own UTC offset. One that
  passes is in that day alone, even if it runs past midnight;
- any batch that doesn't pass, and has a basket, a change of phase or a TEMP line with that date. A
  manual reading, a repeated phase and a line that can't be read don't count;
- any batch with `the recorder read high at its next check`, if the check that its sheet names has
  that date;
- and the bad lines of that day, as described below.

A batch from another day is there whole, in order of number, and counts like the day's own. So the
days' totals can add up to more than the log's. A listed batch with no `done` stays in each day's
review for as long as its recorder runs, until the cooker is loaded again.

The rest is left out of the sheets, examine.csv, the summary's totals and tables, and the exit code.
Batches, sheets and lines keep their numbers in the whole log, so a day's first sheet may be
batch-0145.txt. The summary starts with the day:

    2027-01-08: 2 batches, 1 passed. 1 basket to examine. 0 bad lines.

A bad line's *date* is the real date that it starts with, whatever follows, even with no time or
offset. Spaces, quotes and a byte-order mark may come first. Its *neighbours* are the nearest line
before it and the nearest after it, from any cooker, that are LOAD, PHASE or TEMP lines and aren't bad.

| The bad line has | It's in the review of |
|-|-|
| a date that a neighbour has too | that date |
| a date that no neighbour has | that date, and each neighbour's |
| no date | each neighbour's date |
| no date and no neighbours | every day |

That doesn't change which batches it counts against. A sheet can name a bad line or a next check from
another day, which is then in that day's review.

A review only knows the log so far. A low manual reading that's entered late, or a later bad line, can
list a batch whose day has been signed, and that batch isn't in the later day's review. A high check
that's entered late counts on the date that it gives. A batch whose lines all have the wrong date is
only in that date's review, and so is a bad line whose neighbour has the same wrong date. A review
without `--day` shows all of these.

## What's proved, and what's only tested
The proofs start once the schedule and each line of the log have been read, and end at the results
in memory, before anything is written out. They're about runs that finish, and don't rule out a crash.

Proved, for any log and any schedule. All but the last two are about the whole log's review:
- **A basket is listed unless the log shows its cook** (src/evidence.stet). To pass, it needs:
  - a `cook` after its LOAD line that went straight on to `cool`, before the cooker was emptied,
    aborted or reloaded;
  - one stretch that's long enough for its own product, with no gap and no low reading;
  - no TEMP line above 100 C, from its batch's first basket until the first phase;
  - no silence that's too long, from its batch's first basket until the cooling;
  - with a tolerance, a check that agrees during its cook, and none that's high.
- **A batch passes exactly when it meets the conditions** in "When a batch passes". Otherwise all of
  its baskets are listed, and no other basket is.
- **Each product gets its longest unbroken stretch,** at the temperature in its own row of the
  schedule. That stretch has no gap, and no moment at which one of the batch's readings was too low.
- **The batches are the log's** (src/faithful.stet). They begin and end as NOTES.md says. Each has just
  its cooker's baskets, phases and TEMP lines between those ends, and its manual readings of that time.
- **Every bad line is reported, in the log's order** (src/untrusted.stet). Those are the lines that
  can't be read, are out of order, are a manual reading in no batch, or begin an empty cooker's run
  above 100 C. Each counts against just the batches that NOTES.md says, up to 100 for a batch.
- **A TEMP line above 100 C is in a batch, or in a run whose first line is reported.** That doesn't
  catch every unrecorded cook, since heat isn't reported while a batch is being cooled.
- **The silences and the thermometer's checks are just those described above.** So is whether a check
  is high, low or agrees, and which check is the cooker's next.
- **A high check reaches back to the last agreeing one.** If the cooker's next check after a batch is
  high, low ones aside, that batch only passes if every product had its stretch by the time of the
  batch's last agreeing check. A recorder that went wrong after its last check in the log isn't caught.
- **A tolerance never takes a basket off the list,** or changes the length of a longest stretch.
- **A day's review has just the batches and bad lines that "Reviewing one day" says**
  (src/selection.stet). Without a day, nothing is left out.
  - A batch that doesn't pass is in each day on which the log has one of its baskets, changes of phase
    or TEMP lines, and in the day of a next check that overturns it. It comes with all of its listed
    baskets. A batch that passes is never in two days.
  - A bad line goes by its date and its neighbours, and those are the nearest in the log.
  - So every listed basket and bad line is in some day's review, but that may be a day that was signed
    when the log was shorter.
- **A review is all clear exactly when** all of its batches pass and it has no bad lines.

It's also proved that the schedule's minutes, once read as a number, become exactly that time, and
that the summary is only printed once the review is saved. The compiler checks that files are written
only through the library's call for saving a whole folder.

Only tested:
- Reading the options, the schedule and the log's lines. That includes reading numbers without
  rounding them, which lines can't be read, and what cooker and times those are blamed on.
- Reading the date of a record, and the one that a bad line starts with.
- Which reasons are given and in what order, and that a bad line comes with its own fault and text.
- Which of several high checks that share a time is the one that a sheet names, and that gives a day.
- That the earlier of two equal stretches is shown, and the first hot reading before a phase, and that
  no line is reported twice and no check is counted twice.
- That the sheets, the summary, examine.csv and the exit codes show what was worked out. That includes
  each cooker's counts of checks and its worst difference, and that a batch's sheet and reasons are
  the same in its day's review as in the whole log's.
- That a review is saved whole or not at all, through kills, power cuts and disk faults, and never
  replaces another.

Six sets of tests run the whole command against models that share none of its code, though they
use the same libraries for CSV, times and numbers:

| Tests | Logs | Compared |
|-|-|-|
| well_formed_model.tests | Well formed, with one cook phase in each batch. | The listed baskets' names, the number of bad lines, and the exit code. |
| untidy_logs.tests | Two cookers, with several cook phases, reheating, aborts, loads in mid-cook, shared times, long pauses, an unscheduled product, and lines that are bad, lost, repeated or moved. | The exit code, the totals, each listed basket with its reason, the bad lines' numbers, and each sheet's result, findings, bad lines, longest stretches and silences. |
| paced_logs.tests | Any lines in any order, with silences around the limit, and empty or waiting cookers around 100 C. | The same. |
| damaged_logs.tests | An undercooked batch, with one byte changed, or with a late low reading that has any bytes around it. | The same. Its undercooked basket, or what's left of that basket's line, also has to stay listed, unless the damage turned a low reading into another sound record. |
| drifting_logs.tests | Untidy logs with checks around the tolerance, and any lines in any order. | The same as untidy_logs.tests, with each sheet's checks, the two that a third finding names, and the summary's table of them. |
| daily_logs.tests | Untidy logs with checks that run over midnight, in several UTC offsets, and any lines with any dates or none. | The same as drifting_logs.tests, for each day. Between them, the days also have to have just the whole log's sheets and list. |

Nothing can show that the log is true. A line that's lost without a trace, or damaged into another
sound record, can let a batch pass. A low reading with a mistyped cooker is lost to its batch in
that way. And a basket can still pass on the next load's cook, if there's no long silence: when its
own PHASE lines are lost and the recorder never read above 100 C, or when its `cool`, its `done` and
the next LOAD are all lost. A `--max-gap` below twice the recorder's interval makes even one lost
reading a gap.

A month of eight cookers with a reading every 10 seconds (2 million lines) takes about a second and
200 MB of memory, or 5 seconds and 1.7 GB if nearly every line is bad. A tolerance adds little to that.
Both grow in proportion to the log, unless a wrong clock makes many of a cooker's batches overlap.
With the wrong year on every LOAD line, and 12 manual readings in each batch, that month takes 2.4 GB.
