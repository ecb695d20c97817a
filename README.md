# cookreview

A cannery's pressure cookers write their records to one shared log. cookreview reads that log,
rebuilds each batch, and checks its longest unbroken stretch of cooking against the plant's own
schedule. It writes a review sheet for each batch, and lists the baskets that a qualified person must
examine. It only checks records, and doesn't decide whether food is safe.

## Reviewing a log
You need two files: the cookers' log, and a schedule that gives each product's cook. The folder
sample/ has a made-up example of each. From the top of this project, build the program and review them:

    stet build
    tmp/main --schedule sample/schedule.csv --out review sample/log.csv

The second command prints this summary:

    4 batches, 1 passed. 4 baskets to examine. 0 bad lines in the log.

    Batches
      Batch  Cooker  Began                      Baskets  Result
      1      R1      2027-01-08T06:00:00-06:00  2        passed
      2      R2      2027-01-08T06:02:00-06:00  1        EXAMINE
      3      R1      2027-01-08T06:22:00-06:00  2        EXAMINE
      4      R2      2027-01-08T06:30:00-06:00  1        EXAMINE

    Baskets to examine
      Batch  Cooker  Basket  Product      Can size  Reason
      2      R2      B21     green beans  300x407   held 121.1 C for 5 min, needs 8 min
      3      R1      B13     green beans  300x407   another product in the batch didn't pass
      3      R1      B14     green beans  603x700   held 121.1 C for 9 min, needs 12 min
      4      R2      B22     carrots      300x407   no completed cook; held 118 C for 3 min, needs 10 min

    Bad lines: none

Batch 1 passed. Batch 2 had a gap in its readings, which never counts as cooking time. Batch 3 was too
short for its large cans, so both of its baskets are listed. Batch 4 hadn't finished when the log ended.

The review is saved in the folder that you name after `--out`. That has to be new or empty, in a folder
that exists, and can't be `.` or a link. So to run the example again, remove review/ or name another.
- **batch-0001.txt** and the files after it are the sheets, one for each batch. A sheet shows each
  product's longest stretch, and the batch's baskets, phases, gaps and manual readings, with their lines
  in the log. It also shows any silence that was too long, the first reading above 100 C before the
  first phase, and any thermometer checks.
- **examine.csv** lists the baskets to examine and why, and then any batch with no baskets and any line
  of the log that can't be trusted.
- **summary.txt** is a copy of what was printed.

| Exit code | Meaning |
|-|-|
| 0 | Every batch in the review passed, and it has no bad lines. |
| 1 | There's something to examine. |
| 2 | An option or the schedule is wrong, a file can't be read, or the log, or the day, has no batches and no bad lines. Nothing is saved. |
| 3 | The review couldn't be saved, or couldn't be printed. |

Give `-` as the log to read standard input. There are four more options:

| Option | What it does |
|-|-|
| `--max-gap 30s` | It sets the longest time between two readings that isn't a gap. The default is 60 seconds. |
| `--max-silence 30m` | It sets the longest [silence](#silences-and-early-heat) that a batch may have. The default is 15 minutes, whatever `--max-gap` is. |
| `--tolerance 0.5` | It [checks each recorder](#checking-the-recorders) against the operators' thermometer. |
| `--day 2027-01-08` | It [reviews one day](#reviewing-one-day) of the log. |

Read the [limits](#limits) before you rely on a review. In particular, monthly logs have to be joined.

### The schedule
The schedule is a CSV file with a row for each product and can size. Other columns are ignored.

    product,can_size,min_celsius,minutes
    green beans,300x407,121.1,8

`min_celsius` is from 100 to 200, and one row outside that range refuses the whole schedule.

### The log
Each line is a CSV row with an RFC 3339 time and its UTC offset, the cooker, the type, and that type's
values. There's no header.

    2027-01-08T06:00:00-06:00,R1,LOAD,B11,green beans,300x407
    2027-01-08T06:04:00-06:00,R1,PHASE,cook
    2027-01-08T06:04:00-06:00,R1,TEMP,121.4
    2027-01-08T06:06:00-06:00,R1,MANUAL,121.5,A. Ortiz

| Type | Values |
|-|-|
| LOAD | The basket, the product and the can size. The last two have to match the schedule's exactly. |
| PHASE | `heat` (venting and coming up), `cook`, `cool`, `abort`, or `done` when the cooker is emptied. |
| TEMP | The recorder's reading in °C, from -50 to 200, with up to three decimals. |
| MANUAL | An operator's reading in °C, and the operator's name. |

A cooker's own lines have to be in order of time, but a MANUAL line may be anywhere. A line that can't
be trusted is a [*bad line*](#bad-lines), and is listed for a person to examine.

### When a batch passes
A *stretch* runs from one TEMP line to a later one in the same cook phase, with no gap, and with no
reading below the product's temperature from the recorder or an operator. A batch passes if:
- every product in it is in the schedule, and has one stretch that's at least as long as required;
- its cook went straight on to cooling, and it wasn't aborted, or heated again after cooling;
- it has baskets, and they weren't loaded while the batch before was still heating or cooking;
- no bad line puts it in doubt;
- it has no silence of more than 15 minutes, or of more than `--max-silence` if that's given;
- none of its TEMP lines is above 100 C before its first phase, in the log's order, or while it has
  none. Exactly 100 C and manual readings don't count;
- and, with `--tolerance`, it has none of the thermometer's findings.

Otherwise all of its baskets are listed.

## What's proved, and what's only tested
A proof covers every log and every schedule, where a test covers only those that it tries. The proofs
start once the schedule and each line of the log have been read, and end at the results in memory,
before anything is written out. They're about runs that finish, and don't rule out a crash.

These are proved of the whole log's review:
- **A basket is listed unless the log shows its cook.** To pass, it needs:
  - a `cook` after its LOAD line that went straight on to `cool`, before the cooker was emptied,
    aborted or reloaded;
  - one stretch that's long enough for its own product, with no gap and no low reading;
  - no TEMP line above 100 C, from its batch's first basket until the first phase;
  - no silence that's too long, from its batch's first basket until the cooling;
  - with a tolerance, a check that agrees during its cook, and none that's high.
- **A batch passes exactly when it meets the conditions** in "When a batch passes". Otherwise all of
  its baskets are listed, and no other basket is.
- **Each product gets its longest unbroken stretch,** at the temperature in its own row of the
  schedule. That stretch has no gap, and no moment at which one of the batch's readings was too low.
- **The batches are the log's.** They begin and end as NOTES.md says. Each has just its cooker's
  baskets, phases and TEMP lines between those ends, and its manual readings of that time.
- **Every bad line is reported, in the log's order.** Each counts against just the batches that
  NOTES.md says, up to 100 for a batch.
- **A TEMP line above 100 C is in a batch, or in a run whose first line is reported.**
- **The silences and the thermometer's checks are just those that "The finer rules" describes.** So is
  whether a check is high, low or agrees, and which check is the cooker's next.
- **A high check reaches back to the last agreeing one.** If the cooker's next check after a batch is
  high, low ones aside, that batch only passes if every product had its stretch by the time of the
  batch's last agreeing check.
- **A tolerance never takes a basket off the list,** or changes the length of a longest stretch.

These are proved with or without `--day`:
- **A review has just the batches and bad lines that "Reviewing one day" says.** Without a day, nothing
  is left out. Each batch keeps the number and the result that it has in the whole log.
  - A batch that doesn't pass is in each day on which the log has one of its baskets, changes of phase
    or TEMP lines, and in the day of a next check that overturns it. It comes with all of its listed
    baskets. A batch that passes is never in two days.
  - A bad line goes by its date and its neighbours, and those are the nearest in the log.
  - So every listed basket and bad line is in some day's review.
- **A review is all clear exactly when** all of its batches pass and it has no bad lines.

It's also proved that the schedule's minutes, once read as a number, become exactly that time, and
that the summary is only printed once the review is saved. The compiler checks that files are written
only through the library's call for saving a whole folder.

These are only tested:
- The options, the schedule and the log's lines are read correctly. That includes reading numbers
  without rounding them, which lines can't be read, and what cooker and times those are blamed on.
- A record's date is read correctly, and so is the date that a bad line starts with.
- The right reasons are given in the right order, and a bad line comes with its own fault and text.
- Of several high checks that share a time, the right one is named on a sheet and gives the day.
- The earlier of two equal stretches is shown, and so is the first hot reading before a phase. No line
  is reported twice, and no check is counted twice.
- The sheets, the summary, examine.csv and the exit codes show what was worked out. That includes each
  cooker's counts of checks and its worst difference, and that a batch's sheet and reasons read the
  same in its day's review as in the whole log's.
- A review is saved whole or not at all, through kills, power cuts and disk faults, and never replaces
  another.

## Limits
### Monthly logs have to be joined
**Nothing carries over from one log to the next.** If you review each month's log alone, a cook that
runs over the last midnight is cut in two and listed. Worse, a batch can pass although the next log
has a low manual reading from its cook, or a high check that would list it. So join the logs in order,
and make sure that each ends with a line break. Batches and lines are then numbered in the joined log.

    cat january.csv february.csv | tmp/main --schedule schedule.csv --out feb-01 --day 2027-02-01 -

### A review only knows the log so far
- A batch can pass today and be listed in the review of a longer log, as the check that lists it may
  not be there yet. That goes for any batch after which no check has agreed or been high. An agreeing
  check at the end of each cook leaves nothing to a later one.
- Only a high check brings an earlier batch into a later day's review. A low manual reading that's
  entered late, or a later bad line, can list a batch whose day has been signed, and that batch isn't in
  the later day's review. A high check that's entered late counts on the date that it gives.
- A batch whose lines all have the wrong date is only in that date's review, and so is a bad line whose
  neighbour has the same wrong date.

A review without `--day` shows what those days' reviews miss.

### Nothing can show that the log is true
A line that's lost without a trace, or damaged into another sound record, can let a batch pass.
- Lines that are lost in a silence that's short enough, or after cooling began, can go unnoticed. A
  `--max-gap` below twice the recorder's interval makes even one lost reading in a cook a gap.
- A basket can pass on the next load's cook if there's no long silence. That happens when its own PHASE
  lines are lost and the recorder never read above 100 C, or when its `cool`, its `done` and the next
  LOAD are all lost.
- A cook with no records can go unnoticed. If a batch has no `done`, heat that comes back is taken for
  part of its cooling, and isn't even on its sheet. And an empty cooker's run of hot readings is
  reported only on its first line's days, however long it lasts.
- A low reading with a mistyped cooker or time is lost to its batch, which can pass without it. The
  recorder's is taken for another cooker's, so `r1,TEMP,95` raises no alarm. An operator's is only
  reported if it falls in no batch, and with a wrong hour or offset it often falls in the next one.
- A bad line with no readable time counts only by its place in the log. So if a low manual reading is
  entered late, and without its UTC offset, the line is listed but its batch can pass.
- A MANUAL line that's bad isn't a check. So if a high check can't be read, as when a name has a comma
  and no quotes, the line and its own batch are listed, but the batch before it can pass.

### Slips in the schedule or the options can go unnoticed
- The range of `min_celsius` catches 12.1 for 121, but not 112, or a wrong number of minutes. A file
  that's cut short can turn 12 minutes into 1. So can `121,1,12` for 121.1 C and 12 minutes, if there's
  a spare column. Only the sheets show the requirement that was used.
- A review doesn't say that `--max-silence` was loosened, as with `15h` typed for `15m`. A sheet only
  gives that limit if a silence was longer.

### Some listings are hard to follow
- One record with a time far in the future puts its cooker's later lines out of order, and lists their
  baskets. The review names those lines, but not the misdated one that they're behind.
- A cooker that's brought above 100 C before its `heat` is logged has its batch listed.
- A listed batch with no `done` stays in each day's review for as long as its recorder runs, until the
  cooker is loaded again.
- A day's sheet can name a bad line or a next check from another day, without saying which day. It
  points to summary.txt for such a line, but the line is in that other day's summary.

### Sharing a review
- An empty `--out` folder is replaced, so it loses its group and its permissions. Share the folder
  above it instead.
- examine.csv doesn't mark names such as `1 A` or `12 PM`, which a spreadsheet may read as times. That
  hasn't been tried in one.

### Time and memory
A month of eight cookers with a reading every 10 seconds has 2 million lines. It takes about a second
and 200 MB of memory, or 5 seconds and 1.7 GB if nearly every line is bad. A tolerance adds little.

Both grow in proportion to the log, unless a wrong clock makes many of a cooker's batches overlap, so
that their sheets repeat each other's manual readings. With 12 of those in each batch, and a wrong year
on every LOAD line, that month takes 2.4 GB if the year is in the past. If it's in the future, it takes
3.8 GB, and the saved review takes 1.9 GB of disk.

## The finer rules
NOTES.md has the rules that must always hold, and the details that aren't given here.

### Bad lines
A line that can't be read or is out of order is a bad line. It's listed, and so are the baskets of the
batches that it could belong to, going by its place in the log and by any time that can be read in it.
A manual reading that falls in no batch is a bad line too, but counts against no batch.

The first of a run of TEMP lines above 100 C from a cooker with no batch is also a bad line, since a
load may have been cooked with no record. It counts against no batch. A run ends when the cooker reads
100 C or less, or begins a batch. A reading that's also out of order is reported and counted just as
that, but still begins or continues its run.

### Silences and early heat
A *silence* is the time from one of a batch's LOAD, PHASE and TEMP lines to the next, in the log's
order, up to and including its first `cool`, or to its last line if it has none. Manual readings,
other cookers' lines, unreadable lines and a phase that repeats the current one don't end a silence.
After a long one, the log can't say whose cook it's recording.

Heat before the first phase lists a batch for the same reason. It may be a cook whose PHASE lines were
lost, so that the cook on record is the next load's.

### Checking the recorders
The thermometer is the reference, since recorders drift. `--tolerance` is in °C, from 0 to 5, with up
to three decimals. Without it, nothing in this section applies.

A *check* is a batch's manual reading whose time is within one of its cook phases, from that `cook` to
any next change of phase, both included. The recorder has to have a reading from that same phase, at
that time or at most `--max-gap` before. The check is compared with the latest such reading, or the
colder if two share a time. Its *difference* is the recorder's minus the operator's. It's *high* if
that's above the tolerance, *low* if it's below minus the tolerance, and otherwise it *agrees*.

A low check errs on the safe side, so it neither lists a batch nor confirms a recorder. Any manual
reading still breaks a stretch if it's below the product's temperature. A batch gets the first of
these findings that applies:

| Finding | When |
|-|-|
| the recorder read above the thermometer | It has a high check. |
| no thermometer reading confirms the recorder | It has no agreeing check. |
| the recorder read high at its next check | In the cooker's next batch that has an agreeing or high check, the earliest of those is high, or ties with one that is. But this batch is spared if every product already had a long enough stretch by the time of its own last agreeing check. |

A sheet with the third finding names both of those checks, and the later batch. A high check counts
against no later batch. The summary counts each cooker's checks, and gives the difference that's
farthest from zero, or the positive one in a tie.

### Reviewing one day
`--day` takes a real date, written as `2027-01-08`. The whole log is still read, so each batch has
the same result, reasons and sheet as in the whole log's review. But the review holds only:
- the batches whose `Began` time has that date, as the log writes it, in its own UTC offset. One that
  passes is in that day alone, even if it runs past midnight;
- any batch that doesn't pass, and has a basket, a change of phase or a TEMP line with that date. A
  manual reading, a repeated phase and a line that can't be read don't count;
- any batch with `the recorder read high at its next check`, if the check that its sheet names has
  that date;
- and the bad lines of that day, as described below.

A batch from another day is there whole, in order of number, and counts like the day's own. So the
days' totals can add up to more than the log's.

The rest is left out of the sheets, examine.csv, the summary's totals and tables, and the exit code.
Batches, sheets and lines keep their numbers in the whole log, so a day's first sheet may be
batch-0145.txt. The summary starts with the day:

    2027-01-08: 2 batches, 1 passed. 1 basket to examine. 0 bad lines.

A bad line's *date* is the real date that it starts with, whatever follows, even with no time or
offset. Spaces, quotes and a byte-order mark may come first. Its *neighbours* are the nearest line
before it and the nearest after it, from any cooker, that are LOAD, PHASE or TEMP lines and aren't bad.

| The bad line has | It's in the review of |
|-|-|
| a date that a neighbour has too | that date |
| a date that no neighbour has | that date, and each neighbour's |
| no date | each neighbour's date |
| no date and no neighbours | every day |

That doesn't change which batches it counts against.

## Working on the code
`stet test` runs the tests. A change has to pass `stet prove --thorough` and then
`stet test --thorough --scripts`. The modules are in src/, and a log goes through them in this order:

| Step | Modules |
|-|-|
| Read the input | main, settings, schedule and records |
| Rebuild the batches, and find the bad lines | cook_log, which calls batches, time_order, hot_runs, neighbours, doubts and manual_readings |
| Judge each batch | outcome, which calls review, stretch, silence, drift and thermometer |
| Choose what the review holds | selection |
| Write it out | sheet, summary, examine_csv and wording |

promises.stet states what's proved of each basket and each day, and the claims on `CookLog` state what's
proved of the batches and bad lines. They use terms from evidence.stet, faithful.stet, untrusted.stet
and stated.stet, which are kept apart from the code on purpose. The lemmas are in src/proofs/.

A rule's tests are in the .tests file that's named for it or for its module, and their shared helpers
are in src/test_helpers/. The scripts in test/ run the built program, on small logs and on the largest.

src/models/ compares the whole command with two slow models. They share no code with it or with each
other, though they use the same libraries for CSV, times and numbers. well_formed_model.tests writes
its own logs from batches that it knows. The other sets of tests use any_log_model.tests, which can
read any bytes as a log.

| Tests | Logs | Compared |
|-|-|-|
| well_formed_model.tests | Well formed, with one cook phase in each batch. | The listed baskets' names, the number of bad lines, and the exit code. |
| untidy_logs.tests | Two cookers, with several cook phases, reheating, aborts, loads in mid-cook, shared times, long pauses, an unscheduled product, and lines that are bad, lost, repeated or moved. | The exit code, the totals, each listed basket with its reason, the bad lines' numbers, and each sheet's result, findings, bad lines, longest stretches and silences. |
| paced_logs.tests | Any lines in any order, with silences around the limit, and empty or waiting cookers around 100 C. | The same. |
| damaged_logs.tests | An undercooked batch, with one byte changed, or with a late low reading that has any bytes around it. | The same. Its undercooked basket, or what's left of that basket's line, also has to stay listed, unless the damage turned a low reading into another sound record. |
| drifting_logs.tests | Untidy logs with checks around the tolerance, and any lines in any order. | The same as untidy_logs.tests, with each sheet's checks, the two that a third finding names, and the summary's table of them. |
| daily_logs.tests | Untidy logs with checks that run over midnight, in several UTC offsets, and any lines with any dates or none. | The same as drifting_logs.tests, for each day. Between them, the days also have to have just the whole log's sheets and list. |
