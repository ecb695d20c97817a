# cookreview

Reads the log that a cannery's pressure cookers share, rebuilds each batch, and checks its longest
unbroken stretch of cooking against the plant's own schedule. It writes a review sheet for each
batch, and lists the baskets that a qualified person must examine. It checks records, and doesn't
decide whether food is safe.

## Running it
`stet build` builds tmp/main. This reviews the sample, whose schedule is made up:

    tmp/main --schedule sample/schedule.csv --out review sample/log.csv

    4 batches, 1 passed. 4 baskets to examine. 0 bad lines in the log.

    Batches
      Batch  Cooker  Began                      Baskets  Result
      1      R1      2027-01-08T06:00:00-06:00  2        passed
      2      R2      2027-01-08T06:02:00-06:00  1        EXAMINE
      3      R1      2027-01-08T06:22:00-06:00  2        EXAMINE
      4      R2      2027-01-08T06:30:00-06:00  1        EXAMINE

    Baskets to examine
      Batch  Cooker  Basket  Product      Can size  Reason
      2      R2      B21     green beans  300x407   held 121.1 C for 5 min, needs 8 min
      3      R1      B13     green beans  300x407   another product in the batch didn't pass
      3      R1      B14     green beans  603x700   held 121.1 C for 9 min, needs 12 min
      4      R2      B22     carrots      300x407   no completed cook; held 118 C for 3 min, needs 10 min

    Bad lines: none

Give `-` as the log to read standard input. `--max-gap 30s` sets the longest time between two
readings that isn't a gap, which is 60 seconds by default.

The folder after `--out` has to be new or empty, in a folder that exists. It gets:
- **batch-0001.txt** and so on: a sheet with each product's longest stretch, and the batch's baskets,
  phases, gaps and manual readings, with their lines in the log.
- **examine.csv**: the baskets to examine and why, then any batch with no baskets and any bad line.
- **summary.txt**: what was printed.

| Exit code | Meaning |
|-|-|
| 0 | Every batch passed, and the log has no bad lines. |
| 1 | There's something to examine. |
| 2 | An option or the schedule is wrong, a file can't be read, or the log has no batches. Nothing is saved. |
| 3 | The review couldn't be saved, or couldn't be printed. |

## The schedule
A CSV file with a row for each product and can size. Other columns are ignored.

    product,can_size,min_celsius,minutes
    green beans,300x407,121.1,8

## The log
Each line is a CSV row: an RFC 3339 time with its UTC offset, the cooker, the type, and its values.
There's no header.

    2027-01-08T06:00:00-06:00,R1,LOAD,B11,green beans,300x407
    2027-01-08T06:04:00-06:00,R1,PHASE,cook
    2027-01-08T06:04:00-06:00,R1,TEMP,121.4
    2027-01-08T06:06:00-06:00,R1,MANUAL,121.5,A. Ortiz

| Type | Values |
|-|-|
| LOAD | The basket, the product and the can size. The last two have to match the schedule's exactly. |
| PHASE | `heat` (venting and coming up), `cook`, `cool`, `abort`, or `done` when the cooker is emptied. |
| TEMP | The recorder's reading in °C, from -50 to 200, with up to three decimals. |
| MANUAL | An operator's reading in °C, and the operator's name. |

A cooker's own lines have to be in order of time, but a MANUAL line may be anywhere. A line that
can't be read or is out of order is a *bad line*. It's listed, and so are the baskets of the batches
that it could belong to.

## When a batch passes
A *stretch* runs from one TEMP line to a later one in the same cook phase, with no gap, and with no
reading below the product's temperature from the recorder or an operator. A batch passes if:
- every product in it is in the schedule, and has one stretch that's at least as long as required;
- its cook went straight on to cooling, and it wasn't aborted, or heated again after cooling;
- it has baskets, and they weren't loaded while the batch before was still heating or cooking;
- and no bad line puts it in doubt.

Otherwise all of its baskets are listed. NOTES.md has the choices that the plant should confirm.

## What's proved, and what's only tested
Proved, for any batch once it has been rebuilt:
- The stretch that's found is a single unbroken one, and no unbroken stretch is longer. It includes
  no gap, and no moment at which one of the batch's readings was too low.
- A batch passes exactly when the conditions above hold, and its baskets are listed exactly when it
  doesn't. So a basket with no completed cook is always listed.

It's also proved that a basket that's loaded joins a batch of its own cooker's that has had no phase
yet, and that no later basket, phase or recorder's reading takes it out.

Only tested:
- Reading the schedule and the log, and passing each record to the code that rebuilds the batches.
- Which batch each phase, reading and bad line belongs to, which cook phase a reading is in, and
  whether a batch was loaded in the middle of a cook. The whole command is compared with a simple
  model on generated logs.
- The sheets, the summary, examine.csv and the exit codes.
- That a review is saved whole or not at all, through kills, power cuts and disk faults, and never
  replaces another.

A month of eight cookers with a reading every 10 seconds (2 million lines) takes about a second and
200 MB of memory. Both grow in proportion to the log.
