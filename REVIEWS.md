# Reviews
The owner has since settled gaps 2, 3 and 7, heat before the first phase in 1, and a `min_celsius`
below 100 in 9. README.md has those rules. The other gaps stand, as does the rest of 1 and 9.

## 2027-01-09, at ebd6bbf: no bug found
Tried on the built program:
- The edges of the temperature, the hold, a gap, a silence and the tolerance. A mixed batch, a change
  of UTC offset in mid-cook, the years 0 to 9999, and odd options, schedules and names.
- A log that's cut short, doubled, reversed, in UTF-16, or has CR endings or 100 MB of NULs. Links,
  pipes, the program's own output as its log, six runs into one folder, and kills while it saves.
- 700 random logs that cross midnight, most of them damaged. None crashed it, and the days' sheets
  and lists always added up to the whole log's.
- A month of 2 million lines, which took under 2 s, and ten rearranged or damaged copies of it. The
  slowest, with every clock stuck, took 25 s.

### For the owner to decide
These follow the rules as they're written, but could hurt. The worst is first. In each, the schedule
asks for 5 minutes at 121 C, and the dates are in January 2027.

1. **An undercooked basket can pass on the next load's cook.** U1 is loaded into R1 at 05:00, and that
   cook's PHASE lines are lost. The recorder goes on every minute: 122 C from 05:06 to 05:08, and
   otherwise 30 C. B2 is loaded at 06:00 and gets a full cook. Both pass as one batch, with exit code
   0, since a recorder that keeps running leaves no silence. U1 also passes if it's cooked for 2
   minutes, its `cool` and `done` and the next LOAD are lost, and `heat` follows 7 minutes later.
   *Should a batch be listed if it's above 100 C before its first phase, or if it's heated twice?*
2. **A day can be all clear though a basket was undercooked on it.** A basket is loaded into R1 at
   16:00 on the 7th, with no phase or `done` after it. U1 is loaded there at 07:00 on the 8th and
   cooked for 2 minutes. R2 has a good batch. `--day 2027-01-08` says "1 batch, 1 passed" and exits
   with 0. U1 is in the 7th's review, which may have been signed before U1 was loaded. The same
   happens if U1 is alone and its LOAD line is dated the 7th, or 2026. And a MANUAL line of 110 C
   that's dated 2026 by mistake leaves no trace on the 8th.
   *Should a day's review name other days' listed batches that have records on it, and misdated lines?*
3. **A signed pass can be overturned without a word.** With `--tolerance 0.5`, R1's batch on the 7th
   has one agreeing check, early in its cook, and that day's review exits with 0. The first check on
   the 8th is 1 C high, which lists the 7th's batch too. Neither the 8th's summary nor its sheet says
   so. It only shows if the 7th, or the whole log, is reviewed again.
   *Should the day of a high check name the earlier batches that it lists?*
4. **A cook with no records can go unnoticed,** with exit code 0, in two ways. R1 reads 122 C with no
   batch on the evening of the 7th, and again on the morning of the 8th, with no line between: that's
   one run, so the 8th's review leaves it out. Or a good batch has no `done`, and its cooker reads
   40 C and then 122 C again: that counts as its cooling, and not even its sheet shows it.
   *Should a run be reported on each of its days, and so should heat that comes back after cooling?*
5. **A schedule that's cut short can still be read.** With `peas,A2,121,1` as its last line, and no
   line ending, a 2-minute cook passes, though the row may have said 12. Only the sheets show the
   requirement that was used. *Should the summary show it, or should such a file be refused?*
6. **A low reading under a mistyped cooker is lost.** `r1,TEMP,95` in the middle of R1's cook gives
   exit code 0 and no bad line. *Should a cooker that never has a batch be reported?*
7. **One old bad line keeps every day from being clear** (NOTES.md's open question). With
   `2027-01-01T05:00:00,R1,MANUAL,121,Ann` in the log, which has no offset, the 8th's review has that
   line and exits with 1. So does `--day 2031-05-05`, which would otherwise be refused. The ticket
   wants last week's trouble left out. *Should such a line go by the date that it starts with?*

Not confirmed, as there's no spreadsheet here: examine.csv puts no `'` before baskets named `1 A`,
`12 P` or `1 PM`, which Excel may read as times.

## 2027-01-09, at 0bb6e5d: a second look, and no bug found
Tried on the built program, where the first review didn't look:
- The end of a month's log, mistakes that leave a line or a schedule readable, and the gaps in
  NOTES.md that aren't listed above.
- Unusual spellings of numbers and times, files that were joined or saved by a spreadsheet, and names
  with control characters, other scripts or formulas.
- 1,200 random sheets that cross a leap day's midnight in seven UTC offsets. Their times, gaps, low
  readings and manual readings all matched a separate calculation, and examine.csv matched the summary.
- Odd and prepared `--out` folders, output that's full or closed, and limits on file size and open files.
- A month with 12 manual readings in each batch, then with wrong years, a stuck date, 999 products and
  no phases, or a new cooker's name for each batch. The slowest took 20 s. With 2028 on every LOAD
  line, it took 3.8 GB of memory and saved 1.9 GB. README.md's 2.4 GB is what 2026 takes.

### For the owner to decide
These also follow the rules as they're written. The worst is first, and the schedule is the same
unless it's given. Of the gaps that NOTES.md calls settled, only 10 is raised again.

8. **Nothing carries over from one month's log to the next.** With `--tolerance 0.5`, R1's last batch
   on 31 January has one agreeing check, early in its cook, and its first check in February is 1 C
   high. The January batch passes, and unlike in 3, reviewing either log again never lists it. A MANUAL
   line of 110 C from that night's cook, entered after midnight into February's log, is missed too:
   January's log and `--day 2027-02-01` both exit with 0. And a good cook that runs over that midnight
   is cut in two and listed. Joining the two logs gives the right answer in all three cases.
   *Should README.md say to join them, or should the command take several logs?*
9. **A slip in the schedule can pass a cold cook,** with exit code 0. With `peas,A2,12.1,5`, six minutes
   at 20 C pass. With the numbers swapped, as `peas,A2,5,121`, 125 minutes at 60 C pass. And if there's
   a fifth column for notes, `peas,A2,121,1,12`, meant as 121.1 C for 12 minutes, passes a 2-minute
   cook. As in 5, only the sheets show it. *Should a `min_celsius` below some floor be refused?*
10. **A low reading with the wrong hour can raise no alarm.** B1 cooks from 06:04 to 06:10Z, and an
    operator reads 110 C at 06:06, but writes the offset as `-01:00`. That falls in the cooling of R1's
    next batch, so it isn't a bad line, and both pass with exit code 0. A busy cooker nearly always has
    a batch for it to fall in. *Should a manual reading be reported if its offset isn't its batch's?*
11. **An unreadable high check lets the batch before it pass.** As in 3, but the high check ends with
    `121,Ortiz, A.`, with no quotes around the name. That line and its own batch are listed, and the
    earlier batch passes. With `121,Ann`, both are listed.
    *Should a bad MANUAL line count against a batch that's waiting on its next check?*
12. **One misdated line lists a cooker's baskets for the rest of the month, and is never named.** On the
    3rd, the empty R1 logs `2028-01-03T06:40:00Z,R1,TEMP,20`. That day exits with 0. From then on, all of
    R1's lines are out of order and its good baskets are listed, but no day's review, nor the whole
    log's, gives that line or its time. *Should an out-of-order line name the record that it's behind?*
13. **A signed review doesn't show that `--max-silence` was loosened.** A batch that's silent for three
    hours before its cook passes with `--max-silence 15h`, typed for `15m`, and no saved file gives the
    limit. *Should the summary give the options that were used?*
14. **A day's sheet can point to a bad line that its summary doesn't have.** The empty R1 logs `TEMP,ERR`
    on the 1st, and next cooks on the 8th. That sheet says "Bad lines (see summary.txt): 13", and that
    summary says "Bad lines: none". *Should the sheet say which day's review has the line?*
15. **An empty `--out` folder loses its group.** One that was shared with a group, with mode 2770, comes
    back as 750 in the user's own group, so the others can't open the review.
    *Should it keep its group, or should README.md say to share the folder above it?*
