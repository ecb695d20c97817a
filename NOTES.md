# Notes

## Open questions
SPEC.md is a brief, so these were decided here, each on the side of listing a basket. The quality
manager should confirm them.

1. **What do the plant's records look like?** SPEC.md gives no format, so README.md defines one for
   the log and one for the schedule. Temperatures are in degrees Celsius.
2. **How long a silence is a gap?** More than 60 seconds between two of the recorder's readings,
   unless `--max-gap` says otherwise.
3. **If one product in a mixed batch falls short, are the other products' baskets listed?** Yes. The
   batch passes or is listed as a whole.
4. **Can a manual reading stand in for the recorder?** No. A low one breaks a stretch, but a good one
   never bridges a gap or lengthens a stretch.
5. **Should a disagreement between an operator and the recorder list the batch by itself?** It
   doesn't, since SPEC.md gives no tolerance. A long enough stretch before or after a low manual
   reading still passes, and the sheet shows the two readings side by side.
6. **When is a cook completed?** When a cook phase went straight on to cooling, and the batch was
   never aborted, or heated again after cooling. Going back from `cook` to `heat` only ends a stretch.

## Rules that must always hold
1. A gap in the readings never counts as cooking time.
2. Separate stretches are never added together: a batch is credited with its longest one, no more
   and no less.
3. No stretch includes a moment at which the recorder or an operator read too low a temperature.
4. A mixed batch is checked against every product in it, and a product that isn't in the schedule
   never passes.
5. A loaded basket with no completed cook is always listed.
6. A line of the log that can't be trusted is never passed over in silence.
7. A review is saved whole or not at all, and never replaces an earlier one.
