# Reviews

## 2027-01-06, at fc11da8

**No bug found.** Each case below was run through the built program.

### For the owner to decide

These are all as README.md or NOTES.md describes them, but each can give a wrong bill with exit code
0 and no warning. The worst is first.

1. **A list of items that spells another item's name goes to that item.** This is the open question
   in NOTES.md. It's an exception to the ticket's "the order of the items on a row never changes a
   total", and the other item needn't be on the same sheet or in the same trade. With these sheets:

       // site                      // road
       trade Earthworks             trade Roads
       item Cut: m3                 item Cut & fill: m3
       item Fill: m3                add Cut & fill: 1 m3
       add Cut & Fill: 10 m3

   `takeoff site` bills 10 m3 each of Cut and Fill, and `takeoff road` bills 1 m3 of Cut & fill. But
   `takeoff site road` bills 11 m3 of Cut & fill, and has no Earthworks at all. With the row written
   `Fill & Cut`, it bills 10, 10 and 1. Should a row that can be read both ways stop the bill, as
   `Cut & Fill & Disposal` already does? I'd say so. The price is that a job with all three items
   would have to rename one.
2. **Joining sheets can lose a row.** If `ground` ends with `// end of ground floor` and no line
   break, and `first` begins with `add Slab: 5 m3`, then `cat rules ground first | takeoff` takes
   that row for more of the comment. The bill is 5 m3 less than that of `takeoff rules ground first`.
   README.md only offers joining for sheets that end with a line break. Should input whose last line
   has no line break get a warning? The missing break would then be seen before the sheet is joined.
3. **A sheet that's cut short may still be billed.** `add Slab: 6 m x 3 m x 150 mm`, less its last
   letter and line break, bills 2700 m3 in place of 2.7. The same warning would show this.
4. **A copy of a sheet counts again,** so a backup that `takeoff *.txt` picks up doubles its rows.
   Copies may be meant, as one for each room. Is a warning wanted?

Two more are unlikely to matter. A sheet that's replaced during the run, by a link to one that was
already read, is counted twice. And with an item `Load & cart away`, the misspelled
`add Excavate & Load & cart awy` stops the bill, but says that 'Load' is undeclared.

### What was tried

- 20,000 generated sheets against a separate model in exact fractions, comparing the exit code, each
  total and each working. They mixed all the units, repeats, names, sums, thresholds and lists of
  items with and without `&` in their names. About 14,000 gave a bill, and none differed.
- 15,000 damaged sheets. None panicked, and each that was refused gave its place and printed no bill.
- Lists with a missing, repeated, undeclared or wrong kind of item, and an opening that's over one
  item's threshold and under the next one's.
- Names with colons, accents, fractions, and invisible or control characters. Odd numbers, dashes,
  brackets and line endings, UTF-16, and rounding at a half and just below zero.
- Links, pipes, folders, empty files, odd file names, closed input and output, and the bill piped
  back in.
- 200,000 rows for three items each with `--workings` (1.2 s, 370 MB). 200,000 names, a sum of
  400,000 terms, an item's name in 400 parts, and 100 nested repeats of 5,000 digits each took under
  a second.
