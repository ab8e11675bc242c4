# Reviews

## 2027-01-06, at fc11da8

**No bug found.** Each case below was run through the built program.

### For the owner to decide

These are all as README.md or NOTES.md describes them, but each can give a wrong bill with exit code
0 and no warning. The worst is first.

1. **A list of items that spells another item's name goes to that item.** This is the open question
   in NOTES.md. It's an exception to the ticket's "the order of the items on a row never changes a
   total", and the other item needn't be on the same sheet or in the same trade. With these sheets:

       // site                      // road
       trade Earthworks             trade Roads
       item Cut: m3                 item Cut & fill: m3
       item Fill: m3                add Cut & fill: 1 m3
       add Cut & Fill: 10 m3

   `takeoff site` bills 10 m3 each of Cut and Fill, and `takeoff road` bills 1 m3 of Cut & fill. But
   `takeoff site road` bills 11 m3 of Cut & fill, and has no Earthworks at all. With the row written
   `Fill & Cut`, it bills 10, 10 and 1. Should a row that can be read both ways stop the bill, as
   `Cut & Fill & Disposal` already does? I'd say so. The price is that a job with all three items
   would have to rename one.
2. **Joining sheets can lose a row.** If `ground` ends with `// end of ground floor` and no line
   break, and `first` begins with `add Slab: 5 m3`, then `cat rules ground first | takeoff` takes
   that row for more of the comment. The bill is 5 m3 less than that of `takeoff rules ground first`.
   README.md only offers joining for sheets that end with a line break. Should input whose last line
   has no line break get a warning? The missing break would then be seen before the sheet is joined.
3. **A sheet that's cut short may still be billed.** `add Slab: 6 m x 3 m x 150 mm`, less its last
   letter and line break, bills 2700 m3 in place of 2.7. The same warning would show this.
4. **A copy of a sheet counts again,** so a backup that `takeoff *.txt` picks up doubles its rows.
   Copies may be meant, as one for each room. Is a warning wanted?

Two more are unlikely to matter. A sheet that's replaced during the run, by a link to one that was
already read, is counted twice. And with an item `Load & cart away`, the misspelled
`add Excavate & Load & cart awy` stops the bill, but says that 'Load' is undeclared.

### What was tried

- 20,000 generated sheets against a separate model in exact fractions, comparing the exit code, each
  total and each working. They mixed all the units, repeats, names, sums, thresholds and lists of
  items with and without `&` in their names. About 14,000 gave a bill, and none differed.
- 15,000 damaged sheets. None panicked, and each that was refused gave its place and printed no bill.
- Lists with a missing, repeated, undeclared or wrong kind of item, and an opening that's over one
  item's threshold and under the next one's.
- Names with colons, accents, fractions, and invisible or control characters. Odd numbers, dashes,
  brackets and line endings, UTF-16, and rounding at a half and just below zero.
- Links, pipes, folders, empty files, odd file names, closed input and output, and the bill piped
  back in.
- 200,000 rows for three items each with `--workings` (1.2 s, 370 MB). 200,000 names, a sum of
  400,000 terms, an item's name in 400 parts, and 100 nested repeats of 5,000 digits each took under
  a second.

## 2027-01-06, at 66d2321

**No bug found.** This review looked where the one above didn't, and its four cases still stand. Each
case below was run through the built program.

### For the owner to decide

These follow the rules in README.md and NOTES.md, but each can give a wrong bill with exit code 0 and
no warning. The worst is first.

1. **Feet and inches with a spaced dash are subtracted.** Drawings often give 12.5 ft as `12' - 6"`.
   `add Skirting: 12 ft - 6 in` stops the bill, but its message is "+ and - may only stand inside
   round brackets". Someone who follows that and writes `(12 ft - 6 in)` is billed 11.50 ft. In a sum
   there's no message at all: `(12 ft - 6 in + 10 ft - 3 in)` bills 21.25 ft, where
   `(12 ft 6 in + 10 ft 3 in)` bills 22.75. Should whole feet less a few inches get a warning? It may
   be a real subtraction. I'd at least have that message show how feet and inches are written, as the
   one for `12 ft-6 in` does.
2. **A girth in a deduction is judged as two halves.** With README.md's own
   `let Girth: 2 x (4.2 m + 3.1 m)` and a threshold of 0.5 m2, `deduct Plaster: [Girth] x 50 mm`
   takes nothing off, as two openings of 0.365 m2. The same band written `14.6 m x 50 mm` takes off
   0.73 m2. The rule keeps small vents apart, so I'd leave it. But the row shows no count, and only
   `--workings` tells. Should README.md warn of it?
3. **Rows that are piped in are ignored if a sheet is named.** `cat rooms | takeoff rules` bills
   `rules` alone, and `-` isn't accepted for standard input (`/dev/stdin` is). Should `-` be?
4. **An empty sheet is accepted.** So a sheet that's being saved in place may be left off the bill.
   With one rewritten every few milliseconds, 113 of 1,000 runs billed none of its rows. With one
   saved by renaming, every bill was whole. Should a named sheet with no lines get a warning?
5. **A name can swallow what was meant to count.** `repeat 3 floors x 6 rooms: 4` multiplies by 4,
   and not 72. `trade Joinery add Doors: 3`, where a line break was lost, is a trade with no items,
   and the row is gone. Should a trade with no items or thresholds get a warning?
6. **Items that differ only in case are one item.** `item Door D1a: nr` and `item Door D1A: nr`, with
   2 and 3 added, bill 5 of `Door D1a`. German `Maße` and `Masse` merge too. Should a declaration
   that's repeated in another spelling get a warning?

### What was tried

- 5,000 generated sets of `let` lines over three sheets, with circles, unknown and repeated names,
  and chains on both sides of 100. Each total, and the line of each error, agreed with a model.
- 3,000 jobs, each billed as one sheet, shuffled over four, and joined with CR LF and byte-order
  marks. The totals agreed. A bad row put anywhere was reported at its own sheet and line, and any
  item or name at fault was named.
- 2,000 lists of items whose names overlap, in up to eight orders each, against a search of every
  reading. All agreed.
- 158,000 names, covering Unicode 14's letters, marks and signs in their other cases and forms. They
  matched just as Python's case folding and normalization say.
- Pipes that open late or stall for 70 s, non-blocking input and output, a terminal as input, signals
  during a read, a limit on the output's size, and odd options. No row was lost, and output that was
  cut short gave exit code 3.
- A million rows (1.6 s, 590 MB), 100,000 warnings, 100,000 repeated declarations, 6,000 names that
  each use up to 60 others, and a list of 800 items beside a name in 800 parts. The rest each took
  under a second.
