# takeoff

Totals construction takeoff sheets into a bill of quantities: the length, area, volume or count of
each item, grouped by trade.

    stet build                    # writes the program to tmp/main
    tmp/main examples/hotel.txt

That sheet is:

    trade Concrete
      item Floor slab: m3
    trade Plastering
      threshold 0.5 m2
      item Wall plaster: m2
    trade Joinery
      threshold 0 m
      item Skirting: m
      item Doors: nr

    repeat Floors: 3
      add Floor slab: 14 m x 9 m x 150 mm
      repeat Rooms: 6
        repeat Walls: 4
          add Wall plaster: 4.2 m x 2.7 m
          add Skirting: 4.2 m
        end
        add Doors: 1
        deduct Skirting: 900 mm
        deduct Wall plaster: 900 mm x 2.1 m        // the door
        deduct Wall plaster: 20 x 200 mm x 200 mm  // vents, each too small to deduct
      end
    end

Its bill is:

    Concrete
      Floor slab    56.700  m3

    Plastering
      Wall plaster  782.46  m2

    Joinery
      Skirting      286.20  m
      Doors             18  nr

Name several sheets to total them into one bill, or none to read standard input. `--workings` lists
each row under its item, with its whole multiplier and whether its opening was deducted.

A mistake in a sheet stops the bill with exit code 1, and a message such as

    hotel.txt:12: this row is an area, but 'Floor slab' is a volume in m3 (declared at hotel.txt:2)

The exit code is 2 for a wrong command line or a sheet that can't be read, and 3 if output was lost.

## Sheets

A sheet is UTF-8 text. One byte-order mark at the start of any line is ignored, so sheets that end
with a line break can be joined. Indentation is only for the reader, and `//` begins a comment.
Names ignore case, and how much space is between their words. A name may hold figures, which measure
and multiply nothing, so `repeat 3 floors of rooms: 6` multiplies by 6 alone.

| Line | What it does |
|-|-|
| `trade NAME` | Begins a trade, whose name is all the rest of the line, up to any comment. The thresholds and items below it on that sheet are its own. |
| `threshold FIGURES` | The trade deducts only openings that are larger than this. It may have one each for lengths, areas, volumes and counts, and needs one for each kind that it deducts. Zero, as in `0 m2` or `0 nr`, deducts everything. It's the size of one opening, so it takes no multiplier: `200 mm x 200 mm` is `0.04 m2`, and `200 x 200 mm` or `2 x 0.25 m2` stops the bill. So does any count but zero. |
| `item NAME: UNIT` | Declares an item, and the unit that it's billed in. |
| `add ITEM: FIGURES` | Adds to an item. |
| `deduct ITEM: FIGURES` | Deducts an opening, if a single one is over the threshold. |
| `repeat NAME: COUNT` … `end` | Multiplies all the rows between them. Groups nest up to 100 deep. The name is only for the reader, and may have no colon. |

Declarations hold for all the sheets, in any order, so they can be kept on a sheet of their own. A
`repeat` around a declaration doesn't change it.

**Figures** are joined by `x`, `×` or `*`, as in `2 x 4.2 m x 8 ft 6 in` or `12 m2 x 150 mm`. A whole
number with no unit, or with `nr`, is a multiplier, and is never part of an opening's size. Any
other number needs its unit, and may have up to 18 decimal places.

**Units** are `mm`, `cm`, `m`, `in`, `ft` and `yd`, their squares (`m2` or `m²`) and cubes (`m3` or
`m³`), and `nr` for a count, all in lower case. Units of the same kind mix freely.

**Rounding.** All arithmetic is exact. A total is rounded once, with a half going away from zero, to
2 places for a length or an area and 3 for a volume.

## What's proved, and what's tested

The proofs hold for every input, but say nothing of a run that panics or runs out of memory.

**Reading a sheet** (src/sheet.stet)

- Each line that has a word before its comment is read once, in order, with its own line number. No
  other kind of line break can hide a row in a comment. One byte-order mark at its start is dropped
  first.
- A sheet is accepted exactly when each line can be understood and is in its place: items and
  thresholds below a trade, and each `repeat` with its `end`, at most 100 deep.
- A row is inside exactly the `repeat` lines that enclose it, and has the product of their counts.
  An item or a threshold belongs to the nearest trade above it.
- What a line has to look like to be understood is only tested. So are which spellings of a name are
  the same, and that an error in reading points to the right line.

**Figures** (src/measurement.stet, src/quantity.stet)

- Each count on a row goes into its multiplier, and none into the size of an opening. The dimensions
  multiply exactly, to the right kind of measure. Two figures are only added if both are lengths.
- A threshold that's accepted is exactly the size that its dimensions give, with no multiplier among
  them, or a lone count of zero. All such figures are accepted, up to a volume. Which message a
  refused one gets is only tested.
- The units have their legal sizes, and a number that's accepted is converted with nothing lost.
- A total is rounded to the nearest printable amount, and its digits spell that amount.
- Splitting the text into numbers and units is only tested. That includes which numbers are
  accepted, which unit a symbol stands for, and that a number with no unit is a count. So is how
  many places each kind is printed with.

**Declarations** (src/catalog.stet)

- They stop the bill exactly when two of them contradict each other, and the error is at one of
  those. Otherwise they're all kept, and nothing else is.
- That the first declaration sets the order and the spelling is only tested.

**Totals** (src/bill.stet)

- An item's exact total is its own additions less its own deductions, with each multiplier around a
  row applied exactly once.
- An opening is deducted exactly when a single one is larger than the threshold that was given for
  its item's trade. Smaller ones take nothing off, however many there are.
- A counted deduction is taken off in full, or else there's no bill.
- Totalling stops exactly when a row names an undeclared item, is a different kind of measure from
  its item, or is a deduction with no threshold. The error has the sheet and line of such a row.
- Each row has one working, with its whole multiplier and its effect. Before they're rounded, an
  item's workings add up to its total.

**The bill** (src/report.stet, src/main.stet)

- Each measured item is laid out once, under its own trade, with its own total in its own unit. Its
  workings, when they're shown, come below it and are given its unit.
- The bill is worked out from all the rows and declarations of each file that's named. After a
  mistake, none of it is printed and the exit code isn't 0. With code 0, all of it was printed.
- There's no bill if two names lead to the same file when the run begins. Different files are never
  taken for one.
- It's only tested that the layout is given all the totals and workings, and that the table's text
  matches it. So are the warnings and the other exit codes.

The whole command is also compared with a model that writes out every copy of every row
(src/model.tests). Its generated sheets come in several files, with counts, imperial items, several
items to a trade and bad lines, and are billed with and without `--workings`.
