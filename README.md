# takeoff

Totals construction takeoff sheets into a bill of quantities: the length, area, volume or count of
each item, grouped by trade.

    stet build                    # writes the program to tmp/main
    tmp/main examples/hotel.txt

That sheet is:

    trade Concrete
      item Floor slab: m3
    trade Plastering
      threshold 0.5 m2
      item Wall plaster: m2
    trade Joinery
      threshold 0 m
      item Skirting: m
      item Doors: nr

    repeat Floors: 3
      add Floor slab: 14 m x 9 m x 150 mm
      repeat Rooms: 6
        repeat Walls: 4
          add Wall plaster: 4.2 m x 2.7 m
          add Skirting: 4.2 m
        end
        add Doors: 1
        deduct Skirting: 900 mm
        deduct Wall plaster: 900 mm x 2.1 m        // the door
        deduct Wall plaster: 20 x 200 mm x 200 mm  // vents, each too small to deduct
      end
    end

Its bill is:

    Concrete
      Floor slab    56.700  m3

    Plastering
      Wall plaster  782.46  m2

    Joinery
      Skirting      286.20  m
      Doors             18  nr

Name several sheets to total them into one bill, or none to read standard input. `--workings` lists
each row under its item, with its whole multiplier and whether its opening was deducted.

A mistake in a sheet stops the bill with exit code 1, and a message such as

    hotel.txt:12: this row is an area, but 'Floor slab' is a volume in m3 (declared at hotel.txt:2)

The exit code is 2 for a wrong command line or a sheet that can't be read, and 3 if output was lost.

## Sheets

A sheet is UTF-8 text. Indentation is only for the reader, and `//` begins a comment. Names ignore
case and spacing.

| Line | What it does |
|-|-|
| `trade NAME` | Begins a trade. The thresholds and items below it on that sheet are its own. |
| `threshold FIGURES` | The trade deducts only openings that are larger than this. It may have one each for lengths, areas, volumes and counts, and needs one for each kind that it deducts. Zero, as in `0 m2` or `0 nr`, deducts everything. All its figures multiply, so `2 x 0.25 m2` is `0.5 m2`. |
| `item NAME: UNIT` | Declares an item, and the unit that it's billed in. |
| `add ITEM: FIGURES` | Adds to an item. |
| `deduct ITEM: FIGURES` | Deducts an opening, if a single one is over the threshold. |
| `repeat NAME: COUNT` … `end` | Multiplies all the rows between them. Groups nest up to 100 deep. |

Declarations hold for all the sheets, in any order, so they can be kept on a sheet of their own. A
`repeat` around a declaration doesn't change it.

**Figures** are joined by `x`, `×` or `*`, as in `2 x 4.2 m x 8 ft 6 in` or `12 m2 x 150 mm`. A whole
number with no unit, or with `nr`, is a multiplier, and is never part of an opening's size. Any
other number needs its unit, and may have up to 18 decimal places.

**Units** are `mm`, `cm`, `m`, `in`, `ft` and `yd`, their squares (`m2` or `m²`) and cubes (`m3` or
`m³`), and `nr` for a count. Units of the same kind mix freely.

**Rounding.** All arithmetic is exact. A total is rounded once, with a half going away from zero, to
2 places for a length or an area and 3 for a volume.

## What's proved, and what's tested

Proved, for any rows, groups and declarations once they've been read (src/bill.stet):

- An item's exact total is its own additions less its own deductions, with each multiplier around a
  row applied exactly once.
- An opening is deducted exactly when a single one is larger than its trade's threshold. Smaller
  ones take nothing off, however many there are.
- Totalling stops exactly when a row names an undeclared item, is a different kind of measure from
  its item, or is a deduction with no threshold. The error has the sheet and line of such a row.

It's also proved that multiplying two dimensions gives the right kind and the exact product, and
that a total is rounded to the nearest printable amount, given its unit's size (src/quantity.stet).

Only tested: reading the sheets (their numbers, names, line numbers and nesting), collecting their
declarations, the sizes of the units, and printing the bill and its workings. The whole command is
compared on generated sheets with a model that writes out every copy of every row. That a number
converts to the program's own unit with nothing left over is checked on every call.
