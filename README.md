# takeoff

Totals construction takeoff sheets into a bill of quantities: the length, area, volume or count of
each item, grouped by trade.

    stet build                    # writes the program to tmp/main
    tmp/main examples/hotel.txt

That sheet is:

    trade Concrete
      item Floor slab: m3
    trade Plastering
      threshold 0.5 m2
      item Wall plaster: m2
    trade Joinery
      threshold 0 m
      item Skirting: m
      item Doors: nr

    repeat Floors: 3
      add Floor slab: 14 m x 9 m x 150 mm
      repeat Rooms: 6
        repeat Walls: 4
          add Wall plaster: 4.2 m x 2.7 m
          add Skirting: 4.2 m
        end
        add Doors: 1
        deduct Skirting: 900 mm
        deduct Wall plaster: 900 mm x 2.1 m        // the door
        deduct Wall plaster: 20 x 200 mm x 200 mm  // vents, each too small to deduct
      end
    end

Its bill is:

    Concrete
      Floor slab    56.700  m3

    Plastering
      Wall plaster  782.46  m2

    Joinery
      Skirting      286.20  m
      Doors             18  nr

Name several sheets to total them into one bill. An empty sheet is accepted, and adds nothing. A file
that's named twice, even through a link, is refused before any sheet is read, since its rows would
count twice. A copy is another sheet.

The command reads standard input only if you name no sheet, and `-` doesn't name standard input.

With `--workings`, the bill lists each row under its item, with its whole multiplier and whether its
opening was deducted.

A mistake in a sheet stops the bill with exit code 1, and a message such as

    hotel.txt:12: this row is an area, but 'Floor slab' is a volume in m3 (declared at hotel.txt:2)

The exit code is 2 for a wrong command line or a sheet that can't be read, and 3 if output was lost.

## Sheets

A sheet is UTF-8 text. One byte-order mark at the start of any line is ignored, so sheets that end
with a line break can be joined. Indentation is only for the reader, and `//` begins a comment.
Names ignore case, and how much space is between their words. A name may hold figures, which measure
and multiply nothing, so `repeat 3 floors of rooms: 6` multiplies by 6 alone.

| Line | What it does |
|-|-|
| `trade NAME` | Begins a trade, whose name is all the rest of the line, up to any comment. The thresholds and items below it on that sheet are its own. |
| `threshold FIGURES` | The trade deducts only openings that are larger than this. It may have one each for lengths, areas, volumes and counts, and needs one for each kind that it deducts. Zero, as in `0 m2` or `0 nr`, deducts everything. It's the size of one opening, so it takes no multiplier: `200 mm x 200 mm` is `0.04 m2`, and `200 x 200 mm` or `2 x 0.25 m2` stops the bill. So does any count but zero. |
| `item NAME: UNIT` | Declares an item, and the unit that it's billed in. |
| `let NAME: FIGURES` | Gives a name to some figures, which `[NAME]` then stands for. It needs no trade, and prints nothing. |
| `add ITEM: FIGURES` | Adds to an item, or to each of several that are joined by `&`. |
| `deduct ITEM: FIGURES` | Deducts an opening, if a single one is over the threshold. It may list several items too. |
| `repeat NAME: COUNT` … `end` | Multiplies all the rows between them. Groups nest up to 100 deep. The name is only for the reader, and may have no colon. |

Declarations and `let` lines hold for all the sheets, in any order, so they can be kept on a sheet
of their own. A `repeat` around one doesn't change it.

**Figures** are joined by `x`, `×` or `*`, as in `2 x 4.2 m x 8 ft 6 in` or `12 m2 x 150 mm`. A whole
number with no unit, or with `nr`, is a multiplier, and is no part of an opening's size, unless it's
in a sum's term that's taken away. Any other number needs its unit, and may have up to 18 decimal
places.

**Units** are `mm`, `cm`, `m`, `in`, `ft` and `yd`, their squares (`m2` or `m²`) and cubes (`m3` or
`m³`), and `nr` for a count, all in lower case. Units of the same kind mix freely.

**Rounding.** All arithmetic is exact. A total is rounded once, with a half going away from zero, to
2 places for a length or an area and 3 for a volume.

## One row for several items

An `add` or `deduct` row may list several items, in any order, joined by `&` with a space on each
side.

    add Plaster & Emulsion: [Girth] x [Height]
    deduct Blockwork & Plaster & Emulsion: 900 mm x 2.1 m

- Each item gets the whole of the row, just as it would from a row of its own. The items may belong
  to different trades, and have different units of the same kind.
- Each item's trade judges an opening by its own threshold, so it may be deducted from one item and
  be too small for the next.
- `--workings` shows the row under each of its items, in that item's unit.
- The bill stops at the row if an item is missing, undeclared or listed twice, is another kind of
  measure, or has no threshold for a deduction. Unknown words are quoted up to the next declared
  item, or the list's end.
- An item's own name may have an `&`, and it may be listed with others, as in
  `add Cut & fill & Disposal`. An `&` that touches a word, as in `T&G` or `Plaster &Emulsion`, is
  always part of a name.
- A row that can be read in more than one way stops the bill, and the message gives two readings. An
  item's whole name is just one of them. So if `Cut`, `Fill` and `Cut & fill` are all declared,
  whatever their trades, units or sheets, `add Cut & fill` is refused until one is renamed.
  Declaring all three is no mistake, and `add Fill & Cut` still has just one reading.

## Names and sums

Names and round brackets may stand wherever a figure does: in a row, a `repeat`, a threshold or a
`let`.

    let Height: 2.7 m
    let Girth: 2 x (4.2 m + 3.1 m)
    let Vents: 20 x 200 mm x 200 mm
    add Plaster: [Girth] x [Height]           // --workings shows "add 2 x 19.71"
    deduct Plaster: [Vents]                   // twenty small openings
    deduct Plaster: (6 m - 2 x 215 mm) x 1 m  // one opening, 5.57 m long

**Take care with a girth in a deduction.** The 2 in `[Girth]` is a multiplier, so a band around the
room is judged as two openings, each half its size. With a threshold of 0.5 m2, the first row below
takes nothing off, though the band is 0.73 m2, and only `--workings` shows that. To make it one
opening, write out each side, as the second row does.

    deduct Plaster: [Girth] x 50 mm                          // two of 0.365 m2, both too small
    deduct Plaster: (4.2 m + 3.1 m + 4.2 m + 3.1 m) x 50 mm  // one of 0.73 m2, deducted

**A name** gives just what its figures would, written out in round brackets in its place, so its
multiplier stays a multiplier.

- Names match as item names do, but are separate from them. They may have no colon or square
  bracket.
- They may be built on one another, in chains of up to 100 names. A name's multiplier may have up to
  18 digits.
- An unknown name stops the bill at the line that uses it. A name that's given twice stops it at the
  second `let`, even with the same figures, and one that depends on itself at a `let` in that
  circle. Any other mistake in a name's figures is reported at its `let`, even if nothing uses it.

**A sum** is terms joined by `+` and `-`, inside round brackets, which nest up to 100 deep on a
line. Each term is figures joined by `x`, which is worked first.

- A minus needs a space on each side, so `(8 m-6 m)` is refused. There's no leading sign, and no `x`
  may be left out.
- A drawing's `12' - 6"` is twelve and a half feet. So a minus stops the bill, in brackets or out,
  if it has a whole number of `ft` (with no decimal point) directly before it, and a number of `in`
  below 12 directly after. Write `12 ft 6 in` for feet and inches, or `(12 ft 0 in - 6 in)` to
  subtract.
- That check goes no further. `(20 ft - 36 in)`, `(12.0 ft - 6 in)`, `(12 ft - 2 x 3 in)`,
  `(12 ft - (6 in))` and `([Run] - 6 in)` are all subtractions, with no warning.
- The terms are all counts, which make a multiplier, or all lengths, which make one length with
  their multipliers worked into it. Areas and volumes keep rows of their own.
- A sum may be zero, or dip below zero on the way, but one that ends below zero stops the bill.
- Brackets with no `+` or `-` of their own change nothing: in `(20 x 200 mm) x 200 mm`, 20 is still
  a multiplier.
- In a deduction, a sum of lengths is one side of one opening, so it may have a count only within a
  term that's taken away, at any depth. `(20 x 200 mm + 600 mm)` stops the bill there, even through
  a name. Write each length out, or give each opening its own row.
- A threshold may have no count, even within a name or a sum, unless all that it holds is a lone
  zero.

## What's proved, and what's tested

The rules listed here are proved for every input, but say nothing of a run that panics or runs out
of memory. Three jobs that they share are only tested:

- **Making sense of a line's text.** That's what a line has to look like, which spellings of a name
  are the same, and how figures are split into numbers, units, names, brackets and terms. That
  includes refusing a minus between feet and inches. The rules about figures and items begin from
  what was found.
- **Giving a bill whenever nothing is wrong.** Where a rule says just what stops the bill, it's about
  that one step, and not the whole command.
- **Messages and warnings.** That includes which item a message names, and which line it points to,
  unless a rule below says so.

**Reading a sheet** (src/sheet.stet)

- Each line that has a word before its comment is read once, in order, with its own line number. One
  byte-order mark at its start is dropped first. An unusual line break can't hide a row in a comment.
- Every `let` line of every sheet is read, once, and one that can't be read stops the bill.
- The other lines are accepted exactly when each can be understood and is in its place: items and
  thresholds below a trade, and each `repeat` with its `end`, at most 100 deep.
- A row is multiplied by the counts of just those `repeat` lines that enclose it. An item or a
  threshold belongs to the nearest trade above it.

**Figures** (src/figures.stet, src/measurement.stet, src/quantity.stet)

- A count goes into a row's multiplier and not its size, unless it's within a sum of lengths. The
  dimensions multiply exactly, to the right kind of measure. Two figures that stand side by side are
  only added if both are lengths.
- A sum is exact. It's accepted exactly when its terms can be worked out, are all lengths or all
  counts, and don't end below zero. Brackets with no sum in them change nothing.
- A deduction refuses a count within a sum of lengths, even through a name, unless it's in a term
  that's taken away. It accepts all other figures that can be worked out.
- An opening is never larger than it would be if you struck out every count, and every term that's
  taken away.
- A threshold is exactly the size that its dimensions give. It's refused if it has a count, even
  within a name or a sum, unless all that it holds is a lone zero. All other thresholds that can be
  worked out are accepted.
- The units have their legal sizes, and a number that's accepted is converted with nothing lost.
- A total is rounded to the nearest amount that can be printed, and its digits spell that amount.
  How many places each kind of measure gets is only tested.

**Names** (src/definitions.stet)

- If there's a bill, no name was given twice, and each stands for just what its figures come to,
  even if nothing uses it.
- A name gives the same multiplier and size as its figures would, written out in round brackets. The
  rules above accept or refuse both alike.
- It's only tested that good names are accepted in any order, and that circles and chains of over
  100 are refused.

**Declarations** (src/catalog.stet)

- They stop the bill exactly when two of them contradict each other, and the error is at one of
  those. Otherwise they're all kept, and nothing else is.
- That the first declaration sets the order and the spelling is only tested.

**A row's items** (src/item_list.stet, src/bill.stet)

- A row that lists declared items goes to just those items, or else stops the bill. So one that can
  be read in two ways always stops it, even if one of them is an item's whole name.
- Declaring more items never moves a row to other ones. At most, it stops the bill.
- A row that's accepted is for at least one item, and for none twice. A name with no `&` is never
  taken for a list.
- A row gives each of its items just what a row of its own would, and gives nothing to any other.
- If a row's items are accepted in two orders, each item gets the same amount from both.
- An item's whole name is only refused as a list if it can be read as one. That a list with just one
  reading, and no item twice, is always accepted is only tested. So is how long a list takes.

**Totals** (src/bill.stet)

- An item's exact total is its own additions less its own deductions, with each multiplier around a
  row applied exactly once.
- An opening is deducted exactly when a single one is larger than the threshold that was given for
  its item's trade. Smaller ones take nothing off, however many there are.
- A counted deduction is taken off in full, or else there's no bill.
- Totalling stops exactly when a row's list is refused, or one of its items is undeclared, is a
  different kind of measure, or has no threshold for a deduction. The error is at such a row.
- Each row has one working for each of its items, which has its whole multiplier and says whether it
  was added, deducted or too small. Before they're rounded, an item's workings add up to its total.

**The bill** (src/report.stet, src/main.stet)

- The bill is worked out from all the rows and declarations of each file that's named.
- There's no bill if two names lead to the same file when the run begins. Different files are never
  taken for one.
- Each item that has rows is laid out once, under its own trade, with its own total in its own unit.
  Any workings come below it, in the same unit. Passing the totals and workings to this layout, and
  turning it into text, are only tested.
- After a mistake, none of the bill is printed and the exit code isn't 0. With code 0, all of it was
  printed. Which other code a run gets is only tested.

The whole command is also compared with a model that writes out every copy of every row
(src/model.tests). Its generated sheets come in several files, with counts, imperial items, several
items to a trade or a row, names, sums and bad lines, and are billed with and without `--workings`.
A second model works out generated figures, with their names and with those written out
(src/sums_model.tests).
