# takeoff

`takeoff` is a command that totals construction measurements into a bill of quantities.

An estimator measures a building's drawings onto *takeoff sheets*. Here a sheet is a text file, in
which each row names an item of work, such as wall plaster, and gives its dimensions. Rows can be
repeated in groups, such as six rooms on each of three floors, and can deduct openings such as
doors. The *bill of quantities* is the total length, area, volume or count of each item, grouped by
trade.

## Making a bill

To build the program and bill the example sheet, run these commands in this folder:

    stet build                    # writes the program to tmp/main
    tmp/main examples/hotel.txt

That sheet is:

    trade Concrete
      item Floor slab: m3
    trade Plastering
      threshold 0.5 m2
      item Wall plaster: m2
    trade Joinery
      threshold 0 m
      item Skirting: m
      item Doors: nr

    repeat Floors: 3
      add Floor slab: 14 m x 9 m x 150 mm
      repeat Rooms: 6
        repeat Walls: 4
          add Wall plaster: 4.2 m x 2.7 m
          add Skirting: 4.2 m
        end
        add Doors: 1
        deduct Skirting: 900 mm
        deduct Wall plaster: 900 mm x 2.1 m        // the door
        deduct Wall plaster: 20 x 200 mm x 200 mm  // vents, each too small to deduct
      end
    end

Its bill is:

    Concrete
      Floor slab    56.700  m3

    Plastering
      Wall plaster  782.46  m2

    Joinery
      Skirting      286.20  m
      Doors             18  nr

Name several sheets to total them into one bill. An empty sheet is accepted, and adds nothing. A file
that's named twice, even through a link, is refused before any sheet is read, since its rows would
count twice. A copy is another sheet.

The command reads standard input only if you name no sheet, and `-` doesn't name standard input.

With `--workings`, the bill lists each row under its item, with its whole multiplier and whether its
opening was deducted.

A mistake in a sheet stops the bill with exit code 1, and a message such as

    hotel.txt:12: this row is an area, but 'Floor slab' is a volume in m3 (declared at hotel.txt:2)

The exit code is 2 for a wrong command line or a sheet that can't be read, and 3 if output was lost.

## Sheets

A sheet is UTF-8 text. One byte-order mark at the start of any line is ignored, so sheets that end
with a line break can be joined. Indentation is only for the reader, and `//` begins a comment.
Names ignore case, and how much space is between their words. A name may hold figures, which measure
and multiply nothing, so `repeat 3 floors of rooms: 6` multiplies by 6 alone.

| Line | What it does |
|-|-|
| `trade NAME` | Begins a trade, whose name is all the rest of the line, up to any comment. The thresholds and items below it on that sheet are its own. |
| `threshold FIGURES` | The trade deducts only openings that are larger than this. It may have one each for lengths, areas, volumes and counts, and needs one for each kind that it deducts. Zero, as in `0 m2` or `0 nr`, deducts everything. It's the size of one opening, so it takes no multiplier: `200 mm x 200 mm` is `0.04 m2`, and `200 x 200 mm` or `2 x 0.25 m2` stops the bill. So does any count but zero. |
| `item NAME: UNIT` | Declares an item, and the unit that it's billed in. |
| `let NAME: FIGURES` | Gives a name to some figures, which `[NAME]` then stands for. It needs no trade, and prints nothing. |
| `add ITEM: FIGURES` | Adds to an item, or to each of several that are joined by `&`. |
| `deduct ITEM: FIGURES` | Deducts an opening, if a single one is over the threshold. It may list several items too. |
| `repeat NAME: COUNT` … `end` | Multiplies all the rows between them. Groups nest up to 100 deep. The name is only for the reader, and may have no colon. |

Declarations and `let` lines hold for all the sheets, in any order, so they can be kept on a sheet
of their own. A `repeat` around one doesn't change it.

**Figures** are joined by `x`, `×` or `*`, as in `2 x 4.2 m x 8 ft 6 in` or `12 m2 x 150 mm`. A whole
number with no unit, or with `nr`, is a multiplier, and is no part of an opening's size, unless it's
in a sum's term that's taken away. Any other number needs its unit, and may have up to 18 decimal
places.

**Units** are `mm`, `cm`, `m`, `in`, `ft` and `yd`, their squares (`m2` or `m²`) and cubes (`m3` or
`m³`), and `nr` for a count, all in lower case. Units of the same kind mix freely.

**Rounding.** All arithmetic is exact. A total is rounded once, with a half going away from zero, to
2 places for a length or an area and 3 for a volume.

## One row for several items

An `add` or `deduct` row may list several items, in any order, joined by `&` with a space on each
side.

    add Plaster & Emulsion: [Girth] x [Height]
    deduct Blockwork & Plaster & Emulsion: 900 mm x 2.1 m

- Each item gets the whole of the row, just as it would from a row of its own. The items may belong
  to different trades, and have different units of the same kind.
- Each item's trade judges an opening by its own threshold, so it may be deducted from one item and
  be too small for the next.
- `--workings` shows the row under each of its items, in that item's unit.
- The bill stops at the row if an item is missing, undeclared or listed twice, is another kind of
  measure, or has no threshold for a deduction. Unknown words are quoted up to the next declared
  item, or the list's end.
- An item's own name may have an `&`, and it may be listed with others, as in
  `add Cut & fill & Disposal`. An `&` that touches a word, as in `T&G` or `Plaster &Emulsion`, is
  always part of a name.
- A row that can be read in more than one way stops the bill, and the message gives two readings. An
  item's whole name is just one of them. So if `Cut`, `Fill` and `Cut & fill` are all declared,
  whatever their trades, units or sheets, `add Cut & fill` is refused until one is renamed.
  Declaring all three is no mistake, and `add Fill & Cut` still has just one reading.

## Names and sums

Names and round brackets may stand wherever a figure does: in a row, a `repeat`, a threshold or a
`let`.

    let Height: 2.7 m
    let Girth: 2 x (4.2 m + 3.1 m)
    let Vents: 20 x 200 mm x 200 mm
    add Plaster: [Girth] x [Height]           // --workings shows "add 2 x 19.71"
    deduct Plaster: [Vents]                   // twenty small openings
    deduct Plaster: (6 m - 2 x 215 mm) x 1 m  // one opening, 5.57 m long

**Take care with a girth in a deduction.** The 2 in `[Girth]` is a multiplier, so a band around the
room is judged as two openings, each half its size. With a threshold of 0.5 m2, the first row below
takes nothing off, though the band is 0.73 m2, and only `--workings` shows that. To make it one
opening, write out each side, as the second row does.

    deduct Plaster: [Girth] x 50 mm                          // two of 0.365 m2, both too small
    deduct Plaster: (4.2 m + 3.1 m + 4.2 m + 3.1 m) x 50 mm  // one of 0.73 m2, deducted

**A name** gives just what its figures would, written out in round brackets in its place, so its
multiplier stays a multiplier.

- Names match as item names do, but are separate from them. They may have no colon or square
  bracket.
- They may be built on one another, in chains of up to 100 names. A name's multiplier may have up to
  18 digits.
- An unknown name stops the bill at the line that uses it. A name that's given twice stops it at the
  second `let`, even with the same figures, and one that depends on itself at a `let` in that
  circle. Any other mistake in a name's figures is reported at its `let`, even if nothing uses it.

**A sum** is terms joined by `+` and `-`, inside round brackets, which nest up to 100 deep on a
line. Each term is figures joined by `x`, which is worked first.

- A minus needs a space on each side, so `(8 m-6 m)` is refused. There's no leading sign, and no `x`
  may be left out.
- A drawing's `12' - 6"` is twelve and a half feet. So a minus stops the bill, in brackets or out,
  if it has a whole number of `ft` (with no decimal point) directly before it, and a number of `in`
  below 12 directly after. Write `12 ft 6 in` for feet and inches, or `(12 ft 0 in - 6 in)` to
  subtract.
- That check goes no further. `(20 ft - 36 in)`, `(12.0 ft - 6 in)`, `(12 ft - 2 x 3 in)`,
  `(12 ft - (6 in))` and `([Run] - 6 in)` are all subtractions, with no warning.
- The terms are all counts, which make a multiplier, or all lengths, which make one length with
  their multipliers worked into it. Areas and volumes keep rows of their own.
- A sum may be zero, or dip below zero on the way, but one that ends below zero stops the bill.
- Brackets with no `+` or `-` of their own change nothing: in `(20 x 200 mm) x 200 mm`, 20 is still
  a multiplier.
- In a deduction, a sum of lengths is one side of one opening, so it may have a count only within a
  term that's taken away, at any depth. `(20 x 200 mm + 600 mm)` stops the bill there, even through
  a name. Write each length out, or give each opening its own row.
- A threshold may have no count, even within a name or a sum, unless all that it holds is a lone
  zero.

## What's proved, and what's tested

The rules below are proved for every input, but say nothing of a run that panics or runs out of
memory. Those about figures and items begin from what was found in a line's text, and finding that
is only tested. The first three are the rules in SPEC.md.

1. **Every multiplier applies exactly once.** An item's exact total is its own additions less its
   own deductions, each multiplied by its own counts and by just the `repeat` lines that enclose it.
2. **An opening is judged before it's multiplied.** It's deducted exactly when a single one is
   larger than its trade's threshold. Smaller ones take nothing off, however many there are.
3. **Different kinds of measure are never added.** A row of another kind than its item stops the
   bill. An error in totalling always points to a row that can't be billed.

These are proved too:

- **No line is lost.** If there's a bill, each line of each named file was read once, and no two
  names led to the same file when the run began. A line that can't be understood, or is out of
  place, stops the bill, and an unusual line break can't hide a row in a comment.
- **Declarations are kept.** An item or a threshold belongs to the nearest trade above it, and two
  declarations that contradict each other stop the bill.
- **Arithmetic is exact.** The units have their legal sizes, and conversions, products and sums lose
  nothing. A sum is all lengths or all counts, and never ends below zero. A total is rounded to the
  nearest amount that can be printed, and its digits spell that amount.
- **A count never enlarges an opening or a threshold.** An opening is no larger than it would be
  with every count, and every term that's taken away, struck out. A threshold is just the size that
  its dimensions give, or a lone zero. A counted deduction is taken off in full, or there's no bill.
- **A name stands for its figures.** It gives the same multiplier and size as they would, written
  out in round brackets. If there's a bill, no name was given twice.
- **A row goes to just the items that it lists,** or else stops the bill. Each gets what a row of
  its own would give it, in any order that's accepted. Declaring more items can stop the bill, but
  can't move a row to other items.
- **The workings explain the totals.** Each row has one for each of its items, and before they're
  rounded, an item's workings add up to its total.
- **The bill is whole.** Each item that has rows is laid out once, under its own trade, with its own
  total in its own unit. After a mistake, none of the bill is printed and the exit code isn't 0.
  With code 0, all of it was printed.

Everything else is only tested, including:

- what a line has to look like, which spellings of a name are the same, and how figures are split
  up, including the refusal of a minus between feet and inches
- that there's a bill whenever nothing is wrong, as with names in any order or a list with just one
  reading
- that circles of names, and chains of over 100, are refused
- the bill's order, spelling and decimal places, passing the totals and workings to its layout, and
  turning that into text
- messages and warnings, which exit code a failure gets, and how long a run takes.

The tests compare the whole command with a model that writes out every copy of every row
(src/model.tests), and compare names and sums with a second model (src/sums_model.tests). To check
everything, run:

    stet prove --thorough
    stet test --thorough --scripts

## The code

src/main.stet reads the files and prints the bill. In between, it calls these modules in order.

| Module | What it does |
|-|-|
| sheet_lines | Splits each sheet's bytes into lines. |
| definitions | Gathers the `let` lines, and evaluates them. |
| sheet | Puts the other lines under their trades and in their groups, to make a `Takeoff`. |
| catalog | Files the declarations, and refuses those that contradict each other. |
| bill | Totals the rows. It asks item_list which items each one is for. |
| report | Lays out the bill. |

Each kind of line is read by src/statement.stet, and its figures by src/measurement.stet. A file
whose name ends in `_rules` has a module's spec functions and proofs.
