# Notes

## Open questions
None.

## Rules that must always hold
1. Every multiplier around a row applies to it exactly once, whether it adds or deducts.
2. An opening is deducted only when its own size is over its trade's threshold. Twenty small vents
   never count as one large hole.
3. Two kinds of measure, such as an area and a volume, are never added, in a total or in a sum. A
   line that would add them stops the bill, and the error points to it.
4. Each item that a row lists gets just what a row of its own would give it, in whatever order
   they're listed, and no other item gets anything. A line that can't be understood stops the bill,
   and is never skipped.
5. All arithmetic is exact, in sums as in totals. A total is rounded once, when it's printed.
6. A threshold that's accepted is exactly the size that its dimensions give, or a count of zero. No
   multiplier ever goes into one.
7. A counted deduction is either taken off in full or stops the bill. It's never ignored.
8. Within the limits on names and brackets, a name gives just the bill that its figures would,
   written out in round brackets in its place.
9. A multiplier enters an opening's size only within a term that's taken away.
10. Declaring another item never moves a row's quantity to a different item. At most, it stops the
    bill.
11. Whole feet, a dash and under twelve inches are never billed as a subtraction.

## Other rules
- A void in an item that's measured by volume is judged by its volume, and not by its face area.
- A total below zero is printed, with a warning.
- An item's name is unique across all trades. A declaration may be repeated, but one that gives an
  item another trade or unit, or a trade another threshold, stops the bill.
- A row is refused for a missing, undeclared or repeated item before its kind and thresholds are
  checked, which is done item by item, from the left.
- A reading that lists an item twice is still a reading, so with the items `Cut` and `Cut & cut`,
  `add Cut & cut` stops the bill.
- Names match by Unicode's default rules for case, so Turkish ı and İ don't pair with I and i.
- Trades and items are billed in the order of their first declaration, with that spelling. An item
  with no rows is left out, and so is a trade with no such items.
- A multiplier may be 0. The rows that it covers are still checked, and their items are still listed.
- A group has to end on the sheet where it began.
- Lines end with LF or CR LF. Any other line break between two words, even in a comment, stops the
  bill: a lone CR, a vertical tab, a form feed, U+0085, U+2028 or U+2029.
- A second byte-order mark, or one that isn't at the start of a line, is an ordinary character.
- Only the first mistake that's found is reported. Any sheet may give a name, so all the sheets are
  read as text first, then their `let` lines are worked out, and then their other lines.
- A count of 0 or 1 is still a count, in a threshold or in a deduction's sum. `(0)` is a lone zero,
  and so is a name for `0`, but `(0 + 0)` and `(1 - 1)` aren't.
- A sum that ends below zero stops the bill even inside another sum, or when it's multiplied by 0.
- `//` begins a comment even inside square brackets, so no name can hold it.
- Only feet and inches may stand side by side, with a space after `ft`. Numbers have no sign and no
  commas, and at most 5,000 digits.
- The figures in `--workings` are each rounded for display, so they may not add up to the last place.
