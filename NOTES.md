# Notes

## Open questions
- **Should a void in an item that's measured by volume be judged by its face area?** Some methods
  of measurement do that for brickwork. SPEC.md says "its own size", so it's judged by its volume,
  and a trade has one threshold for each of length, area, volume and count.
- **What if a trade gives no threshold?** SPEC.md says that the user gives it, so a deduction that
  has none to be judged by stops the bill. Neither "deduct it" nor "leave it" is assumed.
- **May an item's total be below zero?** A sheet of omissions could mean that, so it's printed, with
  a warning.

## Rules that must always hold
1. Every multiplier around a row applies to it exactly once, whether it adds or deducts.
2. An opening is deducted only when its own size is over its trade's threshold. Twenty small vents
   never count as one large hole.
3. An area is never added to a volume, nor any other two kinds of measure. Such a row stops the
   bill, and the error points to it.
4. Every row counts toward the item that it names, and no other. A line that can't be understood
   stops the bill, and is never skipped.
5. Nothing is lost to rounding on the way. A total is rounded once, when it's printed.
