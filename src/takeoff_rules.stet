// What groups mean, for the claims in sheet.stet and bill.stet. None of this is built.
part of takeoff

// A row, with the product of the multipliers of the groups around it.
pub spec data Repeated { row: Row, repeats: Int }

pub spec fn Entry.rows(self, repeats: Int) -> [Repeated] {
  match self {
    :row(row) => [Repeated { row, repeats }]
    :group(group) => group.entries.flat_map(inner => inner.rows(repeats * group.times.value()))
  }
}

pub spec fn rows_of(entries: [Entry], repeats: Int) -> [Repeated] {
  entries.flat_map(entry => entry.rows(repeats))
}
