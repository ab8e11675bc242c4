// What the sheets say, once they've been read: their declarations, and their rows in groups.
part takeoff_rules

import big { Nat }
import ./name { Name }
import ./problem { Place, Problem }
import ./quantity { Quantity, Unit }

pub data Item { place: Place, name: Name, unit: Unit }

pub type Threshold { pub readonly place: Place, pub readonly size: Quantity }
  // A counted opening is one thing, so it could never be over any other count.
  claim if @size.kind is :count { @size.ticks.value() == 0 }

pub fn Threshold.new(take place: Place, take size: Quantity) -> Threshold {
  proved require if size.kind is :count { size.ticks.value() == 0 }

  Threshold { place, size }
}

pub data Trade { name: Name, items: List<Item> = [], thresholds: List<Threshold> = [] }

pub type Action = add | deduct

// All that a row has before its colon: an item's name, or several that are joined by ampersands.
// Its key is made as a name's is. Only item_list.stet can tell which items those are.
pub data ItemList { text: Text, key: Text }

// `size` is that of a single thing, and `times` is how many of them the row itself counts.
pub type Row {
  pub readonly place: Place,
  pub readonly action: Action,
  pub readonly item_list: ItemList,
  pub readonly times: Nat,
  pub readonly size: Quantity,
}
  // Counted things have no size of their own, so the whole count is in `times`.
  claim if @size.kind is :count { @size.ticks.value() == 1 }

pub fn Row.new(
  take place: Place,
  action: Action,
  take item_list: ItemList,
  take times: Nat,
  take size: Quantity,
) -> Row {
  proved require if size.kind is :count { size.ticks.value() == 1 }

  Row { place, action, item_list, times, size }
}

pub fn Row.problem(self, message: Str) -> Problem { Problem { place: @place, message } }

// `place` is the line that opens the group.
pub data Group { place: Place, times: Nat, entries: List<Entry> = [] }
pub type Entry = row(Row) | group(Group)

// The declarations and rows of any number of sheets.
pub data Takeoff { trades: List<Trade> = [], entries: List<Entry> = [] }
