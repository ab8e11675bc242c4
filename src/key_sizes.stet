// Says how long an item's key could be, at some point in a list such as "cut & fill & disposal".
// Only a few sizes are possible, and trying just those keeps a long name from slowing every list.
//
// A text's head is what stands before its first ampersand. A key that has an ampersand has the same
// head as any list that begins with it, so its size is filed under that head. Any other key would
// end at the space before the list's first ampersand, so it needn't be filed.
pub type KeySizes { by_head: Map<Text, List<Size>> }

pub fn KeySizes.new() -> KeySizes { KeySizes { by_head: Map() } }

pub spec fn KeySizes.covers(self, key: Str) -> Bool {
  if key.has('&') {
    @by_head.get(key.cut('&').0) is some(sizes) and sizes.has(key.size)
  }
}

pub fn KeySizes.add(edit self, key: Str) {
  if key.cut('&') is (head, some(_)) { @by_head.get_or_insert(head, []).push_unique(key.size) }
}

// Includes the size of every added key that the list begins with, if " &" follows it there.
pub fn KeySizes.to_try(self, list: Str) -> List<Size> {
  head = list.cut('&').0
  var sizes = @by_head.get(head) else List<Size>()
  if head.size > 0 { sizes.push(head.size - 1) }
  sizes
}
