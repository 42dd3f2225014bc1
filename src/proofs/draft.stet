part of draft

// The number of picks that the weaver is told is the number in the written-out draft.
pub proof fn size_is_right(sequence: Sequence) {
  claim sequence.size == written_out(sequence.items).size

  sizes_add_up(sequence.items)
}

proof fn sizes_add_up(items: [Item]) {
  claim all_printed(items).size == items.sum(item => item.printed_size())

  prove every item in items { printed_of(item).size == item.printed_size() } by { item_size(item) }

  size_of_parts(items)
}

proof fn size_of_parts(items: [Item]) {
  require every item in items { printed_of(item).size == item.printed_size() }
  claim all_printed(items).size == items.sum(item => item.printed_size())
}

proof fn item_size(item: Item) {
  claim printed_of(item).size == item.printed_size()

  if item is :repeat(repeat) {
    prove every inner in repeat.body.items { printed_of(inner).size == inner.printed_size() } by {
      item_size(inner)
    }

    size_of_parts(repeat.body.items)
    repeated_size(round_of(all_printed(repeat.body.items), repeat.manner), repeat.manner.times)
  }
}

// An item's picks come straight after those of the items before it.
proof fn item_in_context(items: [Item], index: Int, offset: Int) {
  require 0 <= index < items.size, offset >= 0
  claim if offset < items[index].printed_size() {
    all_printed(items)[items[..index].sum(item => item.printed_size()) + offset]
      == printed_of(items[index])[offset]
  }

  item_size(items[index])
}

proof fn repeated_size(picks: [Printed], times: Int) {
  require times >= 0
  claim repeated(picks, times).size == times * picks.size
}

proof fn repeated_wraps(picks: [Printed], times: Int, index: Int) {
  require times >= 0, 0 <= index < times * picks.size
  claim repeated(picks, times).size == times * picks.size
  claim repeated(picks, times)[index] == picks[index % picks.size]
}
