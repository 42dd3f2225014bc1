part of draft

// The number of picks that the weaver is told is the number in the written-out draft.
pub proof fn size_is_right(sequence: Sequence) {
  claim sequence.size == written_out(sequence.items).size

  sizes_add_up(sequence.items)
}

proof fn sizes_add_up(items: [Item]) {
  claim written_out(items).size == items.sum(item => item.size())

  prove every item in items { picks_of(item).size == item.size() } by { item_size(item) }

  size_of_parts(items)
}

proof fn size_of_parts(items: [Item]) {
  require every item in items { picks_of(item).size == item.size() }
  claim written_out(items).size == items.sum(item => item.size())
}

proof fn item_size(item: Item) {
  claim picks_of(item).size == item.size()

  if item is :repeat(repeat) {
    prove every inner in repeat.body.items { picks_of(inner).size == inner.size() } by {
      item_size(inner)
    }

    size_of_parts(repeat.body.items)
    repeated_size(round_of(written_out(repeat.body.items), repeat.manner), repeat.manner.times)
  }
}

// An item's picks come straight after those of the items before it.
proof fn item_in_context(items: [Item], index: Int, offset: Int) {
  require 0 <= index < items.size, offset >= 0
  claim if offset < items[index].size() {
    written_out(items)[items[..index].sum(item => item.size()) + offset]
      == picks_of(items[index])[offset]
  }

  item_size(items[index])
}

proof fn repeated_size(picks: [Pick], times: Int) {
  require times >= 0
  claim repeated(picks, times).size == times * picks.size
}

proof fn repeated_wraps(picks: [Pick], times: Int, index: Int) {
  require times >= 0, 0 <= index < times * picks.size
  claim repeated(picks, times).size == times * picks.size
  claim repeated(picks, times)[index] == picks[index % picks.size]
}
