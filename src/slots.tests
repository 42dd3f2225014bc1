import codec

fn save_at(counter: u64, woven: Size) -> Save {
  Save { counter, mark: Mark { fingerprint: 7, woven } }
}

// Bookmarks outlive a release, so these bytes must go on meaning the same.
test "the layout of a slot" {
  save = Save { counter: 2, mark: Mark { fingerprint: 3, woven: 260, has_quit: true } }
  expect codec.hex(encode(save)[..36])
    == "4c4f4f4d0100000002000000000000000300000000000000040100000000000054a58b04"
  expect encode(save)[36..].all(byte => byte == 0)
}

test "any flipped bit of a record is seen" {
  for bit in 0..36 * 8 {
    var block = encode(save_at(41, 12))
    block[bit / 8] ^= u8(1 << (bit % 8))
    expect decode(block) is none
  }
}

test "a write that stops at any byte leaves the old save, the new one or damage" {
  (before, after) = (save_at(255, 300), save_at(257, 298))
  for cut in 0..=36 {
    left = decode(concat([encode(after)[..cut], encode(before)[cut..]]))
    expect left is none or left == before or left == after
  }
}

test "blank and short blocks aren't sound" {
  expect decode(List.filled(slot_size, each(u8(0), u8(0xff)))) is none
  expect decode(encode(save_at(1, 1))[..35]) is none
}

// A record with another first or second word, and a checksum to match.
fn record_with(word: Size, value: u32) -> List<u8> {
  var record = copy encode(save_at(1, 1))[..32]
  for index, byte in value.le_bytes() { record[4 * word + index] = byte }
  record.put_le32(crc.crc32(0, record))
  record
}

test "another format's record isn't sound, and only a 1 means that the weaver quit" {
  expect decode(record_with(0, 0)) is none
  expect decode(record_with(1, 1))?.mark.has_quit == true
  expect decode(record_with(1, 2))?.mark.has_quit == false
}

test "saves alternate, and a step backward wins" {
  var slots = Slots {}, written = List<Slot>()
  for woven in [5, 6, 7, 6] {
    written.push(slots.older())
    slots = slots.holding(slots.older(), slots.next_save(Mark { fingerprint: 7, woven }))
  }

  expect written == [:first, :second, :first, :second]
  expect slots.newest() == save_at(3, 6)
}

test "the counter wraps around" {
  expect Slots { first: save_at(u64.max_value(), 5), second: save_at(0, 4) }.newest()
    == save_at(0, 4)
}
