// The two slots of a bookmark: what their bytes mean, which one is newest, and which to write next.
//
// A slot is a record of 36 bytes, followed by zeros. The numbers are little-endian.
//
//      0  "LOOM"
//      4  u32  1 if the weaver quit, and otherwise 0
//      8  u64  the counter
//     16  u64  the draft's fingerprint
//     24  u64  the number of picks woven
//     32  u32  the CRC-32 of the bytes above
import crc

// A disk writes whole blocks, so each slot has its own, and a torn write can't reach the other.
pub const slot_size = 4096

const magic: u32 = 0x4d4f_4f4c
const checksum_at = 32

pub table Slot | offset: Int {
  first        | 0
  second       | slot_size
}

// A place in a draft. `has_quit` is true only in the last save of a run that the weaver ended.
pub data Mark { fingerprint: u64, woven: Size, has_quit: Bool = false }

pub data Save { counter: u64, mark: Mark }

// What the slots hold. A slot that's damaged, or was never written, is none.
pub data Slots { first: Save? = none, second: Save? = none }

pub fn encode(save: Save) -> List<u8> {
  claim result.size == slot_size
  claim decode(result) == save

  var block = List<u8>()
  block.put_le32(magic)
  block.put_le32(if save.mark.has_quit { 1 } else { 0 })
  block.put_le64(save.counter)
  block.put_le64(save.mark.fingerprint)
  block.put_le64(u64(save.mark.woven))
  block.put_le32(crc.crc32(0, block))
  block.grow_to(slot_size, 0)
  block
}

// Returns none unless the block holds a sound record.
pub fn decode(block: [u8]) -> Save? {
  claim if result is not none {
    block.size >= 36 and block.le32(32) == crc.crc32(0, block[..32])
  }

  checksum = try block.le32(checksum_at)
  if checksum != crc.crc32(0, block[..checksum_at]) or block.le32(0) != magic { return none }

  mark = Mark {
    fingerprint: try block.le64(16),
    woven: try Size.of(try block.le64(24)),
    has_quit: block.le32(4) == 1,
  }

  Save { counter: try block.le64(8), mark }
}

// Counters wrap around, so that every one of them has a later one.
fn is_later(counter: u64, than: u64) -> Bool { 0 < counter -% than < 1 << 63 }

// The slot that the next save goes to. A damaged slot counts as older than a sound one.
pub fn Slots.older(self) -> Slot {
  first = @first else return :first
  second = @second else return :second
  if is_later(second.counter, first.counter) { :first } else { :second }
}

// The newest sound save. Only the counters decide, since the weaver may have stepped backward.
pub fn Slots.newest(self) -> Save? {
  claim (result is none) == (@first is none and @second is none)
  claim result == @first or result == @second

  // Of two saves that were made one after the other, it's the second, whatever places they hold.
  claim if @first is some(first) and @second is some(second) {
    (if second.counter == first.counter +% 1 { result == second })
      and (if first.counter == second.counter +% 1 { result == first })
  }

  match @older() {
    :first => @second
    :second => @first
  }
}

pub fn Slots.has_damage(self) -> Bool { @first is none or @second is none }

// The save that would make `mark` the newest.
pub fn Slots.next_save(self, mark: Mark) -> Save {
  claim if @newest() is some(save) { result.counter == save.counter +% 1 }

  Save { counter: if @newest() is some(save) { save.counter +% 1 } else { 0 }, mark }
}

pub fn Slots.holding(self, slot: Slot, save: Save?) -> Slots {
  match slot {
    :first => Slots { ..self, first: save }
    :second => Slots { ..self, second: save }
  }
}

pub proof fn slots_share_no_block() {
  claim Slot.first.offset % 4096 == 0 and Slot.second.offset % 4096 == 0
  claim Slot.first.offset + slot_size <= Slot.second.offset
}

// The latest save wins, whatever place it holds and whatever was in the slots before.
pub proof fn latest_save_wins(slots: Slots, mark: Mark) {
  claim slots.holding(slots.older(), slots.next_save(mark)).newest() is some(save)
    and save.mark == mark
}

// A write that's torn leaves the save before it as the newest, and leaves damage to be seen.
pub proof fn torn_write_costs_only_itself(slots: Slots) {
  claim slots.holding(slots.older(), none).newest() == slots.newest()
  claim slots.holding(slots.older(), none).has_damage()
}

// If either slot is damaged after a save, the place is that save's or the one just before it.
pub proof fn damage_costs_one_save(slots: Slots, mark: Mark, damaged: Slot) {
  require slots.newest() is not none

  claim slots.holding(slots.older(), slots.next_save(mark)).holding(damaged, none).newest()
      is some(save)
    and (save.mark == mark or save == slots.newest())
}
