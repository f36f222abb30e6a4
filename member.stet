// One of the pool's drives, and which of its slots are empty.

import bitset { BitSet }

import ./drives { DriveId }

// A drive that's away keeps its files' chunks, but gets nothing new until it's back. Unless it's
// refilled, one that's written off is never used again, and stays a member only until its chunks
// are rebuilt.
pub type Standing = active | away | written_off

// A random number that a blank drive is given as it joins or is refilled, and that its labels keep.
// If it's wiped, and labeled again by a group that doesn't know of it, the badge is all that
// differs. It's 0 for the drives that a pool was formatted with, and any that joined before there
// were badges.
pub type Badge = u64

// Whose a label is. A drive is only taken for a member if both of these match.
pub data Identity { drive: DriveId, badge: Badge = 0 }

pub type Member {
  pub readonly slots: Size,
  pub readonly free: Size,
  vacant: BitSet,
  pub standing: Standing = :active,
  pub badge: Badge = 0,
}
  // The count of free slots is right, and no slot lies past the drive's end.
  claim @free == range_list(0, @slots).count(slot => @vacant.has(slot))
  claim every slot: Int {
    if @vacant.has(slot) { 0 <= slot < @slots }
  }

pub fn Member.new(slots: Size) -> Member {
  claim result.slots == slots and result.free == slots

  Member { slots, free: slots, vacant: BitSet.new().complement(slots) }
}

pub fn Member.is_vacant(self, slot: Size) -> Bool { @vacant.has(slot) }

// The first empty slot from `start` on.
pub fn Member.first_vacant(self, start: Size) -> Size? {
  claim if result is some(slot) { slot >= start and @is_vacant(slot) }
  claim if start == 0 and @free > 0 { result is not none }

  @vacant.first_from(start)
}

pub fn Member.occupy(edit self, slot: Size) {
  proved require @is_vacant(slot)
  claim @slots == old @slots and @free == old @free - 1
  claim every other: Size {
    @is_vacant(other) == (other != slot and (old self).is_vacant(other))
  }

  spec before = @vacant
  @vacant.remove(slot)
  proof count_differs_at(range_list(0, @slots), slot, n => before.has(n), n => @vacant.has(n))
  @free -= 1
}

pub fn Member.vacate(edit self, slot: Size) {
  proved require slot < @slots and not @is_vacant(slot)
  claim @slots == old @slots and @free == old @free + 1
  claim every other: Size {
    @is_vacant(other) == (other == slot or (old self).is_vacant(other))
  }

  spec before = @vacant
  @vacant.add(slot)
  proof count_differs_at(range_list(0, @slots), slot, n => before.has(n), n => @vacant.has(n))
  @free += 1
}
