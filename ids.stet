// A hash table of fixed size, from the id of a waiting order to its slot.

import ./slots { Capacity, Slot, bucket_bits, no_slot }

const buckets_per_slot = 4
const multiplier: u64 = 0x9e37_79b9_7f4a_7c15

type Link { id: u64, next: Slot }

pub type IdIndex {
  // A hash's top bits choose its bucket.
  hash_shift: Int where 0 <= it <= 63,
  // The first slot of each bucket's list.
  heads: List<Slot>,
  links: List<Link>,
}

pub fn IdIndex.new(capacity: Capacity) -> IdIndex {
  bits = bucket_bits(capacity, buckets_per_slot)
  IdIndex {
    hash_shift: 64 - bits,
    heads: List.filled(1 << bits, no_slot),
    links: List.filled(capacity + 1, Link { id: 0, next: no_slot }),
  }
}

pub fn IdIndex.find(self, id: u64) -> Slot? {
  var slot = @heads[@bucket_of(id)]
  while slot != no_slot {
    if @links[slot].id == id { return slot }
    slot = @links[slot].next
  }

  none
}

// Neither the slot nor the id may be in the index already.
pub fn IdIndex.insert(edit self, slot: Slot, id: u64) {
  @links[slot] = Link { id, next: replace(edit @heads[@bucket_of(id)], slot) }
}

pub fn IdIndex.remove(edit self, slot: Slot) {
  Link { id, next } = @links[slot]
  bucket = @bucket_of(id)
  var before = @heads[bucket]
  if before == slot {
    @heads[bucket] = next
    return
  }

  while @links[before].next != slot {
    if before == no_slot { panic("only a slot that's in the index is removed") }
    before = @links[before].next
  }

  @links[before].next = next
}

// These start to load what `find` and `remove` will read first.
pub fn IdIndex.prefetch_id(self, id: u64) { @heads.prefetch(@bucket_of(id)) }
pub fn IdIndex.prefetch_slot(self, slot: Slot) { @links.prefetch(slot) }

// One multiplication alone would crowd ids that are a certain step apart into a few buckets.
fn IdIndex.bucket_of(self, id: u64) -> Int {
  folded = (id *% multiplier) ^ id.mul_high(multiplier)
  Int((folded *% multiplier) >> @hash_shift)
}
