// A hash table of fixed size, from the id of a waiting order to its slot.
//
// An id's bucket is its remainder by a prime. So ids that count up, by a step that it doesn't
// divide, fill the buckets in turn and seldom share one. Two bits for each bucket say whether it
// has no slot, one or several. They're few enough to stay in the processor's cache, and they're all
// that's read to add or remove an id that has a bucket to itself.

part proofs/ids

import ./slots { Capacity, Slot, no_slot }

// These are a bucket's two bits.
const taken: u64 = 1
const crowded: u64 = 2

type Flag = u64 where it == taken or it == crowded

const buckets_per_word = 32

type Bucket = Size

pub type IdIndex {
  prime: u64 where 0 < it < 1 << 33,
  marks: List<u64>,
  // The first slot of each bucket's list. It means nothing unless the bucket is taken.
  heads: List<Slot>,
  // This is `no_slot` for the last slot of a list, and for one that isn't in the index.
  next: List<Slot>,
  // What the lists stand for.
  layout: ProofOnly<Layout>,
}

// The id that a slot is filed under, if it's in the index.
pub spec fn IdIndex.id(self, slot: Int) -> u64? { @layout.ids.get(slot) else none }

pub spec fn IdIndex.capacity(self) -> Int { @next.size - 1 }

// Each bucket's list has just the slots whose ids belong there, and its marks are right.
pub spec fn IdIndex.is_valid(self) -> Bool {
  opaque
  @has_sizes() and @has_heads() and @has_links() and @reaches_all()
}

pub fn IdIndex.new(capacity: Capacity) -> IdIndex {
  claim result.is_valid() and result.capacity() == capacity
  claim every slot: Slot { result.id(slot) is none }

  prime = prime_for(capacity)
  IdIndex {
    prime: u64(prime),
    marks: List.filled(prime.ceil_div(buckets_per_word), u64(0)),
    heads: List.filled(prime, no_slot),
    next: List.filled(capacity + 1, no_slot),
    layout: proof_only(Layout.empty(capacity)),
  }
}

// The index doesn't keep the ids, so it asks for those of the slots that it looks at.
pub inline fn IdIndex.find(self, id: u64, id_of: fn(Slot) -> u64) -> Slot? {
  proved require @is_valid()
  claim if result is some(slot) {
    @id(slot) is not none and id_of(slot) == id
  } else {
    every slot: Slot { @id(slot) != id or id_of(slot) != id }
  }

  bucket = @bucket_of(id)
  if not @is_marked(bucket, taken) { return none }

  var slot = @heads[bucket]
  while id_of(slot) != id {
    invariant @is_in(slot, bucket)
    invariant every other: Slot {
      if @id(other) == id and id_of(other) == id { @stamp(other) <= @stamp(slot) }
    }

    decreases @stamp(slot)

    if not @is_marked(bucket, crowded) { return none }
    slot = @next[slot]
    if slot == no_slot { return none }
  }

  slot
}

pub inline fn IdIndex.insert(edit self, slot: Slot, id: u64) {
  proved require @is_valid(), 1 <= slot <= @capacity(), @id(slot) is none
  claim never panics
  claim @is_valid() and @capacity() == (old self).capacity()
  claim every other: Slot {
    @id(other) == if other == slot { id } else { (old self).id(other) }
  }

  bucket = @bucket_of(id)
  if @is_marked(bucket, taken) {
    @next[slot] = @heads[bucket]
    @mark(bucket, crowded)
  }

  @mark(bucket, taken)
  @heads[bucket] = slot
  @layout = proof_only(@layout.with_id(slot, id))
}

pub inline fn IdIndex.remove(edit self, slot: Slot, id: u64) {
  proved require @is_valid(), @id(slot) == id
  claim never panics
  claim terminates
  claim @is_valid() and @capacity() == (old self).capacity()
  claim every other: Slot {
    @id(other) == if other == slot { none } else { (old self).id(other) }
  }

  bucket = @bucket_of(id)
  if @is_marked(bucket, crowded) {
    @unlink(slot, bucket)
  } else {
    @unmark(bucket, taken)
    @layout = proof_only(@layout.without(slot))
  }
}

fn IdIndex.unlink(edit self, slot: Slot, bucket: Bucket) {
  proved require @is_valid(), @is_in(slot, bucket), @has_mark(bucket, crowded)
  claim never panics
  claim terminates
  claim @is_valid() and @capacity() == (old self).capacity()
  claim identical(@layout, old @layout.without(slot))

  after = replace(edit @next[slot], no_slot)
  var before = @heads[bucket]
  if before == slot {
    @heads[bucket] = after
  } else {
    while @next[before] != slot {
      invariant @is_in(before, bucket) and @stamp(before) > @stamp(slot)
      decreases @stamp(before)

      before = @next[before]
    }

    @next[before] = after
  }

  if @next[@heads[bucket]] == no_slot { @unmark(bucket, crowded) }
  @layout = proof_only(@layout.without(slot))
}

inline fn IdIndex.bucket_of(self, id: u64) -> Bucket { Bucket(id % @prime) }

inline fn IdIndex.is_marked(self, bucket: Bucket, flag: Flag) -> Bool {
  proved require bucket < buckets_per_word * @marks.size
  claim never panics
  claim result == @has_mark(bucket, flag)

  (@marks[bucket / buckets_per_word] >> shift_of(bucket)) & flag != 0
}

inline fn IdIndex.mark(edit self, bucket: Bucket, flag: Flag) {
  proved require bucket < buckets_per_word * @marks.size
  claim never panics
  claim sets_mark(@marks, old @marks, bucket, flag, true)

  @marks[bucket / buckets_per_word] |= flag <<% shift_of(bucket)
}

inline fn IdIndex.unmark(edit self, bucket: Bucket, flag: Flag) {
  proved require bucket < buckets_per_word * @marks.size
  claim never panics
  claim sets_mark(@marks, old @marks, bucket, flag, false)

  @marks[bucket / buckets_per_word] &= ~(flag <<% shift_of(bucket))
}

inline fn shift_of(bucket: Bucket) -> Int { 2 * (bucket % buckets_per_word) }

// The first prime after a round number, such as 1,000,003, is a likely step between ids.
fn prime_for(capacity: Capacity) -> Int { first_prime(capacity + capacity / 64 + 40) }

fn first_prime(from: Int) -> Int {
  var candidate = from | 1, divisor = 3
  while divisor * divisor <= candidate {
    if candidate % divisor == 0 { (candidate, divisor) = (candidate + 2, 3) } else { divisor += 2 }
  }

  candidate
}
