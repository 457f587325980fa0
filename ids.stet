// A hash table of fixed size, from the id of a waiting order to its slot.
//
// An id's bucket is its remainder by a prime. So ids that count up, by a step that it doesn't
// divide, fill the buckets in turn and seldom share one. Two bits for each bucket say whether it
// has no slot, one or several. They're few enough to stay in the processor's cache, and they're all
// that's read to add or remove an id that has a bucket to itself.

import ./slots { Capacity, Slot, no_slot }

// These are a bucket's two bits.
const taken: u64 = 1
const crowded: u64 = 2

const buckets_per_word = 32

type Bucket = Size

pub type IdIndex {
  prime: u64 where 0 < it < 1 << 33,
  marks: List<u64>,
  // The first slot of each bucket's list. It means nothing unless the bucket is taken.
  heads: List<Slot>,
  // This is `no_slot` for the last slot of a list, and for one that isn't in the index.
  next: List<Slot>,
}

pub fn IdIndex.new(capacity: Capacity) -> IdIndex {
  // The first prime after a round number, such as 1,000,003, is a likely step between ids.
  prime = first_prime(capacity + capacity / 64 + 40)
  IdIndex {
    prime: u64(prime),
    marks: List.filled(prime.ceil_div(buckets_per_word), u64(0)),
    heads: List.filled(prime, no_slot),
    next: List.filled(capacity + 1, no_slot),
  }
}

// The index doesn't keep the ids, so it asks for those of the slots that it looks at.
pub inline fn IdIndex.find(self, id: u64, id_of: fn(Slot) -> u64) -> Slot? {
  bucket = @bucket_of(id)
  if not @is_marked(bucket, taken) { return none }

  var slot = @heads[bucket]
  while id_of(slot) != id {
    if not @is_marked(bucket, crowded) { return none }
    slot = @next[slot]
    if slot == no_slot { return none }
  }

  slot
}

// Neither the slot nor the id may be in the index already.
pub inline fn IdIndex.insert(edit self, slot: Slot, id: u64) {
  bucket = @bucket_of(id)
  if @is_marked(bucket, taken) {
    @next[slot] = @heads[bucket]
    @mark(bucket, crowded)
  }

  @mark(bucket, taken)
  @heads[bucket] = slot
}

// The slot must be in the index, under this id.
pub inline fn IdIndex.remove(edit self, slot: Slot, id: u64) {
  bucket = @bucket_of(id)
  if @is_marked(bucket, crowded) { @unlink(slot, bucket) } else { @unmark(bucket, taken) }
}

fn IdIndex.unlink(edit self, slot: Slot, bucket: Bucket) {
  after = replace(edit @next[slot], no_slot)
  var before = @heads[bucket]
  if before == slot {
    @heads[bucket] = after
  } else {
    while @next[before] != slot {
      if before == no_slot { panic("only a slot that's in the index is removed") }
      before = @next[before]
    }

    @next[before] = after
  }

  if @next[@heads[bucket]] == no_slot { @unmark(bucket, crowded) }
}

inline fn IdIndex.bucket_of(self, id: u64) -> Bucket { Bucket(id % @prime) }

inline fn IdIndex.is_marked(self, bucket: Bucket, flag: u64) -> Bool {
  (@marks[bucket / buckets_per_word] >> shift_of(bucket)) & flag != 0
}

inline fn IdIndex.mark(edit self, bucket: Bucket, flag: u64) {
  @marks[bucket / buckets_per_word] |= flag <<% shift_of(bucket)
}

inline fn IdIndex.unmark(edit self, bucket: Bucket, flag: u64) {
  @marks[bucket / buckets_per_word] &= ~(flag <<% shift_of(bucket))
}

inline fn shift_of(bucket: Bucket) -> Int { 2 * (bucket % buckets_per_word) }

fn first_prime(from: Int) -> Int {
  var candidate = from | 1, divisor = 3
  while divisor * divisor <= candidate {
    if candidate % divisor == 0 { (candidate, divisor) = (candidate + 2, 3) } else { divisor += 2 }
  }

  candidate
}
