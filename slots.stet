// Each waiting order has a slot, which is its index in all of the table's fixed arrays.

// Slots count from 1. That leaves 0 to end a list, and item 0 of each array free to absorb a write
// to a neighbor that isn't there, which saves a branch.
pub type Slot = u32

pub const no_slot: Slot = 0

// Names the part of the cell index that has a slot.
pub type Block = u32

// The upper limit is the highest slot that a u32 can name.
pub type Capacity = Int where 1 <= it <= 0xffff_ffff
