// The rules about time.

must not panic

// The middle of the clock's range, whose bits are all zero.
pub const clock_zero =
  MonotonicTime.distant_past() + (MonotonicTime.distant_future() - MonotonicTime.distant_past()) / 2
