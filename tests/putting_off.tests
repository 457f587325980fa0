// Worked cases about putting an order off. Times are in seconds.

import ./cases {
  a, add, b, c, first_time, holding, holding_all, last_time, new_table, p, promised, q, r, ready,
  release_all, second,
}

const longest = Duration.from_ms(Int.max_value())

test "an order that's put off is due later by that length" {
  var waiting = holding(a)
  expect waiting.put_off('A', 0s) == second(100)
  expect waiting.put_off('A', 50s) == second(150) and waiting.next_due() == second(150)
  expect waiting.release_due(second(149)) is none
  expect waiting.release_due(second(150)) == a
}

test "the lengths add up, and the order can pair until its new due time" {
  var waiting = holding(a)
  expect waiting.put_off('A', 30s) == second(130)
  expect waiting.put_off('A', 20s) == second(150)
  (at, answer) = each((149, "saves 900: +A 149, +B 259, -A 1169, -B 1279"), (150, "held"))
  expect add(edit waiting, b, at) == answer
}

test "an order that's put off can pair in a full table, when it would have been due" {
  var waiting = new_table(capacity: 1)
  expect add(edit waiting, a, 0) == "held"
  expect waiting.put_off('A', 1s) == second(101)
  expect add(edit waiting, b, 100) == "saves 900: +A 100, +B 210, -A 1120, -B 1230"
}

test "releasing goes by the new due time, with ties to the longest wait" {
  (length, released) = each((20s, "QPR"), (21s, "QR"))
  var waiting = holding_all([p, q, r])
  expect waiting.put_off('P', length) == second(100) + length
  expect waiting.next_due() == second(110)
  for name in released.bytes { expect waiting.release_due(second(120))?.id == u64(name) }
  expect waiting.release_due(second(120)) is none
}

test "an order that's put off keeps its place for shutting down" {
  var waiting = holding_all([p, q, r])
  expect waiting.put_off('P', each(20s, 21s)) is not none
  for name in "PQR".bytes { expect waiting.release_oldest()?.id == u64(name) }
}

test "an overdue order that's put off can pair again, and wins a tie, but looks for no partner" {
  var waiting = holding(a)
  expect add(edit waiting, b, 120) == "held"
  expect waiting.put_off('A', 50s) == second(150)
  expect waiting.get('A') == a and waiting.get('B') == b
  expect add(edit waiting, c, 130) == "saves 800: +A 130, +C 240, -C 1050, -A 1160"
}

test "an order that's cooking is put off from its ready time, and comes back unchanged" {
  order = promised(ready(a, 300), 2000)
  var waiting = holding(order)
  expect waiting.put_off('A', 60s) == second(360)
  expect waiting.release_due(second(360)) == order
}

test "the extra time is forgotten once the order has left" {
  var waiting = holding(a)
  expect waiting.put_off('A', 500s) == second(600)
  expect waiting.cancel('A') == a
  expect waiting.put_off('A', 500s) is none and waiting.next_due() is none
  expect add(edit waiting, a, 10) == "held" and waiting.next_due() == second(110)
}

test "putting off ends at the clock's last time" {
  var waiting = holding_all([p, q])
  for _ in 0..2 { expect waiting.put_off('P', longest) == last_time }
  expect waiting.next_due() == second(110)
}

// A's last start is 990.
test "putting off stops at the last start, so it can't make an order late" {
  (length, due) = each((889s, 989), (890s, 990), (891s, 990), (longest, 990))
  var waiting = holding(promised(a, 2000))
  expect waiting.put_off('A', length) == second(due)
  expect waiting.put_off('A', 1s) == second(990)
  expect release_all(edit waiting) == "A 990"
}

test "an order that's due at its last start stays due then" {
  var waiting = holding(promised(a, 1040))
  expect waiting.put_off('A', 50s) == second(30)
  expect release_all(edit waiting) == "A 30"
}

test "putting off an order that was due early moves only that one" {
  var waiting = holding_all([p, q, r])
  expect waiting.put_off('P', 100s) == second(200)
  (length, released) = each((50s, "R 120, Q 160, P 200"), (100s, "R 120, P 200, Q 210"))
  expect waiting.put_off('Q', length) == second(110) + length
  expect release_all(edit waiting) == released
}

test "a negative length counts as zero, and undoes no earlier putting off" {
  var waiting = holding(a)
  expect waiting.put_off('A', -10s) == second(100)
  expect waiting.put_off('A', 30s) == second(130)
  expect waiting.put_off('A', -10s) == second(130)
  expect waiting.put_off('A', first_time - last_time) == second(130)
  expect waiting.release_due(second(129)) is none
  expect waiting.release_due(second(130)) == a
  expect waiting.put_off('A', -10s) is none
}

test "a negative length doesn't move an order from its last start" {
  var waiting = holding(promised(a, 1060))
  for length in [60s, -60s, 60s] { expect waiting.put_off('A', length) == second(50) }
}
