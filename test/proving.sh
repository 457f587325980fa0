#!/usr/bin/env bash
# An app proves some of the package's claims again, without its saved proofs, and that can fail
# where the package's own proof doesn't.

source test/apps.sh

new_app proving
use "$current"
cat > src/main.stet <<'END'
import delivery/pairing { Order, Point, Settings, Table }

fn serve(edit waiting: Table, order: Order, now: MonotonicTime) {
  claim never allocates
  claim terminates

  _ = waiting.add(order, now) catch _ { return }
  _ = waiting.put_off(order.id, 1s)
  _ = waiting.release_due(now)
}

fn main() {
  var waiting = Table.new(Settings { capacity: 10, radius: 500, hold: 100s })
  (pickup, dropoff) = (Point { x: 0, y: 0 }, Point { x: 1000, y: 0 })
  serve(edit waiting, Order { id: 1, pickup, dropoff, max_detour: 1000 }, Clock.monotonic())
}
END

echo "an app's claims about the table's calls are proved"
quietly stet prove --time-limit none
