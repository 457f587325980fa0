#!/usr/bin/env bash
# Servers that keep orders in a store or a database build, and open what they saved before orders
# had times.

source test/apps.sh

a='Order { id: 1, pickup: Point { x: 0, y: 0 }, dropoff: Point { x: 1000, y: 0 }, max_detour: 1000 }'

# Writes a server that prints what its store has, and then saves this order in it, both alone and
# inside a row.
write_server() {
  cat > src/main.stet <<END
import delivery/pairing { Order, Point }
import server/rules
import server/saved_state
import server/store

data Job { order: Order, rider: Int }

type State {
  orders: store.Table<u64, Order> = store.Table(),
  jobs: store.Table<u64, Job> = store.Table(),
}

State is store.Tables

State is saved_state.Stored {
  fn rules(_before: State, _after: State, edit _tx: saved_state.Tx) {}
}

const database = saved_state.Database<State>.new()

fn main() {
  order = $1
  with saved_state.Store = database.open() {
    saved = database.state()
    Console.print("{saved.orders.all().values()} {saved.jobs.all().values()}")
    database.change(rules.no_caller(), (state, _) => {
      state.orders.put(order.id, order)
      state.jobs.put(order.id, Job { order, rider: 7 })
    })
  }
}
END
}

edit_server() { sed -i "$1" src/main.stet; }

has_a="[$a] [Job { order: $a, rider: 7 }]"

echo "a store that was saved before orders had times still opens"
new_app old_store
write_server "$a"
use "$before"
prints "[] []" stet run src/main.stet
use "$current"
prints "$has_a" stet run src/main.stet

echo "so does one whose types were recorded, after the command that README.md gives"
new_app recorded_store
write_server "$a"
use "$before"
quietly stet accept
prints "[] []" stet run src/main.stet
use "$current"
quietly stet accept src/main.stet src/main.State:same src/main.Job:same \
  from_deps/delivery_pairing/routes.Order=from_deps/delivery_pairing/untimed.Order
prints "$has_a" stet run src/main.stet

echo "one whose row has a list of orders opens if it builds, and does with UntimedOrders"
new_app list_store
write_server "$a"
edit_server 's/order: Order, rider/order: List<Order>, rider/; s/Job { order, /Job { order: [order], /'
use "$before"
prints "[] []" stet run src/main.stet
use "$current"
is_refused_or_prints "[$a] [Job { order: [$a], rider: 7 }]"
edit_server 's/List<Order>/List<pairing.UntimedOrder>/; s/\[order\]/[order.untimed()]/'
prints "[$a] [Job { order: [$a], rider: 7 }]" stet run src/main.stet

echo "a store refuses a set of two orders that differ only in their times, and still opens"
new_app twins_store
write_server "$a"
edit_server 's/order: Order, rider/order: Set<Order>, rider/
  s/Job { order, /Job { order: Set.of([order, Order { ..order, ready: now }]), /
  s/^  with /  now = Clock.monotonic()\n&/
  s/^    })$/    }) catch _ { Console.print("refused") }/'
use "$current"
for _ in 1 2; do prints $'[] []\nrefused' stet run src/main.stet; done

echo "an order with times is saved in a store, and has none after a restart"
new_app timed_store
write_server "Order { ..$a, ready: Clock.monotonic() + 300s, promised: Clock.monotonic() + 2000s }"
use "$current"
prints "[] []" stet run src/main.stet
prints "$has_a" stet run src/main.stet

echo "a database row holds an order as the same JSON as before"
new_app database
cat > src/main.stet <<END
import delivery/pairing { Order, Point }
import json { Json }
import sql

data Body is Json { order: Order }
data Row is sql.Row { body: json.AsText<Body> }

fn main() {
  row = Row { body: json.AsText(Body { order: $a }) }
  Console.print(json.encode(row.body.value))
}
END
for package in "$before" "$current"; do
  use "$package"
  prints "{\"order\":$a_json}" stet run src/main.stet
done
