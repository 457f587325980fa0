#!/usr/bin/env bash
# An app that's refused for where it keeps its orders makes the change that README.md shows, and
# then opens what it saved.

source test/apps.sh

# Writes a server that prints what its store has, and then saves this order in it, both alone and
# in a list inside a row.
write_server() {
  cat > src/main.stet <<END
import delivery/pairing { Order, Point }
import server/rules
import server/saved_state
import server/store

data Job { orders: List<Order>, rider: Int }

type State {
  orders: store.Table<u64, Order> = store.Table(),
  jobs: store.Table<u64, Job> = store.Table(),
}

State is store.Tables

State is saved_state.Stored {
  fn rules(_before: State, _after: State, edit _tx: saved_state.Tx) {}
}

const database = saved_state.Database<State>.new()

fn main() {
  order = $1
  with saved_state.Store = database.open() {
    saved = database.state()
    Console.print("{saved.orders.all().values()} {saved.jobs.all().values()}")
    database.change(rules.no_caller(), (state, _) => {
      state.orders.put(order.id, order)
      state.jobs.put(order.id, Job { orders: [order], rider: 7 })
    })
  }
}
END
}

change_to_untimed() {
  sed -i 's/{ Order, Point }/{ Order, Point, UntimedOrder }/
    /^data\|Table</s/\bOrder\b/UntimedOrder/
    s/\border\([])]\)/order.untimed()\1/' src/main.stet
}

has_a="[$a] [Job { orders: [$a], rider: 7 }]"

echo "a store from before orders had times is refused, and opens with UntimedOrders"
new_app old_store
write_server "$a"
use "$before"
prints "[] []" stet run src/main.stet
use "$current"
is_refused
change_to_untimed
prints "$has_a" stet run src/main.stet

echo "so does one whose types were recorded, after the command that README.md gives"
new_app recorded_store
write_server "$a"
use "$before"
quietly stet accept
prints "[] []" stet run src/main.stet
use "$current"
is_refused
change_to_untimed
quietly stet accept src/main.stet \
  from_deps/delivery_pairing/routes.Order=from_deps/delivery_pairing/untimed.Order
prints "$has_a" stet run src/main.stet

echo "and one that recorded the stand-in, after README.md's command for that"
new_app stand_in_store
write_server "$a"
use "$stand_in"
quietly stet accept
prints "[] []" stet run src/main.stet
use "$current"
change_to_untimed
quietly stet accept src/main.stet src/main.State:same src/main.Job:same
prints "$has_a" stet run src/main.stet

echo "an order with times is saved in a store, and has none after a restart"
new_app timed_store
write_server "Order { ..$a, ready: Clock.monotonic() + 300s, promised: Clock.monotonic() + 2000s }"
use "$current"
change_to_untimed
prints "[] []" stet run src/main.stet
prints "$has_a" stet run src/main.stet

# Checks an app that reads and writes the JSON of a Body. It's given that JSON, and then the app's
# imports and types.
needs_untimed() {
  cat > src/main.stet <<END
import delivery/pairing { Order, Point }
import json { Json }
$2

fn main() { Console.print(json.encode(json.decode<Body>(\`$1\`))) }
END
  use "$before"
  prints "$1" stet run src/main.stet
  use "$current"
  is_refused
  change_to_untimed
  prints "$1" stet run src/main.stet
}

new_app json

echo "a database row is refused, and has the same JSON as before with an UntimedOrder"
needs_untimed "{\"order\":$a_json}" 'import sql
data Body is Json { order: Order }
data Row is sql.Row { body: json.AsText<Body> }'

echo "so is a set, or a map's keys, so no two keys can differ only in their times"
needs_untimed "{\"m\":[$a_json]}" 'data Body is Json { m: Set<Order> }'
needs_untimed "{\"m\":[[$a_json,7]]}" 'data Body is Json { m: Map<Order, Int> }'

echo "so is an order that's flattened beside members that could have a time's name"
needs_untimed "${a_json%\}},\"ready\":true}" 'import format
data Body is Json { order: format.Flat<Order>, rest: json.Unknown }'
