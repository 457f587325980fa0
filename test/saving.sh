#!/usr/bin/env bash
# An app that's refused for where it keeps its orders makes the change that README.md shows, and
# then opens what it saved.

source test/apps.sh

# Writes a server that prints what its store has, and then saves an order in it, both alone and in
# a list inside a row. It's given the type that it keeps, and a value of that type.
keep_orders_as() {
  local type=$1 order=$2
  write_server "data Job { orders: List<$type>, rider: Int }

type State {
  orders: store.Table<u64, $type> = store.Table(),
  jobs: store.Table<u64, Job> = store.Table(),
}" \
    '"{saved.orders.all().values()} {saved.jobs.all().values()}"' \
    "state.orders.put(1, $order); state.jobs.put(1, Job { orders: [$order], rider: 7 })"
}

has_a="[$a] [Job { orders: [$a], rider: 7 }]"

# Has a server with this name save an order with this version, and then upgrades it. If any words
# follow, the server has recorded its types, and confirms the change with those.
upgrade_store() {
  local name=$1 version=$2 words=("${@:3}")
  new_app "$name"
  keep_orders_as Order "$a"
  use "$version"
  if [ "${#words[@]}" -gt 0 ]; then quietly stet accept; fi
  prints "[] []" stet run src/main.stet

  # With types from the stand-in version, Stet asks about those before it finds the skipped fields.
  use "$current"
  if [ "$version" != "$stand_in" ]; then is_refused; fi
  keep_orders_as pairing.UntimedOrder "$a.untimed()"
  if [ "${#words[@]}" -gt 0 ]; then quietly stet accept src/main.stet "${words[@]}"; fi
  prints "$has_a" stet run src/main.stet
}

echo "a store from the pre-times version is refused, and opens with UntimedOrders"
upgrade_store unrecorded_store "$pre_times"

echo "so does one whose types were recorded, after the command that README.md gives"
upgrade_store recorded_store "$pre_times" \
  from_deps/delivery_pairing/routes.Order=from_deps/delivery_pairing/untimed.Order

echo "and one from the stand-in version, after README.md's command for that"
upgrade_store stand_in_store "$stand_in" src/main.State:same src/main.Job:same

echo "an order with times is saved in a store, and has none after a restart"
new_app timed_store
timed="Order { ..$a, ready: Clock.monotonic() + 300s, promised: Clock.monotonic() + 2000s }"
keep_orders_as pairing.UntimedOrder "$timed.untimed()"
use "$current"
prints "[] []" stet run src/main.stet
prints "$has_a" stet run src/main.stet

# Writes an app that reads this JSON as a Body and prints it again. It's given the JSON, and then
# the app's imports and types.
write_echo() {
  cat > src/main.stet <<END
import delivery/pairing { Order }
import json { Json }
$2

fn main() { Console.print(json.encode(json.decode<Body>(\`$1\`))) }
END
}

# Such an app has to be refused after an upgrade, and work again once each Order is an UntimedOrder.
needs_untimed() {
  local json=$1 declarations=$2
  write_echo "$json" "$declarations"
  use "$pre_times"
  prints "$json" stet run src/main.stet

  use "$current"
  is_refused
  write_echo "$json" "${declarations//Order/pairing.UntimedOrder}"
  prints "$json" stet run src/main.stet
}

new_app json

echo "a database row is refused, and has the same JSON as before with an UntimedOrder"
needs_untimed "{\"order\":$a_json}" 'import sql
data Body is Json { order: Order }
data Row is sql.Row { body: json.AsText<Body> }'

echo "so is a set, or a map's keys, so no two keys can differ only in their times"
needs_untimed "{\"m\":[$a_json]}" 'data Body is Json { m: Set<Order> }'
needs_untimed "{\"m\":[[$a_json,7]]}" 'data Body is Json { m: Map<Order, Int> }'

echo "so is an order that's flattened beside members that could have a time's name"
needs_untimed "${a_json%\}},\"ready\":true}" 'import format
data Body is Json { order: format.Flat<Order>, rest: json.Unknown }'
