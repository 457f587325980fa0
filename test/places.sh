#!/usr/bin/env bash
# Wherever a server's store kept its orders, and whichever version saved them, the server never
# builds and then fails to read them. With UntimedOrders, it always reads them.

source test/apps.sh

# Each place has a field's name, its type and its JSON, in which A stands for an order.
places=(
  'alone | Order | A'
  'optional | Order? | A'
  'list | List<Order> | [A,A]'
  'array | [Order; 2] | [A,A]'
  'deque | Deque<Order> | [A,A]'
  'batches | List<Job<List<Order>>> | [{"order":[A]}]'
  'values | Map<Int, Order> | [[7,A]]'
  'set | Set<Order> | [A]'
  'keys | Map<Order, Int> | [[A,7]]'
  'text | json.AsText<Job<Order>> | {"order":A}'
)

declare -A types
names=() members=
for place in "${places[@]}"; do
  IFS='|' read -r name type json <<< "${place// | /|}"
  names+=("$name")
  types[$name]=$type
  members+=",\"$name\":${json//A/$a_json}"
done
row="{${members:1}}"

# Writes a server that prints its store's rows, and then saves one with an order in every place.
# The places that it's given hold Orders, and the rest hold UntimedOrders.
keep_orders_in() {
  local name type fields=
  for name in "${names[@]}"; do
    type=${types[$name]}
    [[ " $* " == *" $name "* ]] || type=${type/Order/pairing.UntimedOrder}
    fields+="$name: $type, "
  done

  write_server "import json { Json }

data Job<T> { order: T }
Job<T: Json> is Json

data Row is Json { $fields}
type State { rows: store.Table<u64, Row> = store.Table() }" \
    'json.encode(saved.rows.all().values())' \
    "state.rows.put(1, json.decode<Row>(\`$row\`))"
}

for version in pre_times stand_in; do
  new_app $version.app
  keep_orders_in "${names[@]}"
  use "${!version}"
  prints "[]" stet run src/main.stet
  mv data saved_data
  use "$current"

  for name in "${names[@]}" nowhere; do
    echo "a store from the version '$version', with Orders kept in '$name'"
    rm -rf data
    cp -rp saved_data data
    keep_orders_in "$name"
    if [ "$name" = nowhere ]; then
      prints "[$row]" stet run src/main.stet
    else
      is_refused_or_prints "[$row]"
    fi
  done
done
