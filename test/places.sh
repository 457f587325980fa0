#!/usr/bin/env bash
# Wherever a server's store kept its orders, and whichever version saved them, the server never
# builds and then fails to read them. With UntimedOrders, it always reads them.

source test/apps.sh

# Each place has a field's name, its type and its JSON, in which A stands for an order.
places=(
  'alone | Order | A'
  'optional | Order? | A'
  'list | List<Order> | [A,A]'
  'array | [Order; 2] | [A,A]'
  'deque | Deque<Order> | [A,A]'
  'batches | List<Job<List<Order>>> | [{"order":[A]}]'
  'values | Map<Int, Order> | [[7,A]]'
  'set | Set<Order> | [A]'
  'keys | Map<Order, Int> | [[A,7]]'
  'text | json.AsText<Job<Order>> | {"order":A}'
)

names=() fields= members=
for place in "${places[@]}"; do
  IFS='|' read -r name type json <<< "${place// | /|}"
  names+=("$name")
  fields+="  $name: $type,"$'\n'
  members+=",\"$name\":${json//A/$a_json}"
done
row="{${members:1}}"

# Writes a server that prints its store's rows, and then saves one with an order in every place.
# The places whose names don't match the first argument hold UntimedOrders.
write_server() {
  cat > src/main.stet <<END
import delivery/pairing
import json { Json }
import server/rules
import server/saved_state
import server/store

data Job<T> { order: T }
Job<T: Json> is Json

data Row is Json {
$(sed "s/Order/pairing.&/; /^  $1:/!s/Order/UntimedOrder/" <<< "$fields")
}

type State { rows: store.Table<u64, Row> = store.Table() }
State is store.Tables

State is saved_state.Stored {
  fn rules(_before: State, _after: State, edit _tx: saved_state.Tx) {}
}

const database = saved_state.Database<State>.new()

fn main() {
  row = json.decode<Row>(\`$row\`)
  with saved_state.Store = database.open() {
    Console.print(json.encode(database.state().rows.all().values()))
    database.change(rules.no_caller(), (state, _) => state.rows.put(1, row))
  }
}
END
}

for version in before stand_in; do
  new_app $version.app
  write_server '.*'
  use "${!version}"
  prints "[]" stet run src/main.stet
  mv data saved_data
  use "$current"

  for name in "${names[@]}" nowhere; do
    echo "a store from the version '$version', with Orders kept in '$name'"
    rm -rf data
    cp -rp saved_data data
    write_server "$name"
    if [ "$name" = nowhere ]; then
      prints "[$row]" stet run src/main.stet
    else
      is_refused_or_prints "[$row]"
    fi
  done
done
