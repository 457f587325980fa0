#!/usr/bin/env bash
# An app that has recorded its types, and saves a list of orders in a file, reads it with no edit.

source test/apps.sh

# Has such an app save its orders with the package in this folder, and then gives it today's.
save_with() {
  new_app "$(basename "$1")_app"
  cat > src/main.stet <<END
import bytes { Bytes }
import delivery/pairing { Order, Point }
import io

data Backlog is Bytes { orders: List<Order> }

fn main() {
  if not Env.args().is_empty() { return io.save("backlog", bytes.encode(Backlog { orders: [$a] })) }
  backlog = bytes.try_decode<Backlog>(io.read("backlog")) else panic("it can't be read")
  Console.print("{backlog.orders}")
}
END
  use "$1"
  quietly stet accept
  quietly stet run src/main.stet -- save
  use "$current"
}

for version in pre_times first_times; do
  echo "an app from the version '$version' has nothing to confirm"
  save_with "${!version}"
  prints "[$a]" stet run src/main.stet
  quietly stet accept
done

echo "one from the version 'stand_in' confirms the change, as README.md shows"
save_with "$stand_in"
quietly stet accept src/main.stet src/main.Backlog:same \
  from_deps/delivery_pairing/untimed.Order=from_deps/delivery_pairing/routes.Order
prints "[$a]" stet run src/main.stet
