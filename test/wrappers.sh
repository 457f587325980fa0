#!/usr/bin/env bash
# A wrapper passes orders to and from C, JavaScript and Wasm. The hosts use the names that an order
# and its parts had before orders had times.

source test/apps.sh

if ! command -v cc > /dev/null || ! command -v node > /dev/null; then
  echo "it needs cc and node" > "$SKIP_FILE"
  exit 0
fi

new_app wrapper
use "$current"
cat > city.stet <<'END'
import delivery/pairing { Point, Settings, Table, UntimedOrder }

// Each type of the package's that a host could pass before orders had times.
pub data Everything {
  order: UntimedOrder,
  point: Point,
  settings: Settings,
  stop: pairing.Stop,
  unloading: pairing.Unloading,
  refusal: pairing.AlreadyWaiting,
}

export fn echo(everything: Everything) -> Everything { everything }

pub type City { waiting: Table }

export fn City.new() -> City {
  settings = Settings { capacity: 10, radius: 500, hold: 100s, pace: 1s, stop_time: 10s }
  City { waiting: Table.new(settings) }
}

// Returns the distance that's saved, or 0 if the order didn't pair.
export fn City.add(edit self, order: UntimedOrder) -> Int {
  outcome = @waiting.add(order.to_order(), Clock.monotonic()) catch _ { return 0 }
  if outcome is :paired(pair) { pair.saving } else { 0 }
}

export fn City.get(self, id: u64) -> UntimedOrder? { (try @waiting.get(id)).untimed() }

export fn id_of(order: UntimedOrder) -> u64 { order.id }

export fn order_a() -> UntimedOrder {
  (pickup, dropoff) = (Point { x: 0, y: 0 }, Point { x: 1000, y: 0 })
  UntimedOrder { id: 1, pickup, dropoff, max_detour: 1000 }
}
END

cat > host.c <<'END'
#include "city.h"
#include <stdio.h>

int main(void) {
  city_Order a = city_order_a();
  city_Order b = {.id = 2, .pickup = {100, 0}, .dropoff = {1100, 0}, .max_detour = 1000};
  city_City city;
  city_City_new(&city);
  int held = city_City_add(&city, &a);
  city_Order waiting = city_City_get(&city, 1).value;
  int saving = city_City_add(&city, &b);
  printf("%d %d %d %d\n", (int)city_id_of(&b), held, waiting.dropoff.x, saving);
  city_drop_City(&city);
}
END

cat > host.mjs <<'END'
const { City, idOf, orderA } = await import(`./${process.argv[2]}/index.js`);

const b = { id: 2, pickup: { x: 100, y: 0 }, dropoff: { x: 1100, y: 0 }, maxDetour: 1000 };
const city = new City();
console.log([idOf(b), city.add(orderA()), city.get(1).dropoff.x, city.add(b)].join(" "));
END

for host in c js wasm; do
  echo "a host in $host adds two orders, and they pair"
  quietly stet build city.stet --lib $host -o $host
  if [ $host = c ]; then
    quietly cc -iquote c host.c c/city_rt.c c/libcity.a -pthread -o host
    prints "2 0 1000 900" ./host
  else
    prints "2 0 1000 900" node host.mjs $host
  fi
done
