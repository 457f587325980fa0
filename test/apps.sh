# Helpers for the scripts that build apps on this package. Some mistakes only show in an app, which
# is refused, or can't open what an earlier build of it saved.

set -euo pipefail

current=$PWD
work=$(mktemp -d)
trap 'rm -rf "$work"' EXIT

# The package's order as it was before it had times, and in the module where it was.
before=$work/before
mkdir "$before"
cp package.stet "$before"
cat > "$before/routes.stet" <<'END'
pub data Point { x: i32, y: i32 }
pub data Order { id: u64, pickup: Point, dropoff: Point, max_detour: u32 }
END
cat > "$before/pairing.stet" <<'END'
pub module

import ./routes

pub type Point = routes.Point
pub type Order = routes.Order
END

# The order as it was when it first had times. Stet records how it prints, too.
skipping=$work/skipping
cp -r "$before" "$skipping"
cat > "$skipping/routes.stet" <<'END'
import format { Coded }

pub data Point { x: i32, y: i32 }

pub data Order {
  id: u64,
  pickup: Point,
  dropoff: Point,
  max_detour: u32,
  ready: MonotonicTime? = none,
  promised: MonotonicTime? = none,
}

pub Order is Coded {
  skip ready
  skip promised
}

Order is Shown {
  fn text(self) -> Text { "order {@id}" }
}
END

# The order as the next version saved it, through a stand-in.
stand_in=$work/stand_in
cp -r "$before" "$stand_in"
cat > "$stand_in/untimed.stet" <<'END'
import ./routes { Point }

pub data Order { id: u64, pickup: Point, dropoff: Point, max_detour: u32 }
END
cat > "$stand_in/routes.stet" <<'END'
import ./untimed

pub data Point { x: i32, y: i32 }
pub data Order { id: u64, pickup: Point, dropoff: Point, max_detour: u32 }

pub Order is StandIn {
  fn stand_in(self) -> untimed.Order {
    untimed.Order { id: @id, pickup: @pickup, dropoff: @dropoff, max_detour: @max_detour }
  }

  fn from_stand_in(take saved: untimed.Order) -> Order? {
    untimed.Order { id, pickup, dropoff, max_detour } = saved
    Order { id, pickup, dropoff, max_detour }
  }
}
END

a='Order { id: 1, pickup: Point { x: 0, y: 0 }, dropoff: Point { x: 1000, y: 0 }, max_detour: 1000 }'
a_json='{"id":1,"pickup":{"x":0,"y":0},"dropoff":{"x":1000,"y":0},"max_detour":1000}'

# Makes an empty app with this name, and moves to its folder.
new_app() {
  mkdir -p "$work/$1/src"
  cd "$work/$1"
  cp "$current/package.stet" .

  # `stet test` gives a script one folder for data, but each app needs a store of its own.
  export DATA=$PWD/data
}

# Runs a command, and shows what it printed only if it fails.
quietly() { "$@" > "$work/log" 2>&1 || { cat "$work/log"; exit 1; }; }

# Gives the app the package in this folder.
use() { quietly stet add "$1" delivery/pairing; }

# Runs a command, which has to print just the text that's given first.
prints() {
  local actual
  actual=$("${@:2}" 2> "$work/log") || { cat "$work/log"; exit 1; }
  [ "$actual" = "$1" ] || { printf 'expected: %s\nbut got:  %s\n' "$1" "$actual"; exit 1; }
}

# Stet has to refuse the app, because it saves an order where no field may be skipped.
is_refused() {
  ! stet check > "$work/log" 2>&1 && grep -q 'error: refused: .*skip' "$work/log" \
    || { echo "expected a refusal, but got:"; cat "$work/log"; exit 1; }
}

# If the app builds, it has to print this text.
is_refused_or_prints() {
  if stet check > "$work/log" 2>&1; then prints "$1" stet run src/main.stet; else is_refused; fi
}
