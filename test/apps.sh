# Helpers for the scripts that build apps on this package. Some mistakes only show in an app, which
# is refused, or can't open what an earlier build of it saved.

set -euo pipefail

current=$PWD
work=$(mktemp -d)
trap 'rm -rf "$work"' EXIT

# These are small copies of the earlier versions that README.md names, with each type in the module
# where it was. In the pre-times version, an order had no times.
pre_times=$work/pre_times
mkdir "$pre_times"
cp package.stet "$pre_times"
cat > "$pre_times/routes.stet" <<'END'
pub data Point { x: i32, y: i32 }
pub data Order { id: u64, pickup: Point, dropoff: Point, max_detour: u32 }
END
cat > "$pre_times/pairing.stet" <<'END'
pub module

import ./routes

pub type Point = routes.Point
pub type Order = routes.Order
END

# The first-times version skipped an order's times in saving it. Stet records how it prints, too.
first_times=$work/first_times
cp -r "$pre_times" "$first_times"
cat > "$first_times/routes.stet" <<'END'
import format { Coded }

pub data Point { x: i32, y: i32 }

pub data Order {
  id: u64,
  pickup: Point,
  dropoff: Point,
  max_detour: u32,
  ready: MonotonicTime? = none,
  promised: MonotonicTime? = none,
}

pub Order is Coded {
  skip ready
  skip promised
}

Order is Shown {
  fn text(self) -> Text { "order {@id}" }
}
END

# The stand-in version saved an order through a StandIn.
stand_in=$work/stand_in
cp -r "$pre_times" "$stand_in"
cat > "$stand_in/untimed.stet" <<'END'
import ./routes { Point }

pub data Order { id: u64, pickup: Point, dropoff: Point, max_detour: u32 }
END
cat > "$stand_in/routes.stet" <<'END'
import ./untimed

pub data Point { x: i32, y: i32 }
pub data Order { id: u64, pickup: Point, dropoff: Point, max_detour: u32 }

pub Order is StandIn {
  fn stand_in(self) -> untimed.Order {
    untimed.Order { id: @id, pickup: @pickup, dropoff: @dropoff, max_detour: @max_detour }
  }

  fn from_stand_in(take saved: untimed.Order) -> Order? {
    untimed.Order { id, pickup, dropoff, max_detour } = saved
    Order { id, pickup, dropoff, max_detour }
  }
}
END

a='Order { id: 1, pickup: Point { x: 0, y: 0 }, dropoff: Point { x: 1000, y: 0 }, max_detour: 1000 }'
a_json='{"id":1,"pickup":{"x":0,"y":0},"dropoff":{"x":1000,"y":0},"max_detour":1000}'

# Makes an empty app with this name, and moves to its folder.
new_app() {
  mkdir -p "$work/$1/src"
  cd "$work/$1"
  cp "$current/package.stet" .

  # `stet test` gives a script one folder for data, but each app needs a store of its own.
  export DATA=$PWD/data
}

# Writes a server that prints some of its store, and then changes it. It's given three pieces of
# source: its State with the imports and types that it needs, the text to print from `saved`, and
# the change to make to `state`.
write_server() {
  local declarations=$1 printed=$2 change=$3
  cat > src/main.stet <<END
import delivery/pairing { Order, Point }
import server/rules
import server/saved_state
import server/store
$declarations

State is store.Tables

State is saved_state.Stored {
  fn rules(_before: State, _after: State, edit _tx: saved_state.Tx) {}
}

const database = saved_state.Database<State>.new()

fn main() {
  with saved_state.Store = database.open() {
    saved = database.state()
    Console.print($printed)
    database.change(rules.no_caller(), (state, _) => { $change })
  }
}
END
}

# Runs a command, and shows what it printed only if it fails.
quietly() { "$@" > "$work/log" 2>&1 || { cat "$work/log"; exit 1; }; }

# Gives the app the package in this folder.
use() { quietly stet add "$1" delivery/pairing; }

# Runs a command, which has to print just the text that's given first.
prints() {
  local actual
  actual=$("${@:2}" 2> "$work/log") || { cat "$work/log"; exit 1; }
  [ "$actual" = "$1" ] || { printf 'expected: %s\nbut got:  %s\n' "$1" "$actual"; exit 1; }
}

# Stet has to refuse the app, because it saves an order where no field may be skipped.
is_refused() {
  ! stet check > "$work/log" 2>&1 && grep -q 'error: refused: .*skip' "$work/log" \
    || { echo "expected a refusal, but got:"; cat "$work/log"; exit 1; }
}

# If the app builds, it has to print this text.
is_refused_or_prints() {
  if stet check > "$work/log" 2>&1; then prints "$1" stet run src/main.stet; else is_refused; fi
}
