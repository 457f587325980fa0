#!/usr/bin/env bash
# An app may call a length of time a Hold or a Span, and is refused if it writes a setting that's
# out of range.

source test/apps.sh

new_app settings
use "$current"

# Writes an app that prints the settings with this capacity, hold, pace and stop time.
write_app() {
  cat > src/main.stet <<END
import delivery/pairing { Hold, Settings, Span }

fn to_span(hold: Hold) -> Span { hold }

fn to_hold(span: Span) -> Hold { span }

fn main() {
  settings = Settings { capacity: $1, radius: 500, hold: $2, pace: $3, stop_time: $4 }
  (hold, pace) = (to_hold(to_span(settings.hold)), to_span(to_hold(settings.pace)))
  Console.print("{Settings { ..settings, hold, pace }}")
}
END
}

is_out_of_range() {
  write_app "$@"
  ! stet check > "$work/log" 2>&1 && grep -q 'error: literal-range' "$work/log" \
    || { echo "expected '$*' to be refused, but got:"; cat "$work/log"; exit 1; }
}

echo "a Hold and a Span can each be passed for the other"
write_app 10 100s 1s 10s
prints 'Settings { capacity: 10, radius: 500, hold: 100s, pace: 1s, stop_time: 10s }' \
  stet run src/main.stet

echo "a capacity of 0 is refused, and so is a negative hold, pace or stop time"
is_out_of_range 0 100s 1s 10s
is_out_of_range 10 -1s 1s 10s
is_out_of_range 10 100s -1s 10s
is_out_of_range 10 100s 1s -1s

echo "an app that has recorded a saved Hold and a saved Span has nothing to confirm"

# This is a small copy of those types, each in the module where apps have recorded it.
recorded=$work/recorded
mkdir "$recorded"
cp "$current/package.stet" "$recorded"
echo 'pub type Span = Duration where it >= 0s' > "$recorded/times.stet"
cat > "$recorded/pairing.stet" <<'END'
pub module

import ./times

pub type Span = times.Span
pub type Hold = Duration where it >= 0s
END

new_app lengths
cat > src/main.stet <<'END'
import bytes { Bytes }
import delivery/pairing { Hold, Span }

data Lengths is Bytes { hold: Hold, span: Span }

fn main() { _ = bytes.encode(Lengths { hold: 100s, span: 1s }) }
END
use "$recorded"
quietly stet accept
use "$current"
quietly stet check

echo "a wrapper for Python can pass a Hold"
cat > wrapper.stet <<'END'
import delivery/pairing { Hold }

export fn echo(hold: Hold) -> Hold { hold }
END
quietly stet build wrapper.stet --lib python -o python
