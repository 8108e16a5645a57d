#!/bin/sh
# Builds the library for C, and runs its callers. It runs in the package's folder.
set -eu

out=dist/test
stet build --lib c henhouse.stet -o $out

compile() {
  cc -O2 -Wall -Wextra -Wfloat-conversion -Werror -iquote $out "hosts/c/$1.c" $out/henhouse_rt.c \
    $out/libhenhouse.a -pthread -o "$out/$1"
}

compile poll
$out/poll > $out/all.txt
diff - $out/all.txt <<'END'
request 11 03 00 00 00 0b 06 9d
  model: "Coop 900"
  target_temperature: 21
request 11 04 00 00 00 08 f3 5c
  house_temperature: 21.7
  outside_temperature: no sensor
  ammonia_ppm: 12.5
  fan_running: yes
  auger_jammed: no
request 11 04 00 0c 00 02 b3 58
  feed_used_kg: 1234.56
request 11 04 00 c8 00 02 f2 a5
  egg_count: refused (illegal data address)
END

$out/poll feed_used_kg > $out/one.txt
diff - $out/one.txt <<'END'
request 11 04 00 0c 00 02 b3 58
  feed_used_kg: 1234.56
END

status=0
$out/poll foxes 2> $out/error.txt || status=$?
test $status = 1
echo "poll: the map has no reading named foxes" | diff - $out/error.txt

status=0
$out/poll "$(printf '\377')" 2> $out/error.txt || status=$?
test $status = 1
grep -q "^poll: .*isn't of its type" $out/error.txt

compile set
$out/set ration 1234.56 night_offset -1.25 target 21.25 > $out/set.txt
diff - $out/set.txt <<'END'
request 11 10 00 0a 00 02 04 00 d5 ff f3 37 5d
  target: 21.3
  night_offset: -1.3
request 11 10 00 0c 00 02 04 e2 40 00 01 51 56
  ration: 1234.56
END

$out/set feeder 1 lights 0 target 21.5 > $out/set.txt
diff - $out/set.txt <<'END'
request 11 06 00 0a 00 d7 eb 06
  target: 21.5
request 11 16 00 11 ff f6 00 08 da e9
  lights: 0
  feeder: 1
END

status=0
$out/set ammonia_alarm 25.1 target 21.5 > $out/set.txt || status=$?
test $status = 1
diff - $out/set.txt <<'END'
request 11 06 00 0a 00 d7 eb 06
  target: 21.5
request 11 10 00 0f 00 02 04 41 c8 cc cd e6 78
  ammonia_alarm: refused (illegal data address)
END

# Nothing is sent, even for a change that's good.
expect_set_error() {
  message=$1
  shift
  status=0
  $out/set "$@" > $out/error.txt 2>&1 || status=$?
  test $status = 1
  echo "$message" | diff - $out/error.txt
}

expect_set_error "set: can't set flock_age: it isn't writable" target 21.5 flock_age 30
expect_set_error "set: can't set target: the number is outside its range, or would be once it's rounded" \
  target nan
expect_set_error "set: can't set lights: a flag takes only 1 or 0" target 21.5 lights 0.5
expect_set_error "set: 21,5 isn't a number" ration 9 target 21,5
expect_set_error "usage: set [NAME NUMBER]..." ration 9 target

compile checks
$out/checks
