#!/bin/sh
# Builds the library for C, and runs its callers and checks.c. It runs in the package's folder.
set -eu

out=dist/test
stet build --lib c henhouse.stet -o $out

compile() {
  cc -O2 -Wall -Wextra -Wfloat-conversion -Werror -iquote $out -iquote hosts/c "$1" \
    $out/henhouse_rt.c $out/libhenhouse.a -pthread -o "$out/$(basename "$1" .c)"
}

# run STATUS PROGRAM ARGUMENT... checks the program's exit status, and saves what it prints.
run() {
  expected=$1 program=$2
  shift 2
  status=0
  "$out/$program" "$@" > $out/output.txt 2> $out/error.txt || status=$?
  if [ $status != "$expected" ]; then
    echo "$program $* exited with $status: $(cat $out/error.txt)"
    exit 1
  fi
}

# The same, and it has to print what's on standard input.
expect_output() {
  run "$@"
  diff - $out/output.txt
}

# expect_error MESSAGE PROGRAM ARGUMENT... checks that it fails before it sends any request.
expect_error() {
  message=$1
  shift
  run 1 "$@"
  diff /dev/null $out/output.txt
  echo "$message" | diff - $out/error.txt
}

# readme.sh runs this one, but without these warnings.
compile hosts/c/first_poll.c

compile hosts/c/poll.c
expect_output 0 poll <<'END'
request 11 03 00 00 00 0b 06 9d
  model: "Coop 900"
  target_temperature: 21
request 11 04 00 00 00 08 f3 5c
  house_temperature: 21.7
  outside_temperature: no sensor
  ammonia_ppm: 12.5
  fan_running: yes
  auger_jammed: no
request 11 04 00 0c 00 02 b3 58
  feed_used_kg: 1234.56
request 11 04 00 c8 00 02 f2 a5
  egg_count: refused (illegal data address)
END

expect_output 0 poll feed_used_kg <<'END'
request 11 04 00 0c 00 02 b3 58
  feed_used_kg: 1234.56
END

expect_error "poll: the map has no reading named foxes" poll foxes

run 1 poll "$(printf '\377')"
grep -q "^poll: .*isn't of its type" $out/error.txt

compile hosts/c/set.c
expect_output 0 set ration 1234.56 night_offset -1.25 target 21.25 <<'END'
request 11 10 00 0a 00 02 04 00 d5 ff f3 37 5d
  target: 21.3
  night_offset: -1.3
request 11 10 00 0c 00 02 04 e2 40 00 01 51 56
  ration: 1234.56
END

expect_output 0 set feeder 1 lights 0 target 21.5 <<'END'
request 11 06 00 0a 00 d7 eb 06
  target: 21.5
request 11 16 00 11 ff f6 00 08 da e9
  lights: 0
  feeder: 1
END

expect_output 1 set ammonia_alarm 25.1 target 21.5 <<'END'
request 11 06 00 0a 00 d7 eb 06
  target: 21.5
request 11 10 00 0f 00 02 04 41 c8 cc cd e6 78
  ammonia_alarm: refused (illegal data address)
END

# Nothing is sent, even for a change that's good.
expect_error "set: can't set flock_age: it isn't writable" set target 21.5 flock_age 30
expect_error "set: can't set target: the number is outside its range, or would be once it's rounded" \
  set target nan
expect_error "set: can't set lights: a flag takes only 1 or 0" set target 21.5 lights 0.5
expect_error "set: 21,5 isn't a number" set ration 9 target 21,5
expect_error "usage: set [NAME NUMBER]..." set ration 9 target

compile test/checks.c
$out/checks
