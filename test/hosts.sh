#!/bin/sh
# Builds the library for C, and runs its callers. It runs in the package's folder.
set -eu

out=dist/test
stet build --lib c henhouse.stet -o $out

compile() {
  cc -O2 -Wall -Wextra -Werror -iquote $out "hosts/c/$1.c" $out/henhouse_rt.c $out/libhenhouse.a \
    -pthread -o "$out/$1"
}

compile poll
$out/poll > $out/all.txt
diff - $out/all.txt <<'END'
request 11 03 00 00 00 0b 06 9d
  model: "Coop 900"
  target_temperature: 21
request 11 04 00 00 00 08 f3 5c
  house_temperature: 21.7
  outside_temperature: no sensor
  ammonia_ppm: 12.5
  fan_running: yes
  auger_jammed: no
request 11 04 00 0c 00 02 b3 58
  feed_used_kg: 1234.56
request 11 04 00 c8 00 02 f2 a5
  egg_count: refused (illegal data address)
END

$out/poll feed_used_kg > $out/one.txt
diff - $out/one.txt <<'END'
request 11 04 00 0c 00 02 b3 58
  feed_used_kg: 1234.56
END

status=0
$out/poll foxes 2> $out/error.txt || status=$?
test $status = 1
echo "poll: the map has no reading named foxes" | diff - $out/error.txt

status=0
$out/poll "$(printf '\377')" 2> $out/error.txt || status=$?
test $status = 1
grep -q "^poll: .*isn't of its type" $out/error.txt

compile checks
$out/checks
