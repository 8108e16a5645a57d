#!/bin/sh
# Checks that a map with a fraction where a whole number belongs can't be built as README.md says.
# C cuts the fraction before the library sees it, so the guard is in the README's own commands.
set -eu

out=dist/fractions
stet build --lib c henhouse.stet -o $out

# The compiler and its options, from each of the README's commands.
sed -n 's/^\(cc .*\) -iquote .*/\1/p' README.md | sort -u > $out/commands.txt
test -s $out/commands.txt

compile() { $command -iquote $out -iquote hosts/c "$@"; }

expect_refused() {
  if compile -c -o $out/refused.o "$@" 2> $out/error.txt; then
    echo "$command accepted a fraction: $*"
    exit 1
  fi
  grep -q 'error: .*float-conversion' $out/error.txt
}

while read -r command; do
  compile hosts/c/fractions.c $out/henhouse_rt.c $out/libhenhouse.a -pthread -o $out/fractions
  $out/fractions
  for fraction in CODE=-999.9 MULTIPLIER=2.5 OFFSET=0.5 DIVISOR=327.67; do
    expect_refused -D$fraction hosts/c/fractions.c
  done
done < $out/commands.txt
