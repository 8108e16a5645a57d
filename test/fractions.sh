#!/bin/sh
# Checks that a map with a fraction where a whole number belongs can't be built as README.md says.
# C cuts the fraction before the library sees it, so the guard is in the README's own commands.
set -eu

out=dist/fractions
stet build --lib c henhouse.stet -o $out

# The compiler and its options, from each of the README's commands.
sed -n 's/^\(cc .*\) -iquote .*/\1/p' README.md | sort -u > $out/commands.txt
test -s $out/commands.txt

compile() { $command -iquote $out -iquote hosts/c "$@"; }

expect_refused() {
  if compile -c -o $out/refused.o "$@" 2> $out/error.txt; then
    echo "$command accepted a fraction: $*"
    exit 1
  fi
  grep -q 'error: .*float-conversion' $out/error.txt
}

while read -r command; do
  compile test/fractions.c $out/henhouse_rt.c $out/libhenhouse.a -pthread -o $out/fractions
  $out/fractions
  for fraction in CODE=-999.9 MULTIPLIER=2.5 OFFSET=0.5 DIVISOR=327.67; do
    expect_refused -D$fraction test/fractions.c
  done
done < $out/commands.txt

# Each whole number of each format. They all build with 2 for N, so only the fraction is refused.
cat > $out/formats.txt <<'END'
INTEGER(.scale = {.multiplier = N, .divisor = 1})
INTEGER(.scale = {.multiplier = 1, .offset = N, .divisor = 1})
INTEGER(.scale = DIVIDED_BY(N))
INTEGER(.scale = DIVIDED_BY(1), .missing = LIST(int64_t, N))
FLOAT(.scale = {.multiplier = N, .divisor = 1})
FLOAT(.scale = {.multiplier = 1, .offset = N, .divisor = 1})
FLOAT(.scale = DIVIDED_BY(N))
FLAG(.missing = LIST(int64_t, 7, N, 9))
FLAG(.bit = N)
CHARACTERS(.registers = N)
{.kind = henhouse_Format_integer, .integer = {.scale = {N, 0, 1}}}
{.kind = henhouse_Format_flag, .flag = {.missing = {(int64_t[]){N}, 1, 0}}}
END

cat > $out/format.c <<'END'
#include "henhouse.h"
#include "literals.h"

void use(henhouse_Format format);
void describe(double variable) { use((henhouse_Format)FORMAT); }
END

while read -r command; do
  while read -r format; do
    compile -c -o $out/format.o "-DFORMAT=$format" -DN=2 $out/format.c
    for fraction in 2.5 -0.5 0.1f 1e-9 65535.000001 5.0/2 variable; do
      expect_refused "-DFORMAT=$format" -DN=$fraction $out/format.c
    done
  done < $out/formats.txt
done < $out/commands.txt
