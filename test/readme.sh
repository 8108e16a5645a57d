#!/bin/sh
# Checks that README.md's first program is hosts/c/first_poll.c, and that its commands print what it
# shows.
set -eu

out=dist/readme
mkdir -p $out

blocks() { sed -n "/^\`\`\`$1\$/,/^\`\`\`\$/p" README.md; }
without_fences() { grep -v '^```'; }

blocks c | sed '/^```$/q' | without_fences | diff - hosts/c/first_poll.c

# They build into this script's own folder, and skip the release's proofs, which the gate has run.
blocks sh | without_fences | sed "s,dist/,$out/,g; s,^stet release \(.*\),stet build \1 >\&2," \
  > $out/commands.sh
sh -eu $out/commands.sh > $out/output.txt
blocks text | without_fences | diff - $out/output.txt
