#!/bin/sh
# Runs the built program, $PROGRAM, on inputs far larger than any real grid. It starts in an empty
# folder.
set -eu

# Runs the program, saves what it prints in the files out and err, and checks its exit code.
expect_exit() {
  expected=$1
  shift
  code=0
  "$PROGRAM" "$@" > out 2> err || code=$?
  [ "$code" = "$expected" ] || { echo "$*: exit code $code, not $expected"; head -5 err; exit 1; }
}

expect_text() {
  grep -qF -- "$2" "$1" || { echo "expected '$2' in $1, but got:"; head -5 "$1"; exit 1; }
}

# Makes a pipeline from the outputs on standard input, with a consumer that reads them all.
declare_all() {
  cat > outputs
  { echo 'producer p'; sed 's/^/out /' outputs; } > producer
  { echo 'consumer c'; sed 's/^/in /; s/ split//' outputs; } > consumer
}

# Each round of these has 32 parts, so they fill 8 slots if there's no gap.
awk 'BEGIN {
  for (i = 0; i < 10000; i++) {
    print "a" i " mat3\nb" i " vec3 split\nc" i " vec2[3] indexed\nd" i " float[4] indexed"
    print "e" i " vec4\nf" i " mat2\ng" i " vec2"
  }
}' | declare_all
expect_exit 0 --slots 80000 producer consumer
expect_text out 'Used 80,000 of 80,000 slots, which is the fewest possible.'
sed -n '/^producer/,/^$/p' out | grep '^  ' > producer_map
sed -n '/^consumer/,$p' out | grep '^  ' > consumer_map
cmp producer_map consumer_map
cp out first_maps

expect_exit 1 --slots 79999 producer consumer
expect_text err 'the values need at least 80,000 slots'
[ ! -s out ]

# Every other round gets new names. The rest keep their lines, and the new ones fill the gaps.
sed 's/^\([a-g][0-9]*[02468]\) /\1_new /' outputs > renamed
declare_all < renamed
expect_exit 0 --slots 80000 --keep first_maps producer consumer
expect_text out 'Used 80,000 of 80,000 slots, which is the fewest with the kept places.'
expect_text out 'Rebuild p, c.'
old_lines() { grep -E '^  [a-g][0-9]*[13579][ .[]' "$1" | tr -s ' '; }
old_lines first_maps > before
old_lines out > after
[ -s before ]
cmp before after

# Reserved slots add to the count. With --keep, the values that lay in them move.
expect_exit 0 --slots 120000 --reserve 40000 producer consumer
expect_text out 'Used 120,000 of 120,000 slots, which is the fewest possible.'
expect_exit 0 --slots 200000 --reserve 40000 --keep first_maps producer consumer
expect_text out 'Reserved 40,000 slots.'
expect_text out 'Moved '
[ "$(sed -n 's/.*slot\[\([0-9]*\).*/\1/p' out | sort -n | head -n 1)" -eq 40000 ]

# Ten thousand arrays have each grown over all of the others, which takes no more time or memory.
sed 's/\[3\]/[2147483647]/' renamed | declare_all
expect_exit 1 --slots 80000 --keep first_maps producer consumer
expect_text err "Splitting more values wouldn't be enough."

# Earlier maps of 20,000 split arrays. Their x's lie in order, and their y's in reverse. If they grow
# by one, each has grown into the one before it, so every other one moves.
awk 'BEGIN {
  print "producer p"
  for (i = 0; i < 20000; i++) {
    print "a" i "[i].x slot[" 2 * i "+i].x smooth\na" i "[i].y slot[" 19999 - i "+i].y smooth"
  }
  print "consumer c"
}' > chain_maps
split_arrays() { seq 0 19999 | sed "s/.*/a& vec2[$1] indexed split/" | declare_all; }
split_arrays 2
expect_exit 0 --slots 80000 --keep chain_maps producer consumer
[ "$(grep -c '^Moved a[0-9]*[13579]\.$' out)" -eq 10000 ]
[ "$(grep -c '^Moved ' out)" -eq 10000 ]

# If they're far longer, each has grown into all of the others, and just one of that ring stays.
split_arrays 2147483647
expect_exit 1 --slots 80000 --keep chain_maps producer consumer
[ "$(grep ' kept ' err | awk '{ print $1 }')" = a19999 ]

echo 'a vec3[100000]' | declare_all
expect_exit 1 --slots 75000 producer consumer
expect_text err 'They would fit with `split` on a.'
echo 'a vec3[100000] split' | declare_all
expect_exit 0 --slots 75000 producer consumer

# The earlier maps can come from a pipe.
sed -n '/^producer/,$p' out > split_maps
cat split_maps | expect_exit 0 --slots 75000 --keep /dev/stdin producer consumer
expect_text out 'No stage needs rebuilding, unless its own declarations changed.'
sed -n '/^producer/,$p' out | cmp - split_maps

# Thousands of values have to be split, which is too many to try leaving out each in turn.
awk 'BEGIN { for (i = 0; i < 40000; i++) print "a" i " vec3" }' | declare_all
expect_exit 1 --slots 30000 producer consumer
[ "$(tail -n 1 err | tr , '\n' | wc -l)" -eq 10000 ]

# One value has thousands of names, and the thousands of other rows aren't padded to match it.
awk 'BEGIN { for (i = 0; i < 2000; i++) print "a" i " float\nb" i " float" }' | declare_all
awk 'BEGIN { printf "same"; for (i = 0; i < 2000; i++) printf " a%d", i }' >> producer
expect_exit 1 producer consumer
[ "$(wc -c < err)" -lt 200000 ] || { echo "the message has $(wc -c < err) bytes"; exit 1; }

echo 'a mat4[2147483647] split' | declare_all
expect_exit 1 --slots 2147483647 producer consumer
expect_text err 'the values need at least 8,589,934,588 slots'

# Reserved slots take no time or memory, with or without --keep.
largest='--slots 2147483647 --reserve 2147483644'
echo 'a vec3[3] indexed' | declare_all
expect_exit 0 $largest producer consumer
expect_text out 'a[i]  slot[2147483644+i].xyz'
mv out last_maps
printf 'a vec3[3] indexed\nb vec3\n' | declare_all
expect_exit 2 --slots 2147483647 --keep last_maps producer consumer
expect_text err 'last_maps: these maps reserved 2,147,483,644 slots, but --reserve'
expect_exit 1 $largest --keep last_maps producer consumer
expect_text err 'the values need at least 2,147,483,648 slots'
expect_text err 'They would fit with `split` on b.'
printf 'a vec3[3] indexed\nb vec3 split\n' | declare_all
expect_exit 0 $largest --keep last_maps producer consumer
expect_text out 'slot[2147483646].w'
expect_exit 1 --slots 2147483647 --reserve 2147483647 producer consumer
expect_text err 'Reserved 2,147,483,647 slots.'

# Thousands of files that begin with a byte-order mark give the same maps when they're joined, and an
# empty one among them is noticed.
echo 'a float' | declare_all
for i in $(seq 2000); do printf '\357\273\277consumer c%d\nin a float\n' "$i" > "stage$i"; done
expect_exit 0 producer stage*
mv out named
cat producer stage* | expect_exit 0
cmp named out
: > stage1000
expect_exit 2 producer stage*
expect_text err 'stage1000: this file declares no stage'
[ ! -s out ]

# The stages can come from a pipe, and output that's lost is an error.
echo 'a float' | declare_all
cat producer consumer | expect_exit 0
expect_text out 'a  slot[0].x  smooth'
if [ -c /dev/full ]; then
  code=0
  "$PROGRAM" producer consumer > /dev/full 2> err || code=$?
  [ "$code" = 4 ]
fi
