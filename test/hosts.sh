#!/bin/sh
# Builds the library for C++, and runs the tests and the demo that call it from there.
set -e

make -s dist/facade_test dist/scale_test dist/street_test dist/tower_test dist/street
dist/facade_test
dist/scale_test
dist/street_test
dist/tower_test

work=$(mktemp -d)
trap 'rm -r "$work"' EXIT

# A seed draws the same street every time, and another seed draws another.
dist/street styles/town.rules "$work/first.png" 7
dist/street styles/town.rules "$work/again.png" 7
dist/street styles/town.rules "$work/other.png" 8
head -c 4 "$work/first.png" | grep -q PNG
cmp "$work/first.png" "$work/again.png"
if cmp -s "$work/first.png" "$work/other.png"; then exit 1; fi

# The demo refuses to draw to a path, names it, and leaves the file there as it was.
expect_spared() {
  cp "$1" "$work/before"
  status=0
  dist/street "$work/mine.rules" "$1" 2> "$work/message" || status=$?
  cmp "$work/before" "$1"
  test "$status" = 1
  grep -qF "$1" "$work/message"
}

cp styles/town.rules "$work/mine.rules"
cp styles/town.rules "$work/copy.rules"
ln -s mine.rules "$work/link.png"
for name in mine.rules ./mine.rules link.png copy.rules; do expect_spared "$work/$name"; done

# Nor does it lose any other file, however much it looks like a picture. A PNG's signature has 8 bytes.
for bytes in 1 2 3 4 5 6 7; do
  head -c "$bytes" "$work/first.png" > "$work/short.png"
  expect_spared "$work/short.png"
done
for at in 0 1 2 3 4 5 6 7; do
  { head -c "$at" "$work/first.png"; printf '?'; tail -c "+$((at + 2))" "$work/first.png"; } > "$work/odd.png"
  expect_spared "$work/odd.png"
done
for text in '\n' '\000' 'GIF89a'; do
  printf "$text" > "$work/text.png"
  expect_spared "$work/text.png"
done
ln "$work/mine.rules" "$work/hard_link.png"
expect_spared "$work/hard_link.png"

# It draws where nothing can be lost: to an empty file, through a link to a picture, and to a pipe.
: > "$work/empty.rules"
cp "$work/other.png" "$work/earlier"
ln -s earlier "$work/to_earlier"
for name in empty.rules to_earlier; do
  dist/street "$work/mine.rules" "$work/$name" 7
  cmp "$work/$name" "$work/first.png"
done
dist/street "$work/mine.rules" /dev/stdout 7 | cmp - "$work/first.png"

# It draws over an earlier picture.
dist/street "$work/mine.rules" "$work/street.png" 1
dist/street "$work/mine.rules" "$work/street.png" 2
dist/street "$work/mine.rules" "$work/second.png" 2
cmp "$work/street.png" "$work/second.png"

# README.md's examples run, and the later ones print what it says.
readme_block() {
  awk -v fence="\`\`\`$1" -v wanted="$2" \
    '$0 == "```" { inside = 0 } inside; $0 == fence && ++seen == wanted { inside = 1 }' README.md
}
for number in 1 2 3; do
  readme_block cpp "$number" > "$work/house.cpp"
  c++ -std=c++17 -Idist/include "$work/house.cpp" dist/libfacade.a -pthread -o "$work/house"
  "$work/house" > "$work/printed$number"
done
readme_block text 1 | diff - "$work/printed2"
readme_block text 2 | diff - "$work/printed3"

# An endless rule is named, and no picture is written.
printf 'solid brick\nrule RowHouse\n  rows 3 brick, 1+ RowHouse\n' > "$work/endless.rules"
status=0
dist/street "$work/endless.rules" "$work/none.png" 2> "$work/message" || status=$?
test "$status" = 1
grep -q 'line 2: rule RowHouse recurses forever' "$work/message"
test ! -e "$work/none.png"
