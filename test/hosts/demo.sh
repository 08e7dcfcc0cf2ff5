# Tries the demo, as the artist would. Run it in the project's top folder, after `make`.
set -e

work=$(mktemp -d)
trap 'rm -r "$work"' EXIT

# The demo gets a copy of the rules, since it's asked to draw over them.
rules=$work/mine.rules
cp styles/town.rules "$rules"
dist/street "$rules" "$work/seed7.png" 7
dist/street "$rules" "$work/seed8.png" 8

# Takes an exit status, some words of the message, and the demo's arguments.
expect_refusal() {
  wanted=$1 words=$2
  shift 2
  status=0
  dist/street "$@" 2> "$work/message" || status=$?
  test "$status" = "$wanted"
  grep -qF "$words" "$work/message"
}

# The demo refuses to draw to a path, names it, and leaves the file there as it was.
expect_spared() {
  cp "$1" "$work/before"
  expect_refusal 1 "$1" "$rules" "$1"
  cmp "$work/before" "$1"
}

a_seed_draws_the_same_street_every_time_and_another_draws_another() {
  dist/street "$rules" "$work/again.png" 7
  head -c 4 "$work/seed7.png" | grep -q PNG
  cmp "$work/seed7.png" "$work/again.png"
  if cmp -s "$work/seed7.png" "$work/seed8.png"; then exit 1; fi
}

the_seed_is_1_if_none_is_given() {
  dist/street "$rules" "$work/unseeded.png"
  dist/street "$rules" "$work/seed1.png" 1
  cmp "$work/unseeded.png" "$work/seed1.png"
}

bad_arguments_get_the_usage_and_no_picture() {
  usage='usage: street RULES PICTURE.png [SEED]'
  expect_refusal 2 "$usage"
  for seed in -1 7x; do expect_refusal 2 "$usage" "$rules" "$work/none.png" "$seed"; done
  test ! -e "$work/none.png"
}

missing_rules_and_a_missing_folder_are_named() {
  expect_refusal 1 "$work/missing.rules" "$work/missing.rules" "$work/none.png"
  expect_refusal 1 "$work/missing/street.png" "$rules" "$work/missing/street.png"
}

a_missing_style_is_named_and_an_earlier_picture_is_kept() {
  printf 'solid b\nrule RowHouse\nb\n' > "$work/houses.rules"
  cp "$work/seed7.png" "$work/kept.png"
  expect_refusal 1 'no rule is named `CornerShop`' "$work/houses.rules" "$work/kept.png"
  cmp "$work/kept.png" "$work/seed7.png"
}

an_endless_rule_is_named_and_no_picture_is_written() {
  printf 'solid brick\nrule RowHouse\n  rows 3 brick, 1+ RowHouse\n' > "$work/endless.rules"
  expect_refusal 1 'line 2: rule RowHouse recurses forever' "$work/endless.rules" "$work/none.png"
  test ! -e "$work/none.png"
}

rules_are_never_drawn_over_by_any_name() {
  cp "$rules" "$work/copy.rules"
  ln -s mine.rules "$work/link.png"
  ln "$rules" "$work/hard_link.png"
  for name in mine.rules ./mine.rules link.png hard_link.png copy.rules; do
    expect_spared "$work/$name"
  done
}

# A PNG's signature has 8 bytes.
a_file_that_only_looks_like_a_picture_is_never_drawn_over() {
  for bytes in 1 2 3 4 5 6 7; do
    head -c "$bytes" "$work/seed7.png" > "$work/short.png"
    expect_spared "$work/short.png"
  done
  for at in 0 1 2 3 4 5 6 7; do
    { head -c "$at" "$work/seed7.png"; printf '?'; tail -c "+$((at + 2))" "$work/seed7.png"; } > "$work/odd.png"
    expect_spared "$work/odd.png"
  done
  for text in '\n' '\000' 'GIF89a'; do
    printf "$text" > "$work/text.png"
    expect_spared "$work/text.png"
  done
}

an_earlier_picture_is_drawn_over() {
  dist/street "$rules" "$work/street.png" 1
  dist/street "$rules" "$work/street.png" 2
  dist/street "$rules" "$work/second.png" 2
  cmp "$work/street.png" "$work/second.png"
}

an_empty_file_a_link_to_a_picture_and_a_pipe_are_drawn_to() {
  : > "$work/empty.rules"
  cp "$work/seed8.png" "$work/earlier"
  ln -s earlier "$work/to_earlier"
  for name in empty.rules to_earlier; do
    dist/street "$rules" "$work/$name" 7
    cmp "$work/$name" "$work/seed7.png"
  done
  dist/street "$rules" /dev/stdout 7 | cmp - "$work/seed7.png"
}

for check in \
  a_seed_draws_the_same_street_every_time_and_another_draws_another \
  the_seed_is_1_if_none_is_given \
  bad_arguments_get_the_usage_and_no_picture \
  missing_rules_and_a_missing_folder_are_named \
  a_missing_style_is_named_and_an_earlier_picture_is_kept \
  an_endless_rule_is_named_and_no_picture_is_written \
  rules_are_never_drawn_over_by_any_name \
  a_file_that_only_looks_like_a_picture_is_never_drawn_over \
  an_earlier_picture_is_drawn_over \
  an_empty_file_a_link_to_a_picture_and_a_pipe_are_drawn_to
do
  echo "demo: $check"
  "$check"
done
