# Builds and runs README.md's C++ examples. Run it in the project's top folder, after `make`.
set -e

work=$(mktemp -d)
trap 'rm -r "$work"' EXIT

# Prints the code block that has this language and this position, such as `cpp 2`.
readme_block() {
  awk -v fence="\`\`\`$1" -v wanted="$2" \
    '$0 == "```" { inside = 0 } inside; $0 == fence && ++seen == wanted { inside = 1 }' README.md
}

for number in 1 2 3; do
  readme_block cpp "$number" > "$work/house.cpp"
  c++ -std=c++17 -Idist/include "$work/house.cpp" dist/libfacade.a -pthread -o "$work/house"
  "$work/house" > "$work/printed$number"
done

# The later ones print what README.md says.
readme_block text 1 | diff - "$work/printed2"
readme_block text 2 | diff - "$work/printed3"
