# Builds and runs README.md's C++ examples, and checks that each prints what's shown below it.
# Run it in the project's top folder, after `make`.
set -e

work=$(mktemp -d)
trap 'rm -r "$work"' EXIT

# Prints the code block that has this language and this position, such as `cpp 2`.
readme_block() {
  awk -v fence="\`\`\`$1" -v wanted="$2" \
    '$0 == "```" { inside = 0 } inside; $0 == fence && ++seen == wanted { inside = 1 }' README.md
}

for number in 1 2 3; do
  readme_block cpp "$number" > "$work/house.cpp"
  c++ -std=c++17 -Idist/include "$work/house.cpp" dist/libfacade.a -pthread -o "$work/house"
  "$work/house" > "$work/printed"
  readme_block text "$number" | diff - "$work/printed"
done
