# What the scripts that import the package share. They run it from the top folder.

package=$PWD
scratch=$(mktemp -d)
trap 'rm -rf "$scratch"' EXIT

# Goes to a new project that has added the package, and whose program is the standard input.
new_importer() {
  cd "$(mktemp -d "$scratch/XXXXXX")"
  cat > main.stet
  stet new importer tool empty > /dev/null
  cd importer
  stet add "$package" local/distinct_labels > /dev/null
  rm -f src/main.tests
  mv ../main.stet src/main.stet
}

# Releases the program on the standard input, and checks that it prints $1. A new user has none of
# this machine's cached proofs, so it starts with an empty cache.
release_printing() {
  new_importer
  STET_CACHE="$PWD/../cache" stet release
  test "$(out/main)" = "$1"
}
