# What the scripts that import the package share. They run it from the top folder.

package=$PWD
scratch=$(mktemp -d)
trap 'rm -rf "$scratch"' EXIT

# Goes to a new project that has added the package, and whose program is the standard input.
new_importer() {
  cd "$(mktemp -d "$scratch/XXXXXX")"
  cat > main.stet
  stet new importer tool empty > /dev/null
  cd importer
  stet add "$package" local/distinct_labels > /dev/null
  rm -f src/main.tests
  mv ../main.stet src/main.stet
}

# Releases the program on the standard input, and checks that it prints $1. A new user has none of
# this machine's cached proofs, so it starts with an empty cache.
release_printing() {
  new_importer
  STET_CACHE="$PWD/../cache" stet release
  test "$(out/main)" = "$1"
}

# Declarations for a program to use as its keys, labels and values. `types` has many sorts, including
# the two that a small program may want alone.
title_type='type Title = Text where 1 <= it.size <= 320'
stamp_type='data Stamp { time: Int, host: Text }
Stamp is Ordered'

types="pub $title_type
pub $stamp_type

"'pub type Usd = Decimal(2)
pub type Port = Int where 1 <= it <= 65_535
pub type Host = Text where it.ends_with(".example")
pub type UserId = distinct Text
pub type Color = red | green | blue
pub type Cause = code(Port) | message(Title)
pub type Route = direct(Host) | via(Host, Route)
pub type Filter = fn(Text) -> Bool

pub data Span { start: Moment, end: Moment } where start < end
Span is Ordered

pub type Version { parts: List<u8> }
  claim @parts.size > 0
Version is Ordered

pub data Request { title: Title, headers: Map<Text, Text> }
pub unique type Ticket { number: Port }'
