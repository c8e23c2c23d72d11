# What the scripts that count work share. They run it from the top folder.

# The type of the loads. A script may set another that's in tests/work.tests.
load=Load

# Prints the average work of the call $1 on the load whose fields are $2.
work() {
  stet eval tests/work.tests --cost "$load { $2 }.run(:$1, each(0, 100))" | awk '
    /PANIC/ { exit 1 }
    /cost for 0:/ { building = $4 }
    /cost for 100:/ { all = $4 }
    END { if (building == 0 || all <= building) exit 1; printf "%d\n", (all - building) / 100 }'
}

# Checks that the call $1 takes at most $2 times as much work on the load $3 as on the load $4.
at_most() {
  harder=$(work "$1" "$3")
  easier=$(work "$1" "$4")
  echo "$1: $harder for { $3 }, and $easier for { $4 }"
  if [ "$harder" -gt $(($2 * easier)) ]; then
    echo "expected at most $2 times as much work" >&2
    exit 1
  fi
}

small="size: 10_000"
large="size: 320_000"
