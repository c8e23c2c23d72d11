# What the scripts that count work or memory share. They run it from the top folder.

# Evaluates the line $3 in the file $2, and prints how much more its second case costs than its
# first. $1 is "work", for units of work, or "heap", for the most bytes held at once. It fails on a
# panic, or unless there are two cases and the second costs more.
extra_cost() {
  stet eval "$2" --cost "$3" | awk -v measure="$1" '
    /PANIC/ { exit 1 }

    # cost for 100: 368059 units of work, and 4776 bytes of heap at most
    /cost for/ { costs[cases++] = measure == "work" ? $4 : $9 }
    END {
      if (cases != 2 || costs[0] <= 0 || costs[1] <= costs[0]) exit 1
      printf "%.0f\n", costs[1] - costs[0]
    }'
}

# Prints the average work of the call $1 on the Load in tests/work.tests whose fields are $2.
work() {
  total=$(extra_cost work tests/work.tests "Load { $2 }.run(:$1, each(0, 100))") || return
  echo $((total / 100))
}

# Checks that the call $1 takes at most $2 times as much work on the load $3 as on the load $4.
at_most() {
  harder=$(work "$1" "$3")
  easier=$(work "$1" "$4")
  echo "$1: $harder for { $3 }, and $easier for { $4 }"
  if [ "$harder" -gt $(($2 * easier)) ]; then
    echo "expected at most $2 times as much work" >&2
    exit 1
  fi
}

small="size: 10_000"
large="size: 320_000"
