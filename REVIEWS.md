# Reviews

## 2027-01-08, at 8423dc0
I found two bugs. Neither gives a wrong answer or loses an entry.

### 1. With some kinds of key, a user's claim about the map stops their release
**Input.** In a new project that has added the package, run `stet release` on this:
```stet
import local/distinct_labels { LabelMap }

data Stamp { time: Int, host: Text }
Stamp is Ordered

type Events = LabelMap<Stamp, Text>

fn forget(edit events: Events) {
  claim never panics
  claim events.size() <= (old events).size()

  _ = events.remove(Stamp { time: 1, host: "a" })
}

fn main() {
  var events = Events.new()
  _ = events.put(Stamp { time: 1, host: "a" }, "disk", ())
  forget(edit events)
  Console.print("{events.size()}")
}
```
Then do the same with `LabelMap<Moment, Text>` and the key `Moment.from_ms(5)`.

**Right answer.** Both are released. README.md allows both keys, `remove`'s own claims imply these two, and README.md said "Your own claims can rest on these. Your release then proves the tree for your types".

**What happened,** each in a new project with an empty cache:
- With `Stamp`: "release: FAILED: 77 claims aren't proved", with "Stet found no value of `Entries` that could stand in for it". The claim on the size is enough to cause that.
- With `Moment`: `never panics` is "not proved: it may panic", at btree.stet:112 and btree_balance.stet:409 and 411. The claim on the size is proved alone.

Both are released if they have no claims. The same program is released with keys of Int, `(Int, Text)`, `(Moment, Int)` or a record of two Ints, and with a variant as its label and a record as its value. The program in slow/importer_claims.sh fails with `Stamp` and `Moment` too, and passes with `(Int, Int)` and u32. README.md now names this gap.

### 2. Moving a map's only entry takes time in proportion to the labels that it once had
**Input.**
```stet
var map = LabelMap<Int, Int>.new()
for n in 0..1_000_000 { _ = map.put(n, n, ()) }
for n in 0..999_999 { _ = map.remove(n) }
for n in 0..100_000 { _ = map.move(999_999 + n, 1_000_000 + n) }
```
**Right answer.** The moves take a few hundredths of a second in all. The map has one entry, and the ticket, README.md and rule 12 say that a move's work is logarithmic on average.

**What happened.** They took 87 s, though each returned true. Few users will meet this, since it goes away if two entries are left.

| Labels that it once had | A move, with one entry left | With two left | `remove` and `put`, with one left |
|-:|-:|-:|-:|
| 1,000 | 0.85 µs | 0.15 µs | 0.5 µs |
| 10,000 | 5 µs | 0.15 µs | 0.4 µs |
| 100,000 | 54 µs | 0.08 µs | 0.2 µs |
| 1,000,000 | 845 µs | 0.15 µs | 0.5 µs |

### For the owner to decide
These are documented, and do what README.md says.
- **A move to a key that's taken returns false,** as a move from a missing key does. The ticket calls the second no error, so a caller may ignore false, and leave an event in the wrong afternoon. Should the two have different answers?
- **One edit can pause.** With every label different and ascending keys, the slowest `put` took 7 ms up to a million entries, 84 ms up to two million and 0.15 s up to ten million, which held 2.5 GB. Is that acceptable for a live log?

### What I tried without finding a bug
- Every call against a model of my own, from an importing program, on up to a million keys. The maps were filled, churned and emptied in random, ascending and descending order, with 1 to 50,000 labels, including 255, 256, 513, 1,024 and 1,025.
- Each kind of range end, empty and backward ranges, and the least and greatest Int as a key and as a visit's limit.
- Keys of Text (empty, or with NUL and emoji), tuples, records, lists, Moment, u8 and Bool. Labels that are optionals, variants, lists or multiples of 2^32.
- Moving a value that can't be copied, editing a map that has been copied, a visit that fails, and README.md's example.
- Times for moving an entry out and back at every size up to a million and down again, for moving each oldest entry to the end, and for listing after a million labels have become one. None averaged over 10 µs.
- `stet prove --list-claims` calls the claims of `labels_in` and `count_labels_in` "weak", as if an empty answer would meet them. It wouldn't: the prover refused a copy of each that gave one.
