# Reviews

## 2027-01-08, at 8423dc0
I found two bugs. Neither gives a wrong answer or loses an entry.

### 1. With some kinds of key, a user's claim about the map stops their release
**Input.** In a new project that has added the package, run `stet release` on this:
```stet
import local/distinct_labels { LabelMap }

data Stamp { time: Int, host: Text }
Stamp is Ordered

type Events = LabelMap<Stamp, Text>

fn forget(edit events: Events) {
  claim never panics
  claim events.size() <= (old events).size()

  _ = events.remove(Stamp { time: 1, host: "a" })
}

fn main() {
  var events = Events.new()
  _ = events.put(Stamp { time: 1, host: "a" }, "disk", ())
  forget(edit events)
  Console.print("{events.size()}")
}
```
Then do the same with `LabelMap<Moment, Text>` and the key `Moment.from_ms(5)`.

**Right answer.** Both are released. README.md allows both keys, `remove`'s own claims imply these two, and README.md said "Your own claims can rest on these. Your release then proves the tree for your types".

**What happened,** each in a new project with an empty cache:
- With `Stamp`: "release: FAILED: 77 claims aren't proved", with "Stet found no value of `Entries` that could stand in for it". The claim on the size is enough to cause that.
- With `Moment`: `never panics` is "not proved: it may panic", at btree.stet:112 and btree_balance.stet:409 and 411. The claim on the size is proved alone.

Both are released if they have no claims. The same program is released with keys of Int, `(Int, Text)`, `(Moment, Int)` or a record of two Ints, and with a variant as its label and a record as its value. The program in slow/importer_claims.sh fails with `Stamp` and `Moment` too, and passes with `(Int, Int)` and u32. README.md now names this gap.

### 2. Moving a map's only entry takes time in proportion to the labels that it once had
**Input.**
```stet
var map = LabelMap<Int, Int>.new()
for n in 0..1_000_000 { _ = map.put(n, n, ()) }
for n in 0..999_999 { _ = map.remove(n) }
for n in 0..100_000 { _ = map.move(999_999 + n, 1_000_000 + n) }
```
**Right answer.** The moves take a few hundredths of a second in all. The map has one entry, and the ticket, README.md and rule 12 say that a move's work is logarithmic on average.

**What happened.** They took 87 s, though each returned true. Few users will meet this, since it goes away if two entries are left.

| Labels that it once had | A move, with one entry left | With two left | `remove` and `put`, with one left |
|-:|-:|-:|-:|
| 1,000 | 0.85 µs | 0.15 µs | 0.5 µs |
| 10,000 | 5 µs | 0.15 µs | 0.4 µs |
| 100,000 | 54 µs | 0.08 µs | 0.2 µs |
| 1,000,000 | 845 µs | 0.15 µs | 0.5 µs |

### For the owner to decide
These are documented, and do what README.md says.
- **A move to a key that's taken returns false,** as a move from a missing key does. The ticket calls the second no error, so a caller may ignore false, and leave an event in the wrong afternoon. Should the two have different answers?
- **One edit can pause.** With every label different and ascending keys, the slowest `put` took 7 ms up to a million entries, 84 ms up to two million and 0.15 s up to ten million, which held 2.5 GB. Is that acceptable for a live log?

### What I tried without finding a bug
- Every call against a model of my own, from an importing program, on up to a million keys. The maps were filled, churned and emptied in random, ascending and descending order, with 1 to 50,000 labels, including 255, 256, 513, 1,024 and 1,025.
- Each kind of range end, empty and backward ranges, and the least and greatest Int as a key and as a visit's limit.
- Keys of Text (empty, or with NUL and emoji), tuples, records, lists, Moment, u8 and Bool. Labels that are optionals, variants, lists or multiples of 2^32.
- Moving a value that can't be copied, editing a map that has been copied, a visit that fails, and README.md's example.
- Times for moving an entry out and back at every size up to a million and down again, for moving each oldest entry to the end, and for listing after a million labels have become one. None averaged over 10 µs.
- `stet prove --list-claims` calls the claims of `labels_in` and `count_labels_in` "weak", as if an empty answer would meet them. It wouldn't: the prover refused a copy of each that gave one.

## 2027-01-08, a second review, at 2dbe327
I found one bug, which may be a wider form of bug 1. It gives no wrong answer and loses no entry. The code hasn't changed since the review above, so its two bugs are still open.

### 3. With some labels and values, a claim that isn't about the map stops a user's release
The message is bug 1's, but here the keys are Ints, and no claim rests on the package's.

**Input.** In a new project that has added the package, run `stet release` on this:
```stet
import local/distinct_labels { LabelMap }

type Events = LabelMap<Int, Text, Map<Text, Text>>

fn record(edit events: Events, time: Int) -> Bool {
  claim result == (time >= 0)

  if time < 0 { return false }
  _ = events.put(time, "disk", Map())
  true
}

fn main() {
  var events = Events.new()
  Console.print("{record(edit events, 1)}")
}
```
Then do the same with `LabelMap<Int, Title>` and the value `()`, given `type Title = Text where 1 <= it.size <= 320`.

**Right answer.** Both are released. README.md allows these types, warns only about kinds of key, and says "A release with no claims about the map doesn't have to prove the package's again".

**What happened,** each with an empty cache: "release: FAILED: 68 claims aren't proved". They're the package's claims, and the first program's reason is "Stet found no value of `Entries` that could stand in for it".
- Without its claim, the first is released in a second. With Text values it's released too, but proves 77 claims and takes 36 s.
- Bug 1's program, with Int keys, fails on 77 claims if the label is `Title`, or the value is a `Map<Text, Text>` or a `Set<Int>`.
- That program is released with a label of Bool, `Text?` or a record that has a Text. It's also released with a value of F64, Moment, `Text?`, a List, a Deque, a Frozen, a unique type, or a record that has a `where` or holds a Map.

### For the owner to decide
README.md neither promises nor mentions these.
- **A program that says `must not panic` can't use the map.** Its release refuses even `count_entries_in(Range {})` on a new `LabelMap<Int, Text>`, as "`count_entries_in` may panic", though that call is proved never to. `must only panic explicitly` accepts README.md's example, but refuses `events.size() + 1` as "may overflow". Should these work, or should README.md say that they don't?
- **An emptied map keeps about 50 bytes for each label that it once held at the same time.** I gave each of 20 maps a million entries with different Int labels, and removed them all before filling the next. The program peaked at 1,126 MB, against 637 MB for 10 maps, and 23 MB for 20 maps with six labels. Should an empty map give that memory back?

### What I tried without finding a bug
- Every edit, listing, count, summary and visit against a model of my own, with other types than the last review's. The keys were `()`, i8, u64, i128, Char, Duration, Decimal, arrays, Box, Frozen and a ranged Int. The labels and values included `()`, Box, Frozen and optionals.
- The same model in builds for JavaScript and Wasm, on up to 30,000 keys and 3,000 labels, with Ints past 2^53 and with texts that UTF-16 would put in another order.
- Four tasks that put, move and list in one shared map, a visit that waits, and a visit inside a visit. An edit of the map inside its own visit doesn't compile.
- Passing a label or a key that's borrowed from the map to `relabel_matches`, `remove_matches` and `move`.
- Times at 30,000 and two million entries, with ten layouts of labels, such as mirrored pairs, one common label among unique ones, and two labels between crowds of others. No call averaged over 12 µs for each label, match or edit.
- Memory in a long run. A window of 100,000 entries stayed within 13 MB through 20 million events whose labels kept changing. 30,000 keys of 100 KB that came and went, one at a time, left nothing behind. Values of 64 KB work.
- Releasing a library that wraps the package, `stet prove deps` from an importer, and the demo.
