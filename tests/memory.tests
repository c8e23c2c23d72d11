// Checks that a long key costs only a few copies of itself.

import distinct_labels { LabelMap }
import sim

test "storing a long key under a rare label takes only a few copies of it" {
  var requests = LabelMap<Text, Text>.new()
  for n in 0..1000 { _ = requests.put("/admin/{n}", "error-{n}", ()) }
  for n in 0..10_000 { _ = requests.put("/cart/{n.zero_pad(5)}", "error-0", ()) }

  url = "/search?q=" + "x".repeat(100_000)
  expect sim.bytes_allocated(() => _ = requests.put(url, "too long", ())) <= 10 * url.size
}
