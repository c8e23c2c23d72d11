// Writes down the answers that a test expects, and checks them in a program, which has no `expect`.

import distinct_labels { Summary }

pub fn verify(is_true: Bool, what: Str) {
  if not is_true { panic("expected that {what}") }
}

pub fn summary(label: Str, first_key: Int, last_key: Int, count: Int) -> Summary<Int, Text> {
  Summary { label, first_key, last_key, count }
}
