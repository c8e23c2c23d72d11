test "a set has the positions that a filter would keep" (limit: u8, start: u8, end: u8, step: u8) {
  var numbers = [u8(0); 256]
  for at in 0..256 { numbers[at] = u8(at * step % 256) }
  positions = at_most(numbers, limit).within(start, end)
  var visited = List<Int>(), rebuilt = Positions.new()
  var rest = copy positions
  while rest.pop_least() is some(at) { visited.push(at) }
  for at in visited { rebuilt.add(u8(at)) }
  expect visited
    == List.filled_by(256, at => at).filter(at => start <= at < end and numbers[at] <= limit)
  expect positions.size() == visited.size and rebuilt == positions
  for rank, at in visited { expect positions.ranks().of(u8(at)) == rank }
}
