test "numbers in a row take one run, and a few blocks" {
  var numbers = Runs.new()
  for number in 3..1030 { numbers.add(number) }
  expect numbers.runs.size == 1
  expect numbers.blocks().map(block => block.until - block.from)
    == [1, 4, 8, 16, 32, 64, 128, 256, 512, 4, 2]
}

test "each number is in one block, in whatever order and however often it's added" (
  added: List<u8>,
) {
  var numbers = Runs.new()
  for number in added { numbers.add(number) }
  for number in 0..256 {
    expect numbers.blocks().count(block => block.has(number))
      == if added.has(u8(number)) { 1 } else { 0 }
  }
}
