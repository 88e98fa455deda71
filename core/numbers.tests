// Each number that has been handed out is either held, by just one holder, or released just once.
pub fn audit_numbers(numbers: Numbers, held: [u32]) {
  expect (copy held + numbers.released).sorted()
    == List.filled_by(numbers.touched, number => u32(number))
}

test "the number that was released last is the next to be handed out" {
  var numbers = Numbers.new()
  expect List.filled_by(3, _ => numbers.take_next()) == [0, 1, 2]
  numbers.release(0)
  numbers.release(2)
  audit_numbers(numbers, [1])
  expect List.filled_by(3, _ => numbers.take_next()) == [2, 0, 3]
}
