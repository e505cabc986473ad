// Gives "offcut #4", or "offcuts #1, #2 and #3", lowest first.
pub fn name_offcuts(numbers: [Int]) -> Text {
  require not numbers.is_empty()

  tags = numbers.sorted().map(number => "#{number}")
  (others, last) = (tags[..tags.size - 1].join(", "), tags[tags.size - 1])
  if tags.size == 1 { "offcut {last}" } else { "offcuts {others} and {last}" }
}

expect name_offcuts([4]) == "offcut #4"
expect name_offcuts([3, 1]) == "offcuts #1 and #3"
expect name_offcuts([10, 2, 9]) == "offcuts #2, #9 and #10"
