import ./wording { join_with_and }

// Gives "offcut #4", or "offcuts #1, #2 and #3", lowest first.
pub fn name_offcuts(numbers: [Int]) -> Text {
  require not numbers.is_empty()

  tags = join_with_and(numbers.sorted().map(number => "#{number}"))
  if numbers.size == 1 { "offcut {tags}" } else { "offcuts {tags}" }
}

expect name_offcuts([4]) == "offcut #4"
expect name_offcuts([3, 1]) == "offcuts #1 and #3"
expect name_offcuts([10, 2, 9]) == "offcuts #2, #9 and #10"
