// Lists of things, as a sentence has them.

// Gives "a", "a and b" or "a, b and c".
pub fn join_with_and(words: [Text]) -> Text {
  require not words.is_empty()

  (others, last) = (words[..words.size - 1].join(", "), words[words.size - 1])
  if words.size == 1 { last } else { "{others} and {last}" }
}

// Gives "offcut #4", or "offcuts #1, #2 and #3", lowest first.
pub fn name_offcuts(numbers: [Int]) -> Text {
  require not numbers.is_empty()

  tags = join_with_and(numbers.sorted().map(number => "#{number}"))
  if numbers.size == 1 { "offcut {tags}" } else { "offcuts {tags}" }
}

expect name_offcuts([4]) == "offcut #4"
expect name_offcuts([3, 1]) == "offcuts #1 and #3"
expect name_offcuts([10, 2, 9]) == "offcuts #2, #9 and #10"
