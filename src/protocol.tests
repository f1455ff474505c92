import ./examples { numbers }

expect question_line(7, numbers("090.0 -1.5")) == "7 90 -1.5\n"
expect question_line(1, []) == "1\n"

test "an answer has the ticket, and then the outputs or an error" {
  expect parse_answer(" 7\t1.50  2 ", 7, 2) == :numbers(numbers("1.5 2"))
  expect parse_answer("7 error no wind", 7, 2) == :problem(:refused("no wind"))
  expect parse_answer("7 error", 7, 2) == :problem(:refused(""))
}

test "an answer is no use unless it has a number for each output" {
  line = each("7", "7 1", "7 1 2 3", "7 1 nan", "7 1 x 2")
  expect parse_answer(line, 7, 2) == :problem(:bad_answer(2))
}

test "a line with any other ticket isn't the answer" {
  expect parse_answer(each("", "6 1 2", "77 1 2", "7.5 1 2", "debug 7 1", "error"), 7, 2) is none
}

test "a reason is cut by code points, however many bytes each takes" {
  character = each("e", "é", "\u{301}", "€", "\u{1F30A}")
  most = character.repeat(200)
  expect parse_answer("7 error {most}", 7, 1) == :problem(:refused(most))
  expect parse_answer("7 error {most}{character}", 7, 1) == :problem(:refused("{most}..."))
}
