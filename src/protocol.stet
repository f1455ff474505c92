// The lines that pass between the coordinator and a helper.
//
//   question:  TICKET INPUT...
//   answer:    TICKET OUTPUT...   or   TICKET error REASON
//
// Without the ticket, one stray line would pair every later answer with the wrong question.
import ./values { Number, Problem }

pub type Answer = numbers(List<Number>) | problem(Problem)

pub fn question_line(ticket: Int, inputs: [Number]) -> Text {
  var line = "{ticket}"
  for input in inputs { line.add(" {input.text}") }
  line + "\n"
}

// Returns none unless the line answers the question with this ticket.
pub fn parse_answer(line: [u8], ticket: Int, output_count: Int) -> Answer? {
  spec said = line.word_list()
  claim (result is not none) == (said.first() is some(first) and first == signed_decimal(ticket))
  claim if result is some(:numbers(numbers)) {
    numbers.size == output_count
      and said.size == output_count + 1
      and every at, number in numbers { Number.parse(said[at + 1]) == number }
  }

  words = line.words().list()
  if (try words.first()) != "{ticket}".bytes { return none }

  if words.get(1) is some(word) and word == "error".bytes {
    reason = words[2..].map(part => part.utf8_lossy()).join(" ")
    return :problem(:refused(values.shortened(reason)))
  }

  outputs = words[1..].filter_map(word => Number.parse(word))
  if words.size - 1 == output_count and outputs.size == output_count {
    :numbers(outputs)
  } else {
    :problem(:bad_answer(output_count))
  }
}
