// What's wrong with a line of pasted text.
import ./tracing { names_no_line_twice }

pub type Part = readings | requests | restarts
pub data Problem { part: Part, line: Int, message: Text }

// Gives one problem for each bad line, in the order of the lines.
pub fn first_of_each_line(problems: [Problem]) -> List<Problem> {
  claim names_no_line_twice(result)
  claim every problem in problems {
    any first in result { first.part == problem.part and first.line == problem.line }
  }

  var firsts = Map<(Part, Int), Problem>()
  for problem in problems.sorted_by(it => it.line) {
    invariant every place, first in firsts { place == (first.part, first.line) }

    if not firsts.has((problem.part, problem.line)) {
      firsts[(problem.part, problem.line)] = problem
    }
  }

  firsts.values()
}

pub fn mismatch(found: Str, wanted: Str) -> Text {
  if found == "" { "{wanted} is missing" } else { "“{found.first_bytes(40)}” isn't {wanted}" }
}
