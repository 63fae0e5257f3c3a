// Reads the report's saved filters, where each line is NAME: CONDITION.
import filters { Filter }
import ./condition_parser
import ./input { Line, Mistake, trim }
import ./refusals { Refusal }

pub data SavedFilter { name: Text, line: Int, condition: Filter }

pub fn parse(text: Str) -> List<SavedFilter> {
  // No filter is skipped.
  claim if succeeds {
    result.size == text.lines().count(line => input.has_content(line))
  }

  var saved = List<SavedFilter>(), names = Set<Text>()
  for line in input.content_lines(text) {
    filter = parse_line(line)
    if names.has(filter.name) {
      fail mistake(filter.line, filter.name, "an earlier filter has the same name")
    }

    names.add(filter.name)
    saved.push(filter)
  }

  if saved.is_empty() {
    fail Mistake {
      line: 1,
      message: "there are no filters. To select every request, write All: true",
    }
  }

  saved
}

pub fn mistake(line: Int, name: Str, message: Str) -> Mistake {
  Mistake { line, message: "filter \"{name}\": {message}" }
}

fn parse_line(line: Line) -> SavedFilter {
  (label, some(source)) = line.text.cut(':')
    else fail Mistake { line: line.number, message: "expected NAME: CONDITION" }
  name = trim(label)
  if name.is_empty() {
    fail Mistake { line: line.number, message: "the filter has no name" }
  }

  condition = condition_parser.parse(trim(source)) catch Refusal(e) {
    fail mistake(line.number, name, e.message)
  }

  SavedFilter { name, line: line.number, condition }
}
