// Lays the report out as plain text.
import printf
import time
import unicode
import ./processing { Status }
import ./report { Group, Report, Section }

const alignments: [unicode.Align; 7] = [:left, :right, :right, :right, :right, :right, :right]
const figures: List<Text> = ["Count", "Median", "Average", "Lowest", "Highest", "90th pct"]

table heading(status: Status) -> Str {
  :closed  => "Closed in the year"
  :pending => "Pending at year's end"
}

pub fn render(report: Report) -> Text {
  first = time.Date.from_day_number(report.year.first)
  last = time.Date.from_day_number(report.year.last)
  var text = "Processing time in business days, {first} to {last}\n"
  if report.left_out > 0 {
    requests = report.left_out.with_noun("request", "requests")
    text.add("Left out: {requests} closed before the year or received after it\n")
  }

  for section in report.sections { text.add("\n{render_section(section)}") }
  text
}

fn render_section(section: Section) -> Text {
  var rows = List<List<Text>>()
  for status in Status.all {
    rows.push([copy heading(status)] + figures)
    for group in section.groups {
      if group.status == status { rows.push(cells_of(group)) }
    }
  }

  title = printf.replace_control_chars(section.title)
  "== {title} ==\n{unicode.format_table(rows, alignments)}"
}

fn cells_of(group: Group) -> List<Text> {
  track = "  {group.track.title}"
  summary = group.summary else return [track, "{group.count}", "-", "-", "-", "-", "-"]
  [
    track,
    "{group.count}",
    summary.median.text(),
    summary.average.text(),
    "{summary.lowest}",
    "{summary.highest}",
    "{summary.percentile_90}",
  ]
}
