// Lays the report out as plain text.
import printf
import time
import unicode
import ./processing { Status }
import ./report { Group, Report, Section }
import ./timeliness_figures { Overdue, Tally, Timeliness }

const alignments: [unicode.Align; 7] = [:left, :right, :right, :right, :right, :right, :right]
const figures: List<Text> = ["Count", "Median", "Average", "Lowest", "Highest", "90th pct"]

table heading(status: Status) -> Str {
  :closed  => "Closed in the year"
  :pending => "Pending at year's end"
}

pub fn render(report: Report) -> Text {
  first = time.Date.from_day_number(report.year.first)
  last = time.Date.from_day_number(report.year.last)
  var text = "Processing time in business days, {first} to {last}\n"
  if report.left_out > 0 {
    requests = report.left_out.with_noun("request", "requests")
    text.add("Left out: {requests} closed before the year or received after it\n")
  }

  for section in report.sections { text.add("\n{render_section(section)}") }
  text
}

fn render_section(section: Section) -> Text {
  var rows = List<List<Text>>()
  for status in Status.all {
    rows.push([copy heading(status)] + figures)
    for group in section.groups {
      if group.status == status { rows.push(cells_of(group)) }
    }
  }

  title = printf.replace_control_chars(section.title)
  var text = "== {title} ==\n{unicode.format_table(rows, alignments)}"
  if section.timeliness is some(assessed) {
    text.add(timeliness_table(assessed))
    text.add(backlog_table(assessed.tallies))
    if not assessed.longest.is_empty() { text.add(longest_table(assessed.longest)) }
  }

  text
}

fn cells_of(group: Group) -> List<Text> {
  track = "  {group.track.title}"
  summary = group.summary else return [track, "{group.count}", "-", "-", "-", "-", "-"]
  [
    track,
    "{group.count}",
    summary.median.text(),
    summary.average.text(),
    "{summary.lowest}",
    "{summary.highest}",
    "{summary.percentile_90}",
  ]
}

fn timeliness_table(assessed: Timeliness) -> Text {
  rows: List<List<Text>> = assessed.tallies.map(tally => [
    label_of(tally),
    tally.track.map(track => "{assessed.limits.for_track(track)}") else "-",
    "{tally.closed_on_time}",
    "{tally.closed_late}",
    tally.percent_on_time()?.text() else "-",
  ])

  added_table(["Timeliness", "Limit", "Closed on time", "Closed late", "% on time"], rows)
}

fn backlog_table(tallies: [Tally]) -> Text {
  rows: List<List<Text>> = tallies.map(tally => [
    label_of(tally),
    "{tally.at_start}",
    "{tally.fell_overdue}",
    "{tally.closed_late}",
    "{tally.at_end}",
  ])

  added_table(["Backlog", "At start", "Fell overdue", "Closed late", "At end"], rows)
}

fn longest_table(longest: [Overdue]) -> Text {
  rows: List<List<Text>> = longest.map(overdue => [
    "  {printf.replace_control_chars(overdue.id else "line {overdue.line}")}",
    copy overdue.track.title,
    "{time.Date.from_day_number(overdue.received)}",
    "{time.Date.from_day_number(overdue.since)}",
    "{overdue.days_over}",
  ])

  added_table(["Longest overdue", "Track", "Received", "Overdue since", "Days over"], rows)
}

fn label_of(tally: Tally) -> Text { "  {tally.track?.title else "All tracks"}" }

// Each table after a section's first follows a blank line, and is aligned by itself.
fn added_table(take headings: List<Text>, rows: [List<Text>]) -> Text {
  "\n{unicode.format_table([headings] + rows, alignments)}"
}
