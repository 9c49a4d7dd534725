// Words the report, and prints it. It's written a piece at a time, since it can be very long.
import cores
import io
import unicode
import ./edges { Edge }
import ./judge { Judgment }
import ./limits { Interval, Limit, Verdict }
import ./listing { Listing, seconds }
import ./tally { Tally }

const messages_per_page = 8

pub fn print(listing: Listing, judgment: Judgment, shows_excused: Bool) {
  (count, rate) = (listing.sample_count, listing.sample_rate)
  message_count = listing.messages.entries.size
  io.with_stdout(add => {
    add(
      "Recording: {count.with_commas()} samples at {rate.with_commas()} a second ({seconds(count, rate)})\n"
    )
    add("\nMessages: {message_count}\n")
  })

  print_pages(message_count.ceil_div(messages_per_page), page => {
    first = page * messages_per_page
    listing.message_lines(first, min(first + messages_per_page, message_count))
  })

  io.with_stdout(add => {
    add("\nMargins\n{margins(judgment)}")
    if judgment.tallies.any(tally => not tally.worst().is_empty()) {
      add("\nWorst offenders\n{offenders(judgment.tallies, listing)}")
    }

    add("\nGlitches: {listing.glitches.size}\n")
  })

  print_pages(listing.glitches.page_count(), page => listing.glitch_lines(page))
  io.with_stdout(add => {
    write_doubts(judgment, rate, add)
    if shows_excused { add("\nTries excused: {judgment.excused_count}\n") }
    add("\nVerdict: {word(judgment.verdict())}\n")
  })
}

// Words the pages on every core, and prints them in order.
fn print_pages(count: Size, word_page: concurrent fn(Size) -> List<u8>) {
  _ = cores.fold(
    List.filled_by(count, page => page),
    :in_order,
    0,
    page => word_page(page),
    (edit _, take lines) => { io.with_stdout(add => add(lines)) },
  )
}

pub fn write_edges(edges: [Edge], add: fn([u8]) fails io.Error) {
  for edge in edges { add("{edge.before} {edge.after} {edge.to.name}\n") }
}

fn title(tally: Tally) -> Text {
  name = tally.exception else return tally.check.title
  "{tally.check.title} ({name})"
}

fn margins(judgment: Judgment) -> Text {
  var rows: List<List<Text>> = [
    ["check", "limits", "to min", "to max", "pass", "inconclusive", "fail", "verdict"],
  ]
  for tally in judgment.tallies {
    (limit, unit) = (tally.limit, tally.check.unit)
    var row: List<Text> = [title(tally), limit_text(limit, unit)]
    if limit.is_set() {
      if tally.extent is some(extent) {
        row.push(margin_text(limit.margin_to_min(extent), unit))
        row.push(margin_text(limit.margin_to_max(extent), unit))
      } else {
        row.grow_by(2, "-")
      }

      for count in [tally.passed, tally.inconclusive, tally.failed] { row.push("{count}") }
      row.push(if judgment.is_unused(tally) { "unused" } else { word(tally.verdict()) })
    }

    rows.push(row)
  }

  indent(unicode.format_table(rows, [:left, :left, :right, :right, :right, :right, :right]))
}

fn offenders(tallies: [Tally], listing: Listing) -> Text {
  var rows: List<List<Text>> = [["check", "measured", "margin", "verdict", "at"]]
  for tally in tallies {
    for finding in tally.worst() {
      place = finding.place
      rows.push([
        title(tally),
        "{interval_text(finding.measured)} {tally.check.unit}",
        margin_text(finding.margin, tally.check.unit),
        word(finding.verdict),
        "{seconds(place.position, listing.sample_rate)}, {listing.character_text(place.message, place.character)}",
      ])
    }
  }

  indent(unicode.format_table(rows, [:left, :right, :right]))
}

fn write_doubts(judgment: Judgment, sample_rate: Int, add: fn([u8]) fails io.Error) {
  untried = judgment.tallies.filter(tally => tally.is_untried() and not judgment.is_unused(tally))
  if judgment.has_meter_spoken and untried.is_empty() and judgment.doubts.is_empty() { return }

  add("\nNot judged\n")
  if not judgment.has_meter_spoken { add("  no message from the meter was found\n") }
  for tally in untried { add("  no {tally.check.title} was measured\n") }
  for doubt in judgment.doubts {
    add("  {moment(doubt.position, sample_rate)}: {doubt.reason.text}\n")
  }
}

table word(verdict: Verdict) -> Str {
  :passed       => "pass"
  :inconclusive => "INCONCLUSIVE"
  :failed       => "FAIL"
}

fn limit_text(limit: Limit, unit: Str) -> Text {
  min = limit.min?.text().without_trailing_zeros()
  max = limit.max?.text().without_trailing_zeros()
  match (min, max) {
    (some(low), some(high)) => "{low} to {high} {unit}"
    (some(low), none) => "at least {low} {unit}"
    (none, some(high)) => "at most {high} {unit}"
    (none, none) => "none"
  }
}

// An interval is rounded outward and a margin down, so that neither looks better than it is.
fn interval_text(interval: Interval) -> Text {
  "{four_places(interval.low)} to {four_places(interval.high + 99)}"
}

fn margin_text(margin: i128?, unit: Str) -> Text {
  amount = margin else return "-"
  "{if amount >= 0 { "+" } else { "" }}{four_places(amount)} {unit}"
}

// This rounds down.
fn four_places(millionths: i128) -> Text {
  rounded = millionths.floor_div(100)
  sign = if rounded < 0 { "-" } else { "" }
  "{sign}{rounded.abs() / 10_000}.{Int(rounded.abs() % 10_000).zero_pad(4)}"
}

fn moment(position: Size, sample_rate: Int) -> Text {
  "{seconds(position, sample_rate)} (sample {position})"
}

fn indent(text: Str) -> Text { text.lines().map(line => "  {line}\n").join("") }
