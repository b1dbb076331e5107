// Words a verdict for the person who ran the test.
import printf
import unix
import ./expectation { Ending, Recommendation, StatusRule }
import ./reading { Miss, Reading }
import ./run { Finish, Point, Run }
import ./search { DeadEnd, Next, WantedValue }
import ./verdict { Verdict }

// A longer line or value is cut short, and the report says so. So is what each wanted line repeats.
const max_shown_bytes = 400

pub fn describe(verdict: Verdict, endings: [Ending], run: Run) -> Text {
  lines = match verdict {
    :conforms(reading) => match_lines("conforms", reading, endings, run)
    :missed_recommendation(reading) => match_lines("missed recommendation", reading, endings, run)
    :violation(dead_end) => violation_lines(dead_end, endings, run)
    :undecided(furthest) => {
      heading("undecided: the search budget ran out", run) + furthest_lines(furthest, run)
    }
  }

  // An expectation's names and patterns are shown as written, and may hold anything.
  lines.map(line => printf.replace_control_chars(line) + "\n").join("")
}

fn heading(summary: Str, run: Run) -> List<Text> { [summary, "status: {finish_text(run.finish)}"] }

fn match_lines(label: Str, reading: Reading, endings: [Ending], run: Run) -> List<Text> {
  var lines = heading("{label}: ending \"{endings[reading.ending].name}\"", run)
  lines.push("furthest point: the end of the run")
  for name, value in reading.values { lines.push("bound: {name} = {quoted(value)}") }
  lines + miss_lines(reading.misses)
}

// Each recommendation has one line, however often it was missed.
fn miss_lines(misses: [Miss]) -> List<Text> {
  var places = Map<Recommendation, (Point?, Int)>()
  for miss in misses {
    places.get_or_insert(miss.recommendation, (miss.noticed_at, 0)).1 += 1
  }

  places.map((recommendation, (first, count)) => {
    var line = "missed: {recommendation.reason} (line {recommendation.source_line})"
    if count > 1 { line.add(", {count} times") }
    if first is some(point) {
      line.add(", {if count > 1 { "first " } else { "" }}at {point_text(point)}")
    }

    line
  })
}

fn violation_lines(dead_end: DeadEnd, endings: [Ending], run: Run) -> List<Text> {
  summary = if run.finish is :stopped(_) {
    "the run had to be stopped"
  } else {
    "no permitted ending matches"
  }

  lines = heading("violation: {summary}", run)
  all_wanted = dead_end.wanted else return lines + furthest_lines(dead_end.point, run, "at least ")

  // Many lines can be wanted by one ending, so it's worded just once.
  origins = endings.map(ending => origin_text(ending, dead_end.point, run.finish))
  lines + furthest_lines(dead_end.point, run) + all_wanted.map(wanted => {
    wanted_line(wanted.next, endings[wanted.ending], origins[wanted.ending])
  })
}

fn furthest_lines(point: Point, run: Run, qualifier: Str = "") -> List<Text> {
  var lines: List<Text> = ["furthest point: {qualifier}{point_text(point)}"]
  if point is :line(stream, index) {
    note = if run.is_cut_off(stream, index) { " (unfinished when the run was stopped)" } else { "" }
    lines.push("  found:  {quoted(run.lines(stream)[index])}{note}")
  }

  lines
}

fn origin_text(ending: Ending, point: Point, finish: Finish) -> Text {
  var origin = "ending \"{shortened(ending.name)}\""
  if point is not :status and not ending.permits(finish) {
    origin.add(", which needs {shortened(statuses_text(ending.statuses))}")
  }

  origin
}

fn shortened(text: Str) -> Text {
  if text.size <= max_shown_bytes { text } else { "{text.first_bytes(max_shown_bytes)}..." }
}

fn wanted_line(next: Next, ending: Ending, origin: Str) -> Text {
  match next {
    :line(pattern, values) => {
      prefix = if pattern.ignores_case { "any-case " } else { "" }
      "  wanted: {prefix}{pattern.source}{values_text(values)} (line {pattern.source_line}, {origin})"
    }
    :end_of_stream => "  wanted: no more lines ({origin})"
    :status => "  wanted: {statuses_text(ending.statuses)} ({origin})"
  }
}

fn values_text(values: [WantedValue]) -> Text {
  if values.is_empty() { return "" }
  shown = values.map(entry => match entry.value {
    some(value) => "{entry.name} = {quoted(value)}"
    none => "{entry.name} = a new value"
  })

  " with " + shown.join(", ")
}

fn point_text(point: Point) -> Text {
  match point {
    :line(stream, index) => "{stream.name} line {index + 1}"
    :end(stream) => "the end of {stream.name}"
    :status => "the status, after all of the output"
  }
}

fn finish_text(finish: Finish) -> Text {
  match finish {
    :exited(code) => "exit {code}"
    :killed(number) => unix.SignalKind.of_number(number).map(signal_text) else "signal {number}"
    :stopped(:time(limit)) =>
      "stopped, since it or a process that it started was still running after {limit}"
    :stopped(:output(bytes)) => "stopped, since it wrote more than {bytes} bytes to one stream"
    :stopped(:terminal) => "stopped, since it tried to use the terminal"
  }
}

fn signal_text(kind: unix.SignalKind) -> Text { "signal {kind.name.upper_ascii()}" }

fn statuses_text(rules: [StatusRule]) -> Text {
  rules
    .map(rule => match rule {
      :exit(low, high) => if low == high { "exit {low}" } else { "exit {low}..{high}" }
      :signal(kind) => signal_text(kind)
    })
    .join(" or ")
}

// Writes bytes as the pattern that matches just them, which is also safe to send to a terminal.
fn quoted(bytes: [u8]) -> Text {
  var text = "\"", at = 0
  while at < min(bytes.size, max_shown_bytes) {
    if bytes.decode_char(at) is some((char, size)) and not char.is_unsafe_to_print() {
      if char is '"' | '\\' | '{' { text.push('\\') }
      text.push_char(char)
      at += size
    } else {
      text.add(match bytes[at] {
        '\t' => `\t`
        '\r' => `\r`
        else => `\x` + bytes[at].hex(2)
      })

      at += 1
    }
  }

  text.push('"')
  if at < bytes.size {
    text.add(" and {(bytes.size - at).with_noun("more byte", "more bytes")}")
  }

  text
}
