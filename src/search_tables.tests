// Tests that the search decides lines of many columns, and tables of many such rows.
import ./audit
import ./one_ending { printing }
import ./run { Run }
import ./search { dead_end_of, find_reading, reading_of, search }
import ./syntax

test "a line of many named columns is decided" {
  columns = List.filled_by(21, number => "\{c{number}}").join(",")
  line = List.filled_by(21, number => "{number}").join(",")
  expect search(printing("\"{columns}\""), line) is :matched(_)
}

test "a later line can settle which of many columns took a separator" {
  columns = List.filled_by(22, number => "\{c{number}}").join(",")
  line = List.filled_by(22, number => if number == 5 { "Smith,Jo" } else { "{number}" }).join(",")
  found = reading_of(search(printing("\"{columns}\" \"name=\{c5}\""), "{line} name=Smith,Jo"))
  expect [found.values["c4"], found.values["c5"], found.values["c6"]].join("|")
    == "4|Smith,Jo|6".bytes
}

type ColumnKind = text | word | digits | unnamed
type Damage = intact | column_too_few | column_too_many

// A separator is these bytes so many times over. It has no digit, and the values are all digits.
data Column { kind: ColumnKind, separator: Separator, times: Times }

type Separator = List<SeparatorByte> where 1 <= it.size <= 3
type Times = Int where 1 <= it <= 5

table SeparatorByte | written: Str {
  comma             | ","
  space             | " "
  tab               | "\t"
  letter            | "x"
}

fn Column.before(self) -> Text { @separator.map(byte => byte.written).join("").repeat(@times) }

// These are used in turn, for as many columns as a table has.
type Columns = List<Column> where 1 <= it.size <= 4

fn table_shape(columns: Columns, width: Int, is_distinct: Bool) -> Text {
  var source: Text = `{c0}`, names: List<Text> = ["c0"]
  for at in 1..width {
    column = columns[at % columns.size]
    source.add(column.before())
    if column.kind is :unnamed {
      source.add(`{_}`)
    } else {
      source.add("\{c{at}:{column.kind.name}}")
      names.push(if is_distinct { "distinct c{at}" } else { "c{at}" })
    }
  }

  "repeat each ({names.join(", ")}) \"{source}\""
}

// The damage is at the start of the row, whose first hole can take any text.
fn table_row(columns: Columns, width: Int, number: Int, damage: Damage) -> Text {
  var row = "{number}"
  if damage is :column_too_many { row.add("{columns[1 % columns.size].before()}0") }
  for at in 1 + Int(damage is :column_too_few)..width {
    row.add("{columns[at % columns.size].before()}{number + at}")
  }

  row
}

test "a table is decided, whatever its columns and separators" (
  columns: Columns,
  damage: Damage,
  ignores_case: Bool,
  is_distinct: Bool,
) {
  // These 50 rows get their share of what 5,000 have. test/large.sh tries the full size.
  (width, height, steps) = each((100, 1, 100_000_000), (12, 50, 1_000_000))
  damaged = height / 2
  rows = List
    .filled_by(
      height,
      at => table_row(columns, width, at, if at == damaged { damage } else { :intact }),
    )
    .join("\n")
  shape = table_shape(columns, width, is_distinct)
  endings = syntax.parse(printing(if ignores_case { "any-case {shape}" } else { shape }))
  observed = Run(if ignores_case { rows.upper_ascii() } else { rows }, "", :exited(0))
  outcome = find_reading(endings, observed, steps)
  expect outcome is not :out_of_budget(_)
  if damage is :column_too_few {
    expect dead_end_of(outcome).0 == :line(:stdout, damaged)
  } else {
    expect audit.is_sound(reading_of(outcome), endings, observed)
  }
}
