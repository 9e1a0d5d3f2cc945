// The disability office's allowances: one row for each student, exam and section.
import csv
import unicode
import ./events { Seconds }
import ./rows

pub data SittingId { student: Text, exam: Text }

// Two ids give the same one if they differ only in upper and lower case.
pub fn SittingId.folded(self) -> SittingId {
  SittingId { student: unicode.fold_full(@student), exam: unicode.fold_full(@exam) }
}

// Rest is on top of the working time.
pub data Allowance { standard: Seconds, extra: Seconds, rest: Seconds }

// The working time that the student is entitled to.
pub fn Allowance.allowed(self) -> Int { @standard + @extra }

// Each sitting's allowances by section, in the file's order.
pub type Allowances = Map<SittingId, Map<Text, Allowance>>

type Percent = Decimal(2)

pub fn sitting_id(row: csv.Reader) -> SittingId {
  SittingId { student: rows.required(row, "student"), exam: rows.required(row, "exam") }
}

// Reads "50%", "15m" or "0". Any other bare number is refused, since 1.5 could be a multiplier, a
// percentage or minutes. A percentage is rounded to the nearest second, and a half goes up.
fn parse_extra(text: Str, standard: Seconds) -> Seconds? {
  if text == "0" { return 0 }
  if text.strip_suffix("m") is some(minutes) { return rows.parse_minutes(minutes) }

  percent = try Percent.read(try text.strip_suffix("%"))
  if percent < 0 { return none }
  whole: Percent = 100
  Seconds.of(try standard.mul_div(percent.units, whole.units, :half_up))
}

fn read_allowance(row: csv.Reader) -> Allowance {
  standard = rows.minutes(row, "standard_minutes")
  if standard == 0 {
    fail rows.problem(row, "standard_minutes should be at least 1")
  }

  extra = parse_extra(rows.cell(row, "extra_time"), standard)
    else fail rows.problem(row, "extra_time should be like 50%, 33.33%, 15m or 0")

  Allowance { standard, extra, rest: rows.minutes(row, "rest_minutes") }
}

pub fn parse(text: Str) -> Allowances {
  columns = ["student", "exam", "section", "standard_minutes", "extra_time", "rest_minutes"]
  var row = rows.open(text, columns), allowances: Allowances = Map()
  while row.next() {
    edit sections = allowances.get_or_insert(sitting_id(row), Map())
    section = rows.required(row, "section")
    if sections.has(section) {
      fail rows.problem(row, "the student already has an allowance for this section")
    }

    sections[section] = read_allowance(row)
  }

  if allowances.is_empty() { fail rows.problem(row, "there are no allowances") }
  allowances
}
