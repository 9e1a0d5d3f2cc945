// The two input files and the options, for tests of what a report says.
import server/scenarios { CommandResult, run_command }
import ./allowances
import ./audits { Policy }
import ./events { Seconds }
import ./grace { Grace }
import ./log
import ./main
import ./report
import ./roster { Roster }

const allowances_header = "student,exam,section,standard_minutes,extra_time,rest_minutes"
const log_header = "time,student,exam,section,device,event,detail"

// The rows are written as in the files, except that a log's row can begin with a bare time of day,
// which is on 2026-05-04. The first is on line 2. Unless a case says otherwise, ann is allowed 90
// minutes and 10 of rest, and a signal is trusted for so long that she needs no heartbeats.
pub data Case {
  allowances: List<Text> = ["ann,bio,essay,60,50%,10"],
  header: Text = log_header,
  log: List<Text>,
  timeout: Seconds = 7200,
  late_window: Seconds? = none,
  grace: Seconds? = none,
  student: Text? = none,
  shows_timeline: Bool = false,
}

// For a case that takes only a few minutes: ann is allowed 6, and 1 of rest.
pub const six_minutes: List<Text> = ["ann,bio,essay,4,50%,1"]

fn csv_of(header: Str, rows: [Text]) -> Text { "{header}\n" + rows.map(row => "{row}\n").join("") }

fn with_date(row: Str) -> Text {
  (first, some(rest)) = row.cut(',') else panic("a row has several cells")
  if first.get(2) == ':' { "2026-05-04T{first}Z,{rest}" } else { row }
}

fn Case.allowances_csv(self) -> Text { csv_of(allowances_header, @allowances) }
fn Case.log_csv(self) -> Text { csv_of(@header, @log.map(row => with_date(row))) }

// Writes the report without starting the command, which is quick enough for generated cases.
pub fn Case.report(self) -> Text {
  policy = Policy { heartbeat_timeout: @timeout, late_window: @late_window else 300 }
  roster = Roster(allowances.parse(@allowances_csv()), log.parse(@log_csv()), policy, @student)
  report.write(roster, Grace(@grace else 0), @shows_timeline)
}

// Returns the report's first verdict, if no caution comes before it, and its summary.
pub fn Case.verdict_and_summary(self) -> (Text, Text) {
  lines = @report().lines().map(line => copy line)
  (lines[2], lines[lines.size - 2])
}

fn Case.command_line(self) -> Text {
  var line = "allowances log --heartbeat-timeout {@timeout}"
  if @late_window is some(seconds) { line.add(" --late-window {seconds}") }
  if @grace is some(seconds) { line.add(" --grace {seconds}") }
  if @student is some(name) { line.add(" --student {name}") }
  if @shows_timeline { line.add(" --timeline") }
  line
}

const saved_reports = embed "reports/"

// Expects the real command to print exactly src/reports/NAME.txt, and returns that report, so that
// the test can point out the lines that it's about.
pub fn Case.expect_report(self, name: Str) -> Text {
  saved = saved_reports.first_where(file => file.0 == "{name}.txt") else panic("no such report")
  stdout = saved.1.utf8_lossy()
  main.with_files(@allowances_csv(), @log_csv(), () => {
    expect run_command(@command_line()) == CommandResult { stdout }
  })

  stdout
}

// Returns the report's lines that have any of the markers, without their indentation.
pub fn lines_with(text: Str, markers: [Str]) -> List<Text> {
  text.lines()
    .filter(line => markers.any(marker => line.contains(marker)))
    .map(line => copy line.trim())
}
