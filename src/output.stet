// Reports go to standard output, and news of the work to standard error.
import io
import system

// Returns false if the text was lost, which is no reason to stop copying.
pub fn print(text: Str) -> Bool {
  claim never uses Stdout except [io.write_stdout]
  claim before io.write_stdout(data) { data == text }
  claim result == (io.write_stdout returned _)

  io.write_stdout(text) catch e {
    tell("the report is incomplete: {e}")
    return false
  }

  true
}

// Says on standard error what's happening, since a card's report may be an hour away.
pub fn tell(news: Str) { Log.line("offload: {system.unquoted_line(news)}") }

// Tells of a setback, and returns it for the report.
pub fn warn(setback: Str) -> Text {
  tell(setback)
  setback
}
