// Reports go to standard output, and news of the work to standard error.
import io
import system

// Returns false if the text was lost, which is no reason to stop copying.
pub fn print(text: Str) -> Bool {
  io.write_stdout(text) catch e {
    tell("the report is incomplete: {e}")
    return false
  }

  true
}

// Says on standard error what's happening, since a card's report may be an hour away.
pub fn tell(news: Str) { Log.line("offload: {system.unquoted_line(news)}") }

// Tells of a setback, and returns it for the report.
pub fn warn(setback: Str) -> Text {
  tell(setback)
  setback
}
