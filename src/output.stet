// Reports go to standard output, and news of the work to standard error.
import io
import system
import tasks

// The texts that `print` has been given, in order. The first `done` are printed or lost.
pub type Printout { texts: List<Text> = [], done: Size = 0 }

pub shared port Transcript = Printout { add, is_due, end_turn, text }

default Transcript = Printout {}

const turn_ended = tasks.Notify.new()

// Returns the text's turn to be printed.
fn Printout.add(edit self, text: Str) -> Size {
  claim @texts == old @texts + [text]

  @texts.push(text)
  @texts.size - 1
}

fn Printout.is_due(self, turn: Size) -> Bool { @done == turn }

fn Printout.end_turn(edit self) {
  @done += 1
  turn_ended.wake_all()
}

pub fn Printout.text(self) -> Text { @texts.join("") }

// Returns false if the text was lost, which is no reason to stop copying.
pub fn print(text: Str) -> Bool {
  claim never uses Stdout except [io.write_stdout]
  claim before io.write_stdout(data) { data == text }
  claim result == (io.write_stdout returned _)

  // The transcript gets the text once, even if it's lost.
  claim Transcript.add.calls.size == 1
  claim before Transcript.add(kept) { kept == text }

  // Cards that finish together have to be printed in the transcript's order.
  turn = Transcript.add(text)
  _ = turn_ended.wait_until(() => Transcript.is_due(turn))
  var is_printed = true
  io.write_stdout(text) catch e {
    tell("the report is incomplete: {e}")
    is_printed = false
  }

  Transcript.end_turn()
  is_printed
}

// Says on standard error what's happening, since a card's report may be an hour away.
pub fn tell(news: Str) { Log.line("offload: {system.unquoted_line(news)}") }

// Tells of a setback, and returns it for the report.
pub fn warn(setback: Str) -> Text {
  tell(setback)
  setback
}
