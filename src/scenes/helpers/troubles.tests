// Ways to get in the way of a run.
import sim
import server/scenarios { HostProcess, main_host, read_file, set_disk_fault, start_command, wait }
import /src/feed { lane_length }
import ./studio { Shot, files_in, folders_holding }

// Has the test run once for each of the file operations in `run`, with a call of `meddle` just
// before it. The program is paused meanwhile, for up to `pause_limit`. It fails if
// `most_operations` is too few to reach the end.
pub fn before_each_file_operation<R: Owned>(
  most_operations: Int,
  pause_limit: Duration = 1m,
  run: concurrent fn() -> R,
  meddle: concurrent fn(),
) -> R {
  operation = each(1..=most_operations)
  (outcome, meddled) = sim.pause_at_file_operation(operation, pause_limit, run, _ => meddle())
  if operation == most_operations { expect meddled is none }
  outcome
}

// A clip with more frames than fit in a drive's lane.
pub const frames = Shot {
  card: "B001",
  files: List.filled_by(lane_length + 8, at => ("B1/B1_{at.zero_pad(6)}.dng", "frame {at}")),
}

pub fn frame_count(drive: Str) -> Int {
  frames.files.count(((path, contents)) => folders_holding(drive, path, contents).size == 1)
}

// Starts to offload `frames`, has blue hang once it has begun to write, and lets `time` go by.
pub fn start_with_blue_stalled(options: Str, time: Duration = 1m) -> HostProcess {
  frames.load()
  offload = start_command("{frames.card} {options}")
  while files_in("blue").is_empty() { wait(1ms) }
  set_disk_fault(:stalled("blue"))
  wait(time)
  offload
}

// Returns the path and the text of each report that's in the drive's staging folder.
pub fn staged_reports(drive: Str) -> List<(Text, Text)> {
  files_in("{drive}/.offload-unfinished")
    .filter_map(path => read_file(path).map(text => (copy path, copy text)))
    .filter(file => file.1.starts_with("Card"))
}

pub fn suspend(time: Duration) {
  main_host().pause(time)
  wait(time)
}
