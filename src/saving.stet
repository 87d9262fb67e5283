// Saves a run's report on the drives, once all of it has been printed.
import io
import tasks
import ./copies { TopName }
import ./drives { Drive }
import ./naming
import ./output { Transcript, tell }
import ./planning
import ./space { NoRoom, room_for }
import ./waiting { patiently }

// A failure only earns a message. `left_out` has positions in `opened`.
pub fn save_report(name: TopName, opened: [Drive], left_out: [Size] = []) {
  // Only the transcript is saved, and only under this name or a numbered form of it.
  claim before copies.save_top_file(_, _, saved_as, contents) {
    any Transcript.text() returned text { contents == text }
      and any naming.report_name(given, _) returned numbered {
        given == name and saved_as == numbered
      }
  }

  report = Transcript.text()
  in_use = planning.indexes(opened.size).filter(index => not left_out.has(index))

  // Folders on one file system take turns, so that each finds the room that the last has left.
  groups = in_use.group_by(index => opened[index].file_system).values()
  tasks.each_index(groups.size, group => {
    for index in groups[group] { give_report(opened[index], name, report) }
  })
}

fn give_report(drive: Drive, name: TopName, report: Str) {
  saved_as = put_report(drive, name, report) catch e {
    tell("{drive.name}: report not saved: {e}")
    return
  }

  tell("report saved as {drive.path_of(saved_as)}")
}

// Returns the first of the report's names that was free, or held this very report.
fn put_report(drive: Drive, name: TopName, report: Str) -> TopName {
  claim if succeeds {
    copies.survey_top_file(drive, result, report) returned :identical
      or copies.save_top_file(drive, name: result, contents: report) returned _
  }

  var attempt = 0
  loop {
    attempt += 1
    numbered: TopName = naming.report_name(name, attempt)
    match copies.survey_top_file(drive, numbered, report) {
      :free => write_report(drive, numbered, report)
      :identical => {}
      :taken => continue
    }

    return numbered
  }
}

fn write_report(drive: Drive, name: TopName, report: Str) {
  if not drive.is_writable { fail drive.folder.error(name, :read_only) }

  // This frees the room of any unfinished files. The caller tries again, and tells of a failure.
  patiently(() => drives.clear_staging(drive.folder)) catch io.Error(_) {}
  room = patiently(() => drives.free_space(drive.folder))
  if room < room_for(report.size, drive.block_size) { fail NoRoom {} }
  copies.save_top_file(drive, :report, name, report)
}
