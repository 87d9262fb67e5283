// Saves a run's report on the drives, once all of it has been printed.
import io
import tasks
import ./copies { TopName }
import ./drives { Drive }
import ./naming
import ./output { Transcript, tell }
import ./positions { indexes }
import ./space { room_for }
import ./top_files
import ./waiting { unless_hung }

// A failure only earns a message. `left_out` has positions in `opened`.
pub fn save_report(name: TopName, opened: [Drive], left_out: [Size] = []) {
  // Only the transcript is saved, and only under this name or a numbered form of it.
  claim before top_files.save(_, _, saved_as, contents) {
    any Transcript.text() returned text { contents == text }
      and any naming.report_name(given, _) returned numbered {
        given == name and saved_as == numbered
      }
  }

  report = Transcript.text()
  in_use = indexes(opened.size).filter(index => not left_out.has(index))

  // Folders on one file system take turns, so that each finds the room that the last has left.
  groups = in_use.group_by(index => opened[index].file_system).values()
  tasks.each_index(groups.size, group => {
    for index in groups[group] { give_report(opened[index], name, report) }
  })
}

fn give_report(drive: Drive, name: TopName, report: Str) {
  saved = top_files.put(
    drive,
    :report,
    report,
    [],
    attempt => naming.report_name(name, attempt),
    () => find_room(drive, report.size),
  ) catch e {
    tell("{drive.name}: report not saved: {e}")
    return
  }

  tell("report saved as {drive.path_of(saved.name)}")
}

fn find_room(drive: Drive, size: Size) -> Bool {
  // This frees the room of any unfinished files. The caller tries again, and tells of a failure.
  unless_hung(() => drives.clear_staging(drive.folder)) catch io.Error(_) {}
  unless_hung(() => drives.free_space(drive.folder)) >= room_for(size, drive.block_size)
}
