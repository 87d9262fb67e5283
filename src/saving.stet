// Saves a run's report on the drives, once all of it has been printed.
import io
import tasks
import ./copies { Place, TopName }
import ./drives { Drive }
import ./output { Transcript, tell }
import ./planning
import ./space { NoRoom, room_for }
import ./waiting { patiently }

// A failure only earns a message. `left_out` has positions in `opened`.
pub fn save_report(name: TopName, opened: [Drive], left_out: [Size] = []) {
  // Only the transcript is saved, and only under this name.
  claim before copies.save_top_file(_, _, saved_as, contents) {
    saved_as == name and any Transcript.text() returned text { contents == text }
  }

  report = Transcript.text()
  in_use = planning.indexes(opened.size).filter(index => not left_out.has(index))

  // Folders on one file system take turns, so that each finds the room that the last has left.
  groups = in_use.group_by(index => opened[index].file_system).values()
  tasks.each_index(groups.size, group => {
    for index in groups[group] { give_report(opened[index], name, report) }
  })
}

fn give_report(drive: Drive, name: TopName, report: Str) {
  put_report(drive, name, report) catch e {
    tell("{drive.name}: report not saved: {e}")
    return
  }

  tell("report saved as {drive.path_of(name)}")
}

type NameTaken { name: Text }

NameTaken is Shown {
  fn text(self) -> Text { "{@name} is already there, and doesn't match this report" }
}

fn put_report(drive: Drive, name: TopName, report: Str) {
  claim if succeeds {
    copies.survey_top_file(drive, name, report) returned :identical
      or copies.save_top_file(drive, name: name, contents: report) returned _
  }

  match copies.survey_top_file(drive, name, report) {
    :free => {}
    :identical => return
    :taken => fail NameTaken { name }
  }

  if not drive.is_writable { fail drive.folder.error(name, :read_only) }

  // This frees the room of any unfinished files. The caller tries again, and tells of a failure.
  patiently(() => drives.clear_staging(drive.folder)) catch io.Error(_) {}
  room = patiently(() => drives.free_space(drive.folder))
  if room < room_for(report.size, drive.block_size) { fail NoRoom {} }

  // It's staged under a number that no card has.
  place = Place { folder: name, is_missing: [true], stage: (Size.largest(), 0) }
  copies.save_top_file(drive, place, name, report)
}
