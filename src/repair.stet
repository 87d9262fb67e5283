// Makes up the copies and the lists that a check has found missing. The drives may hold hundreds of
// cards, so they're planned and copied together, with one clip at a time going to each drive.
import tasks
import ./check { Check }
import ./drives { Drive }
import ./hangs { Streak }
import ./inspection { Sights }
import ./lists
import ./naming { CardName }
import ./rebuild
import ./shelves { ListedCard, Shelf }
import ./space { Room, Space }
import ./top_files
import ./waiting { Hung }
import ./work { Work }

// Returns those of the check's readings that the repair has given no reason to doubt.
pub fn run(found: Check, drives: [Drive]) -> List<Sights> {
  // A damaged list passes once there's a usable one of its name, so no list is given such a name.
  claim before top_files.save(_, _, name, _) {
    every shelf in found.shelves {
      every damaged in shelf.damaged_lists {
        name != damaged or shelves.has_usable_list(found.shelves, damaged)
      }
    }
  }

  var works = List.filled_by(found.findings.size, number => work_for(number, found, drives))
  off_limits = unusable_names(found, drives)
  with Room = Space(drives) {
    make_copies(edit works, drives)
    tasks.each_index(drives.size, index => {
      for number, work in works {
        if work.folder_to_list(index) is none { continue }
        list = lists.encode(found.findings[number].card.entries)
        if not work.give_list(list, index, drives[index], off_limits) { break }
      }
    })
  }

  var sights = copy found.sights
  for number, work in works {
    for clip, checked in found.findings[number].records {
      if work.records[clip].setbacks.is_empty() { continue }
      for index, file in checked.clip.files {
        for spot in checked.pieces[index] {
          _ = sights[spot.drive].swap_remove("{spot.folder}/{file.path}")
        }
      }
    }
  }

  sights
}

// Returns the file names that only damaged lists have. Any name on a drive that was left out might
// be a damaged list's too.
fn unusable_names(found: Check, drives: [Drive]) -> List<Text> {
  claim every shelf in found.shelves {
    every damaged in shelf.damaged_lists {
      result.has(damaged) or shelves.has_usable_list(found.shelves, damaged)
    }
  }

  unread =
    found.left_out.flat_map(index => drives[index].names).filter(name => naming.is_list_name(name))
  suspects = found.shelves.flat_map(shelf => shelf.damaged_lists) + unread
  suspects.filter(name => not shelves.is_usable(found.shelves, name))
}

fn work_for(number: Size, found: Check, drives: [Drive]) -> Work {
  finding = found.findings[number]
  names = List.filled_by(drives.size, drive => name_on(finding.card, drive, found.shelves[drive]))
  is_card_kept = finding.records.any(record => record.is_lost())
  var work = Work(number, names, is_card_kept, finding.records, drives)
  for (drive, _) in finding.card.lists { work.note_listed(drive) }
  for drive in finding.hung_drives.keys() + found.left_out { work.bar(drive) }
  work
}

// Identical lists may have different names, so a drive keeps to the one that it has.
fn name_on(card: ListedCard, drive: Size, shelf: Shelf) -> CardName {
  card.lists.first_where(list => list.0 == drive).map(list => list.1)
    else shelf.folders.first_where(folder => card.covers(folder)).map(folder => folder.card)
    else card.lists[0].1
}

// Plans again after each round, as an offload does. That ends, because each round settles a job or
// rules out one of its sources.
fn make_copies(edit works: List<Work>, drives: [Drive]) {
  var streaks = List.filled(drives.size, Streak())
  loop {
    for index, drive in drives { confirm_copies(edit works, index, drive) }
    find_openings(edit works, drives)
    for edit work in works { work.release_list_room() }
    targets = Room.assign(works.map(work => work.needs()))
    jobs = List.filled_by(works.size, card => works[card].adopt(targets[card]))
    if jobs.all(for_card => for_card.all(for_clip => for_clip.is_empty())) { return }

    records = rebuild.run(works.map(work => work.records), jobs, drives, edit streaks)
    for card, edit work in works { work.end_round(records[card], jobs[card]) }
  }
}

// A drive may answer these looks from memory, so they have a streak of their own, and don't end a
// row of readings that hung.
fn confirm_copies(edit works: [Work], index: Size, drive: Drive) {
  var streak = Streak()
  for card in 0..works.size {
    for clip in 0..works[card].records.size {
      match works[card].confirm(clip, index, drive) {
        :no_copy | :dropped => {}
        :unchanged => streak.note_read()
        :hung(reason) => {
          loss = streak.note_hang(clip)
          for other, edit work in works {
            if other == card or loss.is_for_every_card() { work.lose(loss, index, reason) }
          }
        }
      }
    }
  }
}

// A drive that has hung isn't waited for again at each later card. The earlier cards keep the
// places that they've found on it.
fn find_openings(edit works: List<Work>, drives: [Drive]) {
  loss = hangs.as_target_of_repair
  var hung = Set<Size>()
  for edit work in works {
    for drive in hung { work.lose(loss, drive, "{drives[drive].name}: {Hung {}}") }
    hung.add_all(work.find_openings(drives, loss))
  }
}
