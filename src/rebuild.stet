// Carries out one plan in a repair. There's no card to read, so a task for each drive copies each
// file from wherever the check found it intact.
import tasks
import ./copies
import ./drives { Drive }
import ./hangs { Loss, Streak }
import ./jobs { BadSource, Job, News, Postponed, attempt, stage_from_drive }
import ./ledger { Record, Spot }
import ./output { warn }
import ./reading { Digest }

// `cards` has the records of each card's clips, and `streaks` has an item for each drive.
type Tally { cards: List<List<Record>>, streaks: List<Streak> }

shared port Progress = Tally { now, is_barred, source_of, note }

// A Spot is where one of a job's files is copied from.
type Event =
  | job(News)
  | hung(reason: Text)
  | source_read(Spot)
  | source_failed(file: Size, Spot, BadSource, reason: Text)

fn Tally.now(self) -> Tally { self }

fn Tally.is_barred(self, card: Size, job: Job) -> Bool {
  @cards[card][job.clip].is_barred_from(job.drive)
}

fn Tally.source_of(self, card: Size, clip: Size, file: Size) -> Spot? {
  @cards[card][clip].source_of(file)
}

fn Tally.note(edit self, card: Size, job: Job, take event: Event) {
  claim before Record.add_copy(_, drive, verified) {
    drive == job.drive and event == :job(:verified(verified))
  }

  match take event {
    :job(news) => news.enter_in(edit @cards[card][job.clip], job.drive)
    :hung(reason) => @lose(hangs.as_target_of_repair, card, job.drive, reason)
    :source_read(spot) => @streaks[spot.drive].note_read()
    :source_failed(file, spot, fault, reason) => {
      // Two drives may have been waiting for the same file, which is only one hang.
      if fault is :hung and not @cards[card][job.clip].is_source(file, spot) { return }
      @cards[card][job.clip].note_spoiled(file, spot, reason)
      if fault is :hung {
        @lose(@streaks[spot.drive].note_hang(job.clip), card, spot.drive, reason)
      }
    }
  }
}

fn Tally.lose(edit self, loss: Loss, card: Size, drive: Size, reason: Str) {
  for other, edit records in @cards {
    if other == card or loss.is_for_every_card() { loss.apply(edit records, drive, reason) }
  }
}

// `jobs[card][clip]` has the jobs for `cards[card][clip]`. Returns the records as they are
// afterward.
pub fn run(
  cards: [List<Record>],
  jobs: [List<List<Job>>],
  drives: [Drive],
  edit streaks: List<Streak>,
) -> List<List<Record>> {
  // Files only get their names once they've been read back with the digests in their clip's record.
  claim before copies.complete(_, _, clip, digests) {
    any records in cards {
      any record in records { record.clip == clip and record.digests == some(digests) }
    }
  }

  with Progress = Tally { cards, streaks } {
    tasks.each_index(drives.size, index => serve_drive(index, cards, jobs, drives))
    tally = Progress.now()
    streaks = tally.streaks
    tally.cards
  }
}

fn serve_drive(index: Size, cards: [List<Record>], jobs: [List<List<Job>>], drives: [Drive]) {
  var promised = Set<Text>()
  for card, records in cards {
    for clip, record in records {
      job = jobs[card][clip].first_where(planned => planned.drive == index) else continue

      // Cards that look alike share their folders, so the later one has to look for a place again.
      paths = Set.of(record.clip.files.map(file => "{job.place.folder}/{file.path}"))
      if promised.has_any(paths) { continue }
      promised.add_all(paths)
      carry_out(card, job, record, drives)
    }
  }
}

// Does a job unless its drive has been ruled out, and records how it went.
fn carry_out(card: Size, job: Job, record: Record, drives: [Drive]) {
  if Progress.is_barred(card, job) { return }
  ending = attempt(
    job,
    drives[job.drive],
    record.clip,
    blames_drive_for_dd: true,
    () => stage_from_pieces(card, job, record, drives),
    news => Progress.note(card, job, :job(news)),
  )

  if ending is :hung(reason) { Progress.note(card, job, :hung(reason)) }
}

fn stage_from_pieces(card: Size, job: Job, record: Record, drives: [Drive]) -> List<Digest> {
  digests = record.digests else panic("a checked clip has its list's digests")
  for index, file in record.clip.files {
    if not job.place.is_missing[index] { continue }
    spot = Progress.source_of(card, job.clip, index) else fail Postponed {}
    (drive, source, digest) = (drives[job.drive], drives[spot.drive], digests[index])
    stage_from_drive(job, drive, index, file, source, spot.folder, digest) catch BadSource(e) {
      Progress.note(card, job, :source_failed(index, spot, e, warn("{source.name}: {e}")))
      fail Postponed {}
    }

    Progress.note(card, job, :source_read(spot))
  }

  digests
}
