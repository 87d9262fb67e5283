// Carries out one plan in a repair. There's no card to read, so a task for each drive copies each
// file from wherever the check found it intact.
import tasks
import ./copies
import ./drives { Drive }
import ./hangs { Hangs }
import ./jobs { BadSource, Job, News, Postponed, attempt, stage_from_drive }
import ./ledger { Record, Spot }
import ./output { warn }
import ./reading { Digest }

type Tally { records: List<Record>, hangs: Hangs }

shared port Progress = Tally { now, is_barred, source_of, note }

// A `drive` is the one that's given a copy, and a Spot is where a file is copied from.
type Event =
  | job(drive: Size, News)
  | hung(drive: Size, reason: Text)
  | source_read(Spot)
  | source_failed(file: Size, Spot, BadSource, reason: Text)

fn Tally.now(self) -> Tally { self }

fn Tally.is_barred(self, clip: Size, drive: Size) -> Bool { @records[clip].is_barred_from(drive) }

fn Tally.source_of(self, clip: Size, file: Size) -> Spot? { @records[clip].source_of(file) }

fn Tally.note(edit self, clip: Size, take event: Event) {
  claim before Record.add_copy(_, drive, verified) { event == :job(drive, :verified(verified)) }

  match take event {
    :job(drive, news) => news.enter_in(edit @records[clip], drive)
    :hung(drive, reason) => for edit record in @records { record.note_silence(drive, reason) }
    :source_read(spot) => @hangs.note_read(spot.drive)
    :source_failed(file, spot, fault, reason) => {
      // Two drives may have been waiting for the same file, which is only one hang.
      if fault is :hung and not @records[clip].is_source(file, spot) { return }
      @records[clip].note_spoiled(file, spot, reason)
      if fault is :hung { @hangs.note_hang(edit @records, clip, spot.drive, reason) }
    }
  }
}

// `jobs` has a list for each of `records`, which may be of many cards. Returns the records as they
// are afterward.
pub fn run(
  records: [Record],
  jobs: [List<Job>],
  drives: [Drive],
  edit hangs: Hangs,
) -> List<Record> {
  // Files only get their names once they've been read back with the digests in their clip's record.
  claim before copies.complete(_, _, clip, digests) {
    any record in records { record.clip == clip and record.digests == some(digests) }
  }

  with Progress = Tally { records, hangs } {
    tasks.each_index(drives.size, index => serve_drive(index, records, jobs, drives))
    tally = Progress.now()
    hangs = tally.hangs
    tally.records
  }
}

fn serve_drive(index: Size, records: [Record], jobs: [List<Job>], drives: [Drive]) {
  var promised = Set<Text>()
  for at, record in records {
    planned = jobs[at].first_where(job => job.drive == index) else continue

    // Cards that look alike share their folders, so the later one has to look for a place again.
    paths = Set.of(record.clip.files.map(file => "{planned.place.folder}/{file.path}"))
    if promised.has_any(paths) { continue }
    promised.add_all(paths)
    carry_out(Job { ..planned, clip: at }, record, drives)
  }
}

// Does a job unless its drive has been ruled out, and records how it went.
fn carry_out(job: Job, record: Record, drives: [Drive]) {
  if Progress.is_barred(job.clip, job.drive) { return }
  ending = attempt(
    job,
    drives[job.drive],
    record.clip,
    blames_drive_for_dd: true,
    () => stage_from_pieces(job, record, drives),
    news => Progress.note(job.clip, :job(job.drive, news)),
  )

  if ending is :hung(reason) { Progress.note(job.clip, :hung(job.drive, reason)) }
}

fn stage_from_pieces(job: Job, record: Record, drives: [Drive]) -> List<Digest> {
  digests = record.digests else panic("a checked clip has its list's digests")
  for index, file in record.clip.files {
    if not job.place.is_missing[index] { continue }
    spot = Progress.source_of(job.clip, index) else fail Postponed {}
    (drive, source, digest) = (drives[job.drive], drives[spot.drive], digests[index])
    stage_from_drive(job, drive, index, file, source, spot.folder, digest) catch BadSource(e) {
      Progress.note(job.clip, :source_failed(index, spot, e, warn("{source.name}: {e}")))
      fail Postponed {}
    }

    Progress.note(job.clip, :source_read(spot))
  }

  digests
}
