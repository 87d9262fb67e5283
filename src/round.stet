// Carries out one plan for one card in an offload. A task reads the card, and a task for each drive
// writes and verifies that drive's copies.
import io
import tasks
import ./cards { Card, CardFile }
import ./clips { Clip }
import ./copies { VerifiedCopy }
import ./drives { Drive }
import ./feed { Feed, Lanes }
import ./hangs
import ./jobs { BadSource, Ending, Job, News, Postponed, attempt, stage_from_drive }
import ./ledger { Record }
import ./output { tell, warn }
import ./reading { Digest, Reader }
import ./waiting { Hung, unless_hung }

// `fed_jobs` counts, for each clip, the drives that may yet verify a copy from the card's reading.
type Tally { records: List<Record>, fed_jobs: List<Size> }

shared port Progress = Tally {
  records_now,
  digests,
  is_barred,
  first_copy,
  awaits_first_copy,
  end_fed_job,
  note,
}

const fed_job_ended = tasks.Notify.new()

type Event =
  | read(List<Digest>)
  | unreadable(reason: Text)
  | job(drive: Size, News)
  | hung(drive: Size, reason: Text)

fn Tally.records_now(self) -> List<Record> { @records }

fn Tally.digests(self, clip: Size) -> List<Digest>? {
  if @records[clip].is_unreadable { none } else { @records[clip].digests }
}

fn Tally.is_barred(self, clip: Size, drive: Size) -> Bool { @records[clip].is_barred_from(drive) }

fn Tally.first_copy(self, clip: Size) -> (Size, VerifiedCopy)? { @records[clip].copies.first() }

fn Tally.awaits_first_copy(self, clip: Size) -> Bool {
  @records[clip].copies.is_empty() and @fed_jobs[clip] > 0
}

fn Tally.end_fed_job(edit self, clip: Size) {
  @fed_jobs[clip] -= 1
  fed_job_ended.wake_all()
}

fn Tally.note(edit self, clip: Size, take event: Event) {
  claim before Record.add_copy(_, drive, verified) { event == :job(drive, :verified(verified)) }
  claim before Record.note_reading(record, digests) {
    event == :read(digests) and is_clip_at(old @records, clip, record.clip)
  }

  match take event {
    :read(digests) => @records[clip].note_reading(digests)
    :unreadable(reason) => @records[clip].note_unreadable(reason)
    :job(drive, news) => news.enter_in(edit @records[clip], drive)
    :hung(drive, reason) => hangs.in_offload.apply(edit @records, drive, reason)
  }
}

// `jobs` has a list for each of `records`. Returns the records as they are afterward.
pub fn run(card: Card, records: [Record], jobs: [List<Job>], drives: [Drive]) -> List<Record> {
  // A copy is recorded for the drive that it was read back from.
  claim before Progress.note(_, event) {
    if event is :job(index, :verified(verified)) {
      any copies.complete(drive, _, _, _) returned completed {
        completed == verified and is_drive_at(drives, index, drive)
      }
    }
  }

  // The digests that a clip's copies have to match come from reading that clip on the card.
  claim before Progress.note(index, event) {
    if event is :read(digests) {
      any read_clip(from, clip, _, _, _) returned found {
        found == digests and from == card and is_clip_at(records, index, clip)
      }
    }
  }

  // The card isn't read for a clip that has a verified copy.
  claim before read_clip(_, _, index, _, _) {
    index < records.size and records[index].copies.is_empty()
  }

  fed_jobs = List<Size>.filled_by(records.size, clip => if needs_card(records[clip]) {
    jobs[clip].size
  } else {
    0
  })

  with Feed = Lanes(drives.size), Progress = Tally { records, fed_jobs } {
    _ = tasks.all(
      () => read_card(card, records, jobs, drives),
      () => tasks.each_index(drives.size, index => {
        own_jobs = jobs.flat_map(for_clip => for_clip.filter(job => job.drive == index))
        serve_drive(index, records, own_jobs, drives)
      }),
    )

    Progress.records_now()
  }
}

spec fn is_drive_at(drives: [Drive], index: Size, drive: Drive) -> Bool {
  index < drives.size and drives[index] == drive
}

spec fn is_clip_at(records: [Record], index: Size, clip: Clip) -> Bool {
  index < records.size and records[index].clip == clip
}

// The card is left alone once a clip has a verified copy.
fn needs_card(record: Record) -> Bool { record.copies.is_empty() }

fn read_card(card: Card, records: [Record], jobs: [List<Job>], drives: [Drive]) {
  var has_card_hung = false
  for index, record in records {
    if needs_card(record) and jobs[index].any(job => Feed.is_open(job.drive)) {
      event = {
        if has_card_hung { fail Hung {} }
        Event.read(read_clip(card, record.clip, index, jobs[index], drives))
      } catch e {
        has_card_hung = e is Hung(_)
        Event.unreadable(warn("{card.path.display()}: {e}"))
      }

      Progress.note(index, event)
    }

    Feed.end_clip(index)
  }
}

// Reads every file of the clip, even one that the drives have, since theirs have to match it.
fn read_clip(
  card: Card,
  clip: Clip,
  clip_index: Size,
  jobs: [Job],
  drives: [Drive],
) -> List<Digest> {
  claim before read_file(top, _, _, _, _, _, _) { io.Folder.open_to_read(card.path) returned top }
  claim if succeeds {
    result.size == clip.files.size and every index, file in clip.files {
      any read_file(file: done) returned digest { done == file and digest == result[index] }
    }
  }

  top = unless_hung(() => io.Folder.open_to_read(card.path))
  targets = jobs.map(job => job.drive)
  var digests = List<Digest>()
  for index, file in clip.files {
    lacking = jobs.filter(job => job.place.is_missing[index]).map(job => job.drive)
    digests.push(read_file(top, file, clip_index, targets, lacking, card, drives))
  }

  digests
}

// Feeds the file to those of the clip's `targets` that are `lacking` it, and returns its digest.
fn read_file(
  top: io.Folder,
  file: CardFile,
  clip: Size,
  targets: [Size],
  lacking: [Size],
  card: Card,
  drives: [Drive],
) -> Digest {
  claim before Reader.open(folder, path, size) {
    folder == top and path == file.path and size == file.size
  }

  // After the last of the reading, the file was still as it was listed.
  claim if succeeds {
    after Reader.next(_) returned _ { Reader.stat returned _ }
  }

  claim if succeeds {
    Reader.digest returned result
      and last Reader.stat returned stat
      and stat.size == file.size
      and stat.modified == file.modified
  }

  var reader = Reader.open(top, file.path, file.size)
  while reader.next() is some(chunk) {
    for slow in feed.send(targets, lacking, clip, chunk) {
      tell("{drives[slow].name} is slow, so it will catch up on {card.path.display()} later")
    }
  }

  if not file.matches(reader.stat()) { fail top.error(file.path, :changed) }
  reader.digest()
}

// Takes what the card's reading brings, and then catches up on the rest from verified copies.
fn serve_drive(index: Size, records: [Record], jobs: [Job], drives: [Drive]) {
  proved require every job in jobs { job.drive == index }

  drive = drives[index]
  var behind = List<Job>()
  for job in jobs {
    invariant every left in behind { left.drive == index }

    if not needs_card(records[job.clip]) {
      behind.push(job)
      continue
    }

    clip = records[job.clip].clip
    if carry_out(job, drive, clip, () => stage_from_feed(job, drive, clip)) is :postponed {
      behind.push(job)
    }

    Progress.end_fed_job(job.clip)
  }

  Feed.close(index)
  for job in behind {
    _ = fed_job_ended.wait_until(() => not Progress.awaits_first_copy(job.clip))
    (holder, verified) = Progress.first_copy(job.clip) else continue
    source = Source { index: holder, drive: drives[holder], verified }
    clip = records[job.clip].clip
    _ = carry_out(job, drive, clip, () => stage_from_copy(job, drive, clip, source))
  }
}

fn stage_from_feed(job: Job, drive: Drive, clip: Clip) -> List<Digest> {
  for index, file in clip.files {
    if not job.place.is_missing[index] { continue }
    job.place.staging.write(drive, index, file.size, file.modified, () => {
      feed.receive(job.drive, job.clip) else fail Postponed {}
    })
  }

  feed.wait_for_end(job.drive, job.clip)
  card_digests(job)
}

fn card_digests(job: Job) -> List<Digest> { Progress.digests(job.clip) else fail Postponed {} }

// A verified copy that another drive catches up from.
type Source { index: Size, drive: read Drive, verified: VerifiedCopy }

fn stage_from_copy(job: Job, drive: Drive, clip: Clip, source: Source) -> List<Digest> {
  for index, file in clip.files {
    if not job.place.is_missing[index] { continue }
    (folder, digest) = (source.verified.folder, source.verified.digests[index])
    stage_from_drive(job, drive, index, file, source.drive, folder, digest) catch BadSource(e) {
      // A source that can't be read, or reads wrongly, no longer counts as a copy.
      reason = warn("{source.drive.name}: {e}")
      Progress.note(job.clip, match e {
        :hung => :hung(source.index, reason)
        :spoiled(_) => :job(source.index, :failed(reason))
      })

      fail Postponed {}
    }
  }

  card_digests(job)
}

// Does a job unless its drive has been ruled out, and records how it went.
fn carry_out(
  job: Job,
  drive: Drive,
  clip: Clip,
  stage_files: fn() -> List<Digest> fails Postponed | Hung | io.Error,
) -> Ending {
  if Progress.is_barred(job.clip, job.drive) { return :settled }
  ending = attempt(job, drive, clip, blames_drive_for_dd: false, stage_files, news => {
    Progress.note(job.clip, :job(job.drive, news))
  })

  if ending is :hung(reason) { Progress.note(job.clip, :hung(job.drive, reason)) }
  ending
}
