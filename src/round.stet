// Carries out one plan for one card. A task reads the card, and a task for each drive writes and
// verifies that drive's copies. A repair's round has no card to read.
import io
import tasks
import ./cards { Card, CardFile }
import ./clips { Clip }
import ./copies { LeftInPart, Mismatch, Place, VerifiedCopy }
import ./drives { Drive }
import ./feed { Feed, Lanes }
import ./hangs { Hangs }
import ./ledger { Record, Spot }
import ./output { tell, warn }
import ./reading { DdHung, Digest, Reader }
import ./waiting { Hung, patiently }

// One clip for one drive. `bytes` is the room that was set aside for it.
pub data Job { clip: Size, drive: Size, place: Place, bytes: Size }

// The job's source ran dry, through no fault of the job's drive.
type Postponed {}

Postponed is Shown {
  fn text(self) -> LogLine { "it's left for later" }
}

// `fed_jobs` counts, for each clip, the drives that may yet verify a copy from the card's reading.
// Only a repair has any use for `hangs`.
type Tally { records: List<Record>, fed_jobs: List<Size>, hangs: Hangs = Hangs([], 0) }

shared port Progress = Tally {
  records_now,
  hangs_now,
  digests,
  is_checked,
  is_barred,
  first_copy,
  source_of,
  awaits_first_copy,
  end_fed_job,
  note,
}

const fed_job_ended = tasks.Notify.new()

type Event =
  | read(List<Digest>)
  | unreadable(reason: Text)
  | verified(drive: Size, VerifiedCopy)
  | taken(drive: Size, folder: Text, reason: Text)
  | source_read(drive: Size)
  | spoiled(file: Size, Spot, reason: Text)
  | hung(file: Size, Spot, reason: Text)
  | left_in_part(drive: Size, folder: Text)
  | left_unfinished(drive: Size)
  | failed(drive: Size, reason: Text)
  | silent(drive: Size, reason: Text)

fn Tally.records_now(self) -> List<Record> { @records }

fn Tally.hangs_now(self) -> Hangs { @hangs }

fn Tally.digests(self, clip: Size) -> List<Digest>? {
  if @records[clip].is_unreadable { none } else { @records[clip].digests }
}

fn Tally.is_checked(self, clip: Size) -> Bool { @records[clip].is_checked() }

fn Tally.is_barred(self, clip: Size, drive: Size) -> Bool { @records[clip].is_barred_from(drive) }

fn Tally.first_copy(self, clip: Size) -> (Size, VerifiedCopy)? { @records[clip].copies.first() }

fn Tally.source_of(self, clip: Size, file: Size) -> Spot? { @records[clip].source_of(file) }

fn Tally.awaits_first_copy(self, clip: Size) -> Bool {
  @records[clip].copies.is_empty() and @fed_jobs[clip] > 0
}

fn Tally.end_fed_job(edit self, clip: Size) {
  @fed_jobs[clip] -= 1
  fed_job_ended.wake_all()
}

fn Tally.note(edit self, clip: Size, take event: Event) {
  claim before Record.add_copy(_, drive, verified) { event == :verified(drive, verified) }
  claim before Record.note_reading(record, digests) {
    event == :read(digests) and is_clip_at(old @records, clip, record.clip)
  }

  match take event {
    :read(digests) => @records[clip].note_reading(digests)
    :unreadable(reason) => @records[clip].note_unreadable(reason)
    :verified(drive, verified) => @records[clip].add_copy(drive, verified)
    :taken(drive, folder, reason) => @records[clip].note_taken(drive, folder, reason)
    :source_read(drive) => @hangs.note_read(drive)
    :spoiled(file, spot, reason) => @records[clip].note_spoiled(file, spot, reason)
    // Two drives may have been waiting for the same file, which is only one hang.
    :hung(file, spot, reason) => if @records[clip].is_source(file, spot) {
      @records[clip].note_spoiled(file, spot, reason)
      @hangs.note_hang(edit @records, clip, spot.drive, reason)
    }
    :left_in_part(drive, folder) => @records[clip].note_left_in_part(drive, folder)
    :left_unfinished(drive) => @records[clip].note_left_unfinished(drive)
    :failed(drive, reason) => @records[clip].note_failure(drive, reason)
    :silent(drive, reason) => for edit record in @records { record.note_silence(drive, reason) }
  }
}

// `jobs` has a list for each of `records`. Returns the records as they are afterward.
pub fn run(card: Card, records: [Record], jobs: [List<Job>], drives: [Drive]) -> List<Record> {
  // A copy is recorded for the drive that it was read back from.
  claim before Progress.note(_, event) {
    if event is :verified(index, verified) {
      any copies.complete(drive, _, _, _) returned completed {
        completed == verified and is_drive_at(drives, index, drive)
      }
    }
  }

  // The digests that a clip's copies have to match come from reading that clip on the card.
  claim before Progress.note(index, event) {
    if event is :read(digests) {
      any read_clip(from, clip, _, _, _) returned found {
        found == digests and from == card and is_clip_at(records, index, clip)
      }
    }
  }

  // The card isn't read for a clip that has a verified copy.
  claim before read_clip(_, _, index, _, _) {
    index < records.size and records[index].copies.is_empty()
  }

  fed_jobs = List<Size>.filled_by(records.size, clip => if needs_card(records[clip]) {
    jobs[clip].size
  } else {
    0
  })

  with Feed = Lanes(drives.size), Progress = Tally { records, fed_jobs } {
    _ = tasks.all(
      () => read_card(card, records, jobs, drives),
      () => tasks.each_index(drives.size, index => {
        own_jobs = jobs.flat_map(for_clip => for_clip.filter(job => job.drive == index))
        serve_drive(index, records, own_jobs, drives)
      }),
    )

    Progress.records_now()
  }
}

spec fn is_drive_at(drives: [Drive], index: Size, drive: Drive) -> Bool {
  index < drives.size and drives[index] == drive
}

spec fn is_clip_at(records: [Record], index: Size, clip: Clip) -> Bool {
  index < records.size and records[index].clip == clip
}

// The card is left alone once a clip has a verified copy.
fn needs_card(record: Record) -> Bool { record.copies.is_empty() }

fn read_card(card: Card, records: [Record], jobs: [List<Job>], drives: [Drive]) {
  var has_card_hung = false
  for index, record in records {
    if needs_card(record) and jobs[index].any(job => Feed.is_open(job.drive)) {
      event = {
        if has_card_hung { fail Hung {} }
        Event.read(read_clip(card, record.clip, index, jobs[index], drives))
      } catch e {
        has_card_hung = e is Hung(_)
        Event.unreadable(warn("{card.path.display()}: {e}"))
      }

      Progress.note(index, event)
    }

    Feed.end_clip(index)
  }
}

// Reads every file of the clip, even one that the drives have, since theirs have to match it.
fn read_clip(
  card: Card,
  clip: Clip,
  clip_index: Size,
  jobs: [Job],
  drives: [Drive],
) -> List<Digest> {
  claim before read_file(top, _, _, _, _, _, _) { io.Folder.open_to_read(card.path) returned top }
  claim if succeeds {
    result.size == clip.files.size and every index, file in clip.files {
      any read_file(file: done) returned digest { done == file and digest == result[index] }
    }
  }

  top = patiently(() => io.Folder.open_to_read(card.path))
  targets = jobs.map(job => job.drive)
  var digests = List<Digest>()
  for index, file in clip.files {
    lacking = jobs.filter(job => job.place.is_missing[index]).map(job => job.drive)
    digests.push(read_file(top, file, clip_index, targets, lacking, card, drives))
  }

  digests
}

// Feeds the file to those of the clip's `targets` that are `lacking` it, and returns its digest.
fn read_file(
  top: io.Folder,
  file: CardFile,
  clip: Size,
  targets: [Size],
  lacking: [Size],
  card: Card,
  drives: [Drive],
) -> Digest {
  claim before Reader.open(folder, path, size) {
    folder == top and path == file.path and size == file.size
  }

  // After the last of the reading, the file was still as it was listed.
  claim if succeeds {
    after Reader.next(_) returned _ { Reader.stat returned _ }
  }

  claim if succeeds {
    Reader.digest returned result
      and last Reader.stat returned stat
      and stat.size == file.size
      and stat.modified == file.modified
  }

  var reader = Reader.open(top, file.path, file.size)
  while reader.next() is some(chunk) {
    for slow in feed.send(targets, lacking, clip, chunk) {
      tell("{drives[slow].name} is slow, so it will catch up on {card.path.display()} later")
    }
  }

  if not file.matches(reader.stat()) { fail top.error(file.path, :changed) }
  reader.digest()
}

// Takes what the card's reading brings, and then catches up on the rest from verified copies.
fn serve_drive(index: Size, records: [Record], jobs: [Job], drives: [Drive]) {
  proved require every job in jobs { job.drive == index }

  drive = drives[index]
  var behind = List<Job>()
  for job in jobs {
    invariant every left in behind { left.drive == index }

    if not needs_card(records[job.clip]) {
      behind.push(job)
      continue
    }

    clip = records[job.clip].clip
    if attempt(job, drive, clip, () => stage_from_feed(job, drive, clip)) is :postponed {
      behind.push(job)
    }

    Progress.end_fed_job(job.clip)
  }

  Feed.close(index)
  for job in behind {
    _ = fed_job_ended.wait_until(() => not Progress.awaits_first_copy(job.clip))
    (holder, verified) = Progress.first_copy(job.clip) else continue
    source = Source { index: holder, drive: drives[holder], verified }
    clip = records[job.clip].clip
    _ = attempt(job, drive, clip, () => stage_from_copy(job, drive, clip, source))
  }
}

fn stage_from_feed(job: Job, drive: Drive, clip: Clip) -> List<Digest> {
  for index, file in clip.files {
    if not job.place.is_missing[index] { continue }
    copies.stage(drive, job.place, index, file, () => {
      feed.receive(job.drive, job.clip) else fail Postponed {}
    })
  }

  feed.wait_for_end(job.drive, job.clip)
  card_digests(job)
}

fn card_digests(job: Job) -> List<Digest> { Progress.digests(job.clip) else fail Postponed {} }

// A verified copy that another drive catches up from.
type Source { index: Size, drive: read Drive, verified: VerifiedCopy }

fn stage_from_copy(job: Job, drive: Drive, clip: Clip, source: Source) -> List<Digest> {
  for index, file in clip.files {
    if not job.place.is_missing[index] { continue }
    (folder, digest) = (source.verified.folder, source.verified.digests[index])
    stage_from_drive(job, drive, index, file, source.drive, folder, digest) catch BadSource(e) {
      // A source that can't be read, or reads wrongly, no longer counts as a copy.
      blame(job.clip, source.index, "{source.drive.name}: {e}", has_hung: e is :hung)
      fail Postponed {}
    }
  }

  card_digests(job)
}

// The fault lies with the copy that's being read, and not with the drive that's being written to.
type BadSource = hung | spoiled(reason: Text)

BadSource is Shown {
  fn text(self) -> Text {
    match self {
      :hung => "{Hung {}}"
      :spoiled(reason) => reason
    }
  }
}

fn from_source<R: Owned>(read_it: fn() -> R fails Hung | io.Error) -> R {
  read_it() catch e {
    if e is Hung(_) { fail BadSource.hung }
    fail BadSource.spoiled("{e}")
  }
}

// Stages the clip's file at `index` from its copy in `folder` on `source`, which has to give
// `digest`.
fn stage_from_drive(
  job: Job,
  drive: Drive,
  index: Size,
  file: CardFile,
  source: Drive,
  folder: Str,
  digest: Digest,
) {
  path = "{folder}/{file.path}"
  var reader = from_source(() => Reader.open(source.folder, path, file.size))
  copies.stage(drive, job.place, index, file, () => {
    from_source(() => reader.next()) else panic("the source has as many bytes as the file")
  })

  if reader.digest() != digest { fail BadSource.spoiled("{path} no longer matches the card") }
}

// Like `run`, for the records of a check, whose files are copied from wherever they're intact. They
// may be of many cards, since a job goes by its position in `jobs`.
pub fn rebuild(
  records: [Record],
  jobs: [List<Job>],
  drives: [Drive],
  edit hangs: Hangs,
) -> List<Record> {
  // Files only get their names once they've been read back with the digests in their clip's record.
  claim before copies.complete(_, _, clip, digests) {
    any record in records { record.clip == clip and record.digests == some(digests) }
  }

  with Progress = Tally { records, fed_jobs: List.filled(records.size, Size(0)), hangs } {
    tasks.each_index(drives.size, index => rebuild_on(index, records, jobs, drives))
    hangs = Progress.hangs_now()
    Progress.records_now()
  }
}

fn rebuild_on(index: Size, records: [Record], jobs: [List<Job>], drives: [Drive]) {
  drive = drives[index]
  var promised = Set<Text>()
  for at, record in records {
    planned = jobs[at].first_where(job => job.drive == index) else continue

    // Cards that look alike share their folders, so the later one has to look for a place again.
    paths = Set.of(record.clip.files.map(file => "{planned.place.folder}/{file.path}"))
    if promised.has_any(paths) { continue }
    promised.add_all(paths)

    job = Job { ..planned, clip: at }
    _ = attempt(job, drive, record.clip, () => stage_from_pieces(job, record, drives))
  }
}

fn stage_from_pieces(job: Job, record: Record, drives: [Drive]) -> List<Digest> {
  digests = record.digests else panic("a checked clip has its list's digests")
  for index, file in record.clip.files {
    if not job.place.is_missing[index] { continue }
    spot = Progress.source_of(job.clip, index) else fail Postponed {}
    (drive, source) = (drives[job.drive], drives[spot.drive])
    stage_from_drive(
      job,
      drive,
      index,
      file,
      source,
      spot.folder,
      digests[index],
    ) catch BadSource(e) {
      reason = warn("{source.name}: {e}")
      event: Event = if e is :hung {
        :hung(index, spot, reason)
      } else {
        :spoiled(index, spot, reason)
      }

      Progress.note(job.clip, event)
      fail Postponed {}
    }

    Progress.note(job.clip, :source_read(spot.drive))
  }

  digests
}

// Rules the drive out for this clip, or for the whole card if it has stopped answering.
fn blame(clip: Size, drive: Size, reason: Str, has_hung: Bool) {
  setback = warn(reason)
  Progress.note(clip, if has_hung { :silent(drive, setback) } else { :failed(drive, setback) })
}

type Ending = settled | postponed

// Does a job whose files `stage_files` writes, and records how it went. That returns the digests
// that the copy has to give.
fn attempt(
  job: Job,
  drive: Drive,
  clip: Clip,
  stage_files: fn() -> List<Digest> fails Postponed | Hung | io.Error,
) -> Ending {
  if Progress.is_barred(job.clip, job.drive) { return :settled }
  var ending = Ending.settled
  {
    digests = stage_files()
    verified = copies.complete(drive, job.place, clip, digests)
    Progress.note(job.clip, :verified(job.drive, verified))
    tell("{drive.name}: verified {job.place.folder}/{clip.files[0].path}")
  } catch e {
    reason = "{drive.name}: {e}"

    // In an offload, a dd that hangs only fails its clip.
    has_hung =
      e is Hung(_) | LeftInPart(:hung(_)) or (e is DdHung(_) and Progress.is_checked(job.clip))
    match e {
      Postponed(_) => ending = :postponed
      Mismatch(:taken(_)) =>
        Progress.note(job.clip, :taken(job.drive, job.place.folder, warn(reason)))
      else => blame(job.clip, job.drive, reason, has_hung)
    }

    if e is LeftInPart(_) {
      tell("{drive.name}: {job.place.folder} may hold only part of this clip")
      Progress.note(job.clip, :left_in_part(job.drive, job.place.folder))
    }

    if has_hung {
      Progress.note(job.clip, :left_unfinished(job.drive))
      return ending
    }
  }

  // What can't be removed now only takes up room, until the drive is next opened.
  copies.discard(drive, job.place) catch e {
    Progress.note(job.clip, :left_unfinished(job.drive))
    reason = "{drive.name}: {e}"
    if e is Hung(_) { blame(job.clip, job.drive, reason, has_hung: true) } else { tell(reason) }
  }

  ending
}
