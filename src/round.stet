// Carries out one plan for one card. A task reads the card, and a task for each drive writes and
// verifies that drive's copies.
import io
import system
import tasks
import ./cards { Card }
import ./clips { Clip }
import ./copies { Mismatch, Place, VerifiedCopy }
import ./drives { Drive }
import ./feed { Feed, Lanes }
import ./ledger { Record }
import ./reading { Digest, Reader }
import ./waiting { Silent, patiently }

// One clip for one drive. `bytes` is the room that was set aside for it.
pub data Job { clip: Size, drive: Size, place: Place, bytes: Size }

// The job's source ran dry, through no fault of the job's drive.
type Postponed {}

Postponed is Shown {
  fn text(self) -> LogLine { "it's left for later" }
}

type Tally { records: List<Record> }

shared port Progress = Tally { records_now, digests, has_failed, note }

type Event =
  | read(List<Digest>)
  | unreadable(reason: Text)
  | verified(drive: Size, VerifiedCopy)
  | taken(drive: Size, folder: Text, reason: Text)
  | failed(drive: Size, reason: Text)
  | silent(drive: Size, reason: Text)

fn Tally.records_now(self) -> List<Record> { @records }

fn Tally.digests(self, clip: Size) -> List<Digest>? {
  if @records[clip].is_unreadable { none } else { @records[clip].digests }
}

fn Tally.has_failed(self, clip: Size, drive: Size) -> Bool {
  @records[clip].failed_drives.has(drive)
}

fn Tally.note(edit self, clip: Size, take event: Event) {
  match take event {
    :read(digests) => @records[clip].note_reading(digests)
    :unreadable(reason) => @records[clip].note_unreadable(reason)
    :verified(drive, verified) => @records[clip].add_copy(drive, verified)
    :taken(drive, folder, reason) => @records[clip].note_taken(drive, folder, reason)
    :failed(drive, reason) => @records[clip].note_failure(drive, reason)
    :silent(drive, reason) => for edit record in @records { record.note_failure(drive, reason) }
  }
}

// `jobs` has a list for each of `records`. Returns the records as they are afterward.
pub fn run(card: Card, records: [Record], jobs: [List<Job>], drives: [Drive]) -> List<Record> {
  with Feed = Lanes(drives.size), Progress = Tally { records } {
    _ = tasks.all(
      () => read_card(card, records, jobs),
      () => tasks.each_index(drives.size, index => {
        own_jobs = jobs.flat_map(for_clip => for_clip.filter(job => job.drive == index))
        serve_drive(index, records, own_jobs, drives)
      }),
    )

    Progress.records_now()
  }
}

fn read_card(card: Card, records: [Record], jobs: [List<Job>]) {
  var is_silent = false
  for index, record in records {
    if jobs[index].any(job => Feed.is_open(job.drive)) {
      event = {
        if is_silent { fail Silent {} }
        Event.read(read_clip(card, record.clip, index, jobs[index]))
      } catch e {
        is_silent = e is Silent(_)
        Event.unreadable(warn("{card.path.display()}: {e}"))
      }

      Progress.note(index, event)
    }

    Feed.end_clip(index)
  }
}

// Reads every file of the clip, even one that the drives have, since theirs have to match it.
fn read_clip(card: Card, clip: Clip, clip_index: Size, jobs: [Job]) -> List<Digest> {
  top = patiently(() => io.Folder.open_to_read(card.path))
  var digests = List<Digest>()
  for index, file in clip.files {
    lacking = jobs.filter(job => job.place.is_missing[index]).map(job => job.drive)
    var reader = Reader.open(top, file.path, file.size)
    while reader.next() is some(chunk) { feed.send(lacking, clip_index, chunk) }
    if not file.matches(reader.stat()) { fail top.error(file.path, :changed) }
    digests.push(reader.finish())
  }

  digests
}

fn serve_drive(index: Size, records: [Record], jobs: [Job], drives: [Drive]) {
  for job in jobs {
    clip = records[job.clip].clip
    attempt(job, drives[index], clip, () => stage_from_feed(job, drives[index], clip))
  }

  Feed.close(index)
}

fn stage_from_feed(job: Job, drive: Drive, clip: Clip) {
  for index, file in clip.files {
    if not job.place.is_missing[index] { continue }
    copies.stage(drive, job.place, index, file, () => {
      feed.receive(job.drive, job.clip) else fail Postponed {}
    })
  }

  feed.wait_for_end(job.drive, job.clip)
}

// Does a job whose files `stage_files` writes, and records how it went.
fn attempt(
  job: Job,
  drive: Drive,
  clip: Clip,
  stage_files: fn() fails Postponed | Silent | io.Error,
) {
  if Progress.has_failed(job.clip, job.drive) { return }
  {
    stage_files()
    digests = Progress.digests(job.clip) else fail Postponed {}
    verified = copies.complete(drive, job.place, clip, digests)
    Progress.note(job.clip, :verified(job.drive, verified))
    tell("{drive.name}: verified {job.place.folder}/{clip.files[0].path}")
  } catch e {
    match e {
      Postponed(_) => {}
      Silent(_) => return Progress.note(job.clip, :silent(job.drive, warn("{drive.name}: {e}")))
      Mismatch(:taken(_)) =>
        Progress.note(job.clip, :taken(job.drive, job.place.folder, warn("{drive.name}: {e}")))
      else => Progress.note(job.clip, :failed(job.drive, warn("{drive.name}: {e}")))
    }
  }

  // What can't be removed now only takes up room, until the drive is next opened.
  copies.discard(drive, job.place) catch e { tell("{drive.name}: {e}") }
}

// Says on standard error what's happening, since a card's report may be an hour away.
pub fn tell(news: Str) { Log.line("offload: {system.unquoted_line(news)}") }

// Tells of a setback, and returns it for the report.
pub fn warn(setback: Str) -> Text {
  tell(setback)
  setback
}
