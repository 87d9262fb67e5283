// Writes files under temporary names, in a drive's staging folder.
import file_details
import io
import system
import ./drives { Drive, is_in_staging, staging_folder }
import ./reading { Chunk }
import ./waiting { unless_hung }

// Without regular syncs, memory would soak up the writes and hide how slow a drive is.
pub const bytes_per_sync = 64 << 20

// A temporary folder, by what it's for. Its files are numbered from 0.
pub type Staging = clip(card: Size, clip: Size) | list(card: Size, clip_count: Size) | report

// A list's number comes after those of its card's clips, and a report's is one that no card has.
fn Staging.folder(self) -> Text {
  claim is_in_staging(result)

  (card, number) = match self {
    :clip(card, number) | :list(card, number) => (card, number)
    :report => (Size.largest(), Size(0))
  }

  "{staging_folder}/{card}.{number}"
}

pub fn Staging.path(self, index: Size) -> Text {
  claim is_in_staging(result)

  "{@folder()}/{index}"
}

// Writes and syncs the file at `index`, with the chunks that `next` gives.
pub fn Staging.write<E>(
  self,
  drive: Drive,
  index: Size,
  size: Size,
  modified: system.FileTime,
  next: fn() -> Chunk fails E,
) {
  draft = unless_hung(() => {
    drive.folder.make_folders(@folder(), durable: false)
    drive.folder.create_new(@path(index), none)
  })

  var written = 0, synced = 0
  while written < size {
    chunk = next()
    unless_hung(() => draft.write_at(written, chunk.value))
    written += chunk.value.size
    if written - synced >= bytes_per_sync {
      unless_hung(() => draft.sync())
      synced = written
    }
  }

  unless_hung(() => {
    // Some shares don't let anyone set a time, and the footage is as good without it.
    _ = file_details.set_metadata(draft, modified: modified) catch io.Error {
      reason: :denied | :unsupported,
      ..,
    } {}

    draft.sync()
  })
}

// Syncs the top of the drive, and this folder, once its files have been moved out.
pub fn Staging.sync_moves(self, drive: Drive) {
  claim if succeeds { io.Folder.sync(drive.folder, "") returned _ }

  unless_hung(() => {
    drive.folder.sync()
    drive.folder.sync(@folder())
  })
}

// Removes whatever is left of the temporary files.
pub fn Staging.discard(self, drive: Drive) {
  unless_hung(() => drive.folder.remove_tree(@folder(), durable: false))
}
