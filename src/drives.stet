// Opens the drives, and leaves out any that a copy wouldn't be safe on.
import file_details
import io
import system
import ./cards { Card }
import ./hardware { Hardware, Medium, are_separate }
import ./waiting { patiently }

// Copies are written here, and leave only once they're verified. Nothing else is ever removed.
pub const staging_folder = ".offload-unfinished"

// Whether a path on a drive is the staging folder, or is below it.
pub spec fn is_in_staging(path: [u8]) -> Bool {
  names = path.parts('/')
  names.first() == ".offload-unfinished" and not names.has("..")
}

pub spec fn is_outside_staging(path: [u8]) -> Bool {
  path.parts('/').first() != ".offload-unfinished"
}

// `room` is the number of bytes that were free when it was opened, and `names` is what it held.
pub type Drive {
  pub readonly name: Text,
  pub readonly folder: io.Folder,
  pub readonly device: Int,
  pub readonly medium: Medium,
  pub readonly keeps_inodes: Bool,
  pub readonly room: Size,
  pub readonly block_size: Size,
  pub readonly names: List<Text>,
  lock: io.Lock,
}

pub type Unfit = unidentified | overlaps_card(Text) | shares_card_drive(Text) | in_use

Unfit is Shown {
  fn text(self) -> Text {
    match self {
      :unidentified =>
        "its physical drive is unknown. If it's a drive of its own, give it with --trusted"
      :overlaps_card(card) => "it holds the card {card}, or is inside it"
      :shares_card_drive(card) => "it's on the same physical drive as the card {card}"
      :in_use => "another offload is using it, or it was given twice"
    }
  }
}

// Takes the drive for this run. It has to exist, since a missing folder is an unplugged drive.
// `is_trusted` is the editor's word that it's a physical drive of its own, if Linux can't say.
pub fn open(path: Path, is_trusted: Bool, cards: [Card], machine: Hardware) -> Drive {
  // The physical drives are those beneath the folder that was opened.
  claim if succeeds {
    io.Folder.open_to_edit(path) returned result.folder
      and any file_details.metadata_of<io.Folder>(folder) returned details {
        folder == result.folder and details.device == result.device
      }
      and Hardware.medium_of(machine, result.device) returned result.medium
  }

  claim if succeeds { result.medium.is_identified or is_trusted }

  // The folder itself would survive a power cut.
  claim if succeeds {
    any io.real_path(given) returned real_path {
      given == path and sync_folders_above(real_path, result.device) returned _
    }
  }

  // Another offload's unfinished files are left alone.
  claim before clear_staging(folder) { io.Folder.lock(folder) returned _ }

  folder = patiently(() => io.Folder.open_to_edit(path))
  details = patiently(() => file_details.metadata_of(folder))
  medium = machine.medium_of(details.device)
  if not medium.is_identified and not is_trusted { fail Unfit.unidentified }
  real_path = patiently(() => io.real_path(path))
  for card in cards { check_apart(real_path, medium, card, machine) }

  lock = patiently(() => folder.lock(0s)) catch io.Error { reason: :busy, .. } { fail Unfit.in_use }
  room = patiently(() => {
    sync_folders_above(real_path, details.device)
    clear_staging(folder)
    free_space(folder)
  })

  names = patiently(() => folder.list_names())
  block_size = max(details.block_size, 1)
  Drive {
    name: path.display(),
    folder,
    device: details.device,
    medium,
    keeps_inodes: machine.keeps_inodes(details.device),
    room,
    block_size,
    names,
    lock,
  }
}

// Reusing a card erases all of it, along with any copies there. The exception is a card that was
// dumped to a folder on the system's own file system, which no camera will format.
// This doesn't touch the card, since one that fails mustn't cost the others their drives.
fn check_apart(drive: Str, medium: Medium, card: Card, machine: Hardware) uses nothing {
  site = card.listing.site else return  // Such a card is never cleared.
  if is_within(drive, site.path) or is_within(site.path, drive) {
    fail Unfit.overlaps_card(card.path.display())
  }

  if not machine.is_system(site.device)
      and not are_separate(medium, machine.medium_of(site.device)) {
    fail Unfit.shares_card_drive(card.path.display())
  }
}

// Both paths are absolute and have no links.
fn is_within(path: Str, folder: Str) -> Bool { "{path}/".starts_with("{folder.trim_suffix("/")}/") }

// The editor may have made any folder on the way to the drive's a moment ago.
fn sync_folders_above(real_path: Str, device: Int) {
  claim if succeeds {
    every at, byte in real_path.bytes {
      byte != '/' or sync_folder(real_path, max(at, 1), device) returned _
    }
  }

  for at, byte in real_path.bytes {
    if byte == '/' { sync_folder(real_path, max(at, 1), device) }
  }
}

// Syncs the folder at the first `end` bytes of the path, if it's on this file system. The limits
// don't let `io.sync` reach it. Like that, this passes over a folder that can't be synced at all.
fn sync_folder(real_path: Str, end: Size, device: Int) {
  path = system.any_path(real_path)
  folder = match Disk.open_above(:path(path), end) {
    :ok(opened) => opened
    :failed(:denied) => return
    :failed(reason) => fail io.error(path, reason)
  }

  if file_details.metadata_of(folder).device != device { return }
  if Disk.sync(folder, whole: true) is :failed(reason) and reason is not :invalid {
    fail io.error(path, reason)
  }
}

// Removes the unverified files that this run, or one that was cut off, has left.
pub fn clear_staging(drive: io.Folder) { drive.remove_tree(staging_folder) }

fn free_space(folder: io.Folder) -> Size {
  match Disk.free_space(folder.handle) {
    :ok(bytes) => min(bytes, Size.largest())
    :failed(:unsupported) => Size.largest()  // Only writing will tell.
    :failed(reason) => fail folder.error("", reason)
  }
}
