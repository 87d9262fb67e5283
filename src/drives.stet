// Opens the drives, and leaves out any that a copy wouldn't be safe on.
import file_details
import io
import system
import ./cards { Card }
import ./hardware { Hardware, Medium, Site, are_separate, is_within }
import ./output { tell }
import ./waiting { repeat_if_paused_unless_hung, unless_hung }

// Copies are written here, and leave only once they're verified. Nothing else is ever removed.
pub const staging_folder = ".offload-unfinished"

// Whether a path on a drive is the staging folder, or is below it.
pub spec fn is_in_staging(path: [u8]) -> Bool {
  names = path.parts('/')
  names.first() == ".offload-unfinished" and not names.has("..")
}

pub spec fn is_outside_staging(path: [u8]) -> Bool {
  path.parts('/').first() != ".offload-unfinished"
}

// `room` is the number of bytes that were free on its `file_system` when it was opened, and `names`
// is what it held. `is_on_word` if only --trusted says that it's a physical drive of its own.
pub type Drive {
  pub readonly name: Text,
  pub readonly folder: io.Folder,
  pub readonly device: Int,
  pub readonly file_system: Text,
  pub readonly medium: Medium,
  pub readonly is_on_word: Bool,
  pub readonly is_writable: Bool,
  pub readonly keeps_inodes: Bool,
  pub readonly room: Size,
  pub readonly block_size: Size,
  pub readonly names: List<Text>,
  real_path: Text,
  inode: Int,
  lock: io.Lock,
}

// Names something on the drive, for the editor.
pub fn Drive.path_of(self, path: Str) -> Text { "{@name.trim_suffix("/")}/{path}" }

// Whether two names led to one folder, by the same signs as for a card. Checks share their locks,
// so those don't show it.
pub fn Drive.is_same(self, other: Drive) -> Bool {
  @device == other.device
    and (@real_path == other.real_path or (@inode == other.inode and @names == other.names))
}

pub fn looks_the_same(drive: Drive, earlier: io.Stat, now: io.Stat) -> Bool {
  claim if drive.keeps_inodes { result == (now == earlier) }
  claim if result {
    now.size == earlier.size and now.modified == earlier.modified
  }

  now == if drive.keeps_inodes { earlier } else { io.Stat { ..earlier, inode: now.inode } }
}

// What the drives are opened for.
pub type Purpose = offload | check | repair

// The option that a folder was given with.
pub type Given = to | trusted | internal

pub type Unfit =
  | in_memory
  | on_system_drive
  | unidentified
  | overlaps_card(Text)
  | shares_card_drive(Text)
  | in_use

Unfit is Shown {
  fn text(self) -> Text {
    match self {
      :in_memory => "it's in memory, under /run, so check that its drive is mounted"
      :on_system_drive => "it's on the system's own drive, so check that its drive is mounted. "
        + "To use it anyway, give it with --internal"
      :unidentified =>
        "its physical drive is unknown. If it's a drive of its own, give it with --trusted"
      :overlaps_card(card) => "it holds the card {card}, or is inside it"
      :shares_card_drive(card) => "it's on the same physical drive as the card {card}"
      :in_use => "another offload is using it, or it was given twice"
    }
  }
}

// Takes the drive for this run. It has to exist, since a missing folder is an unplugged drive.
pub fn open(
  path: Path,
  given: Given,
  cards: [Card],
  machine: Hardware,
  purpose: Purpose = :offload,
) -> Drive {
  // The physical drives are those beneath the folder that was opened.
  claim if succeeds {
    (io.Folder.open_to_edit(path) returned result.folder
        or io.Folder.open_to_read(path) returned result.folder)
      and any file_details.metadata_of<io.Folder>(folder) returned details {
        folder == result.folder and details.device == result.device
      }
      and any Hardware.medium_of(asked, site) returned medium {
        asked == machine
          and site.device == result.device
          and io.real_path(path) returned site.path
          and medium == result.medium
          and Hardware.file_system_of(machine, site) returned result.file_system
      }
  }

  // An unknown drive needs the editor's word, which --internal only gives for the system's.
  claim if succeeds {
    result.medium.is_identified
      or given is :trusted
      or (given is :internal
        and (has_root_device returned true or Hardware.is_on_system_drive returned true))
  }

  // Without --internal, a folder is only touched or used once it's known to be on another drive.
  claim before io.Folder.lock(folder, _, _) {
    given is :internal or is_external(path, folder, machine)
  }

  claim if succeeds {
    given is :internal or is_external(path, result.folder, machine)
  }

  // A folder in memory at /run is never touched or used, however it's given.
  claim before io.Folder.lock(folder, _, _) { is_outside_run(folder, machine) }
  claim if succeeds { is_outside_run(result.folder, machine) }

  // A check gets a folder through which nothing can be changed.
  claim if purpose is :check {
    io.Folder.open_to_edit never called and clear_staging never called
  }

  // A folder that's to be written in would itself survive a power cut.
  claim if succeeds and purpose is :offload { result.is_writable }
  claim if succeeds and result.is_writable {
    any io.real_path(named) returned real_path {
      named == path and sync_folders_above(real_path, result.device) returned _
    }
  }

  // Another offload's unfinished files are left alone.
  claim before clear_staging(folder) { io.Folder.lock(folder) returned _ }

  folder = unless_hung(() => open_folder(path, purpose)) catch io.Error(e) {
    // A bare mount point may be closed to the editor.
    if e.reason is :denied {
      closed = site_of(path, (unless_hung(() => io.stat(path)) else fail e).device)
      if machine.is_in_run(closed.device) { fail Unfit.in_memory }
      if given is not :internal
          and (has_root_device(closed) or machine.is_on_system_drive(closed)) {
        fail Unfit.on_system_drive
      }
    }

    fail e
  }

  details = unless_hung(() => file_details.metadata_of(folder))
  site = site_of(path, details.device)
  if machine.is_in_run(site.device) { fail Unfit.in_memory }
  is_root_device = has_root_device(site)
  is_internal = is_root_device or machine.is_on_system_drive(site)
  if is_internal and given is not :internal { fail Unfit.on_system_drive }
  medium = machine.medium_of(site)
  if not (medium.is_identified or given is :trusted or is_internal) { fail Unfit.unidentified }
  for card in cards { check_apart(site, is_root_device, medium, card, machine) }

  lock = unless_hung(
    () => folder.lock(0s, shared: purpose is :check)
  ) catch io.Error { reason: :busy, .. } {
    fail Unfit.in_use
  }

  var is_writable = purpose is not :check
  if is_writable {
    unless_hung(() => {
      sync_folders_above(site.path, details.device)
      clear_staging(folder)
    }) catch io.Error(e) {
      // A failing drive often turns read-only, and may hold the last good copy.
      if purpose is not :repair { fail e }
      tell("{path.display()} will only be read: {e}")
      is_writable = false
    }
  }

  room = unless_hung(() => free_space(folder))
  names = repeat_if_paused_unless_hung(() => folder.list_names())
  block_size = max(details.block_size, 1)
  Drive {
    name: path.display(),
    folder,
    device: details.device,
    file_system: machine.file_system_of(site),
    medium,
    is_on_word: given is :trusted and not medium.is_identified,
    is_writable,
    keeps_inodes: machine.keeps_inodes(details.device),
    room,
    block_size,
    names,
    real_path: site.path,
    inode: details.inode,
    lock,
  }
}

fn open_folder(path: Path, purpose: Purpose) -> io.Folder {
  if purpose is :check { io.Folder.open_to_read(path) } else { io.Folder.open_to_edit(path) }
}

fn site_of(path: Path, device: Int) -> Site {
  Site { device, path: unless_hung(() => io.real_path(path)) }
}

// Whether the folder that was opened at `path` has been found not to be on the system's drive.
spec fn is_external(path: Path, folder: io.Folder, machine: Hardware) -> Bool {
  any site_of(named, _) returned site {
    named == path
      and not machine.is_on_system_drive(site)
      and has_root_device(site) returned false
      and any file_details.metadata_of<io.Folder>(seen) returned details {
        seen == folder and details.device == site.device
      }
  }
}

spec fn is_outside_run(folder: io.Folder, machine: Hardware) -> Bool {
  any file_details.metadata_of<io.Folder>(seen) returned details {
    seen == folder and not machine.is_in_run(details.device)
  }
}

// Whether / has this folder's device. In a chroot, the mount table doesn't say.
fn has_root_device(site: Site) -> Bool {
  unless_hung(() => folder_above(site.path, 1, site.device) is not none)
}

// Reusing a card erases all of it, along with any copies there. The exception is a card that was
// dumped to a folder on the system's own file system, which no camera will format.
// This doesn't touch the card, since one that fails mustn't cost the others their drives.
fn check_apart(drive: Site, is_root_device: Bool, medium: Medium, card: Card, machine: Hardware)
    uses nothing {
  site = card.listing.site else return  // Such a card is never cleared.
  if is_within(drive.path, site.path) or is_within(site.path, drive.path) {
    fail Unfit.overlaps_card(card.path.display())
  }

  is_dump = machine.is_on_root(site) or (is_root_device and site.device == drive.device)
  if not is_dump and not are_separate(medium, machine.medium_of(site)) {
    fail Unfit.shares_card_drive(card.path.display())
  }
}

// The editor may have made any folder on the way to the drive's a moment ago.
fn sync_folders_above(real_path: Str, device: Int) {
  claim if succeeds {
    every at, byte in real_path.bytes {
      byte != '/' or sync_folder(real_path, max(at, 1), device) returned _
    }
  }

  for at, byte in real_path.bytes {
    if byte == '/' { sync_folder(real_path, max(at, 1), device) }
  }
}

// Syncs the folder at the first `end` bytes of the path, if it's on this file system. The limits
// don't let `io.sync` reach it. Like that, this passes over a folder that can't be synced at all.
fn sync_folder(real_path: Str, end: Size, device: Int) {
  folder = folder_above(real_path, end, device) else return
  if Disk.sync(folder, whole: true) is :failed(reason) and reason is not :invalid {
    fail io.error(system.any_path(real_path), reason)
  }
}

// Returns none if that folder is on another file system, or is closed to the editor.
fn folder_above(real_path: Str, end: Size, device: Int) -> system.OpenFile? {
  path = system.any_path(real_path)
  folder = match Disk.open_above(:path(path), end) {
    :ok(opened) => opened
    :failed(:denied) => return none
    :failed(reason) => fail io.error(path, reason)
  }

  if file_details.metadata_of(folder).device == device { folder } else { none }
}

// Removes the unverified files that this run, or one that was cut off, has left.
pub fn clear_staging(drive: io.Folder) { drive.remove_tree(staging_folder) }

pub fn free_space(folder: io.Folder) -> Size {
  match Disk.free_space(folder.handle) {
    :ok(bytes) => min(bytes, Size.largest())
    :failed(:unsupported) => Size.largest()  // Only writing will tell.
    :failed(reason) => fail folder.error("", reason)
  }
}
