// Finds the physical drives beneath a file system, from what Linux says in /sys.
import io
import system

// Where a folder is. `device` is from its Stat, and `path` is absolute and has no links.
pub data Site { device: Int, path: Text }

// What a file system is stored on. `parts` names the file system itself, and each physical drive or
// pool that's known to be beneath it. There are several beneath a RAID set. Unless it
// `is_identified`, there may be more.
pub data Medium { parts: List<Text>, is_identified: Bool }

// A drive, a partition, or a layer such as LUKS, LVM or RAID. `number` is as in "8:1", and `node`
// as in "/dev/sda1".
type Block { number: Text, node: Text, basis: Basis }
type Basis = physical(Text) | built_on(List<Text>)

// The folder `root` of the file system `number` appears at `point`. `format` is as in "exfat".
// `source` is what was mounted, such as a block's node or a ZFS dataset.
type Mount { number: Text, root: Text, point: Text, format: Text, source: Text }

// What cameras and recorders put on their media. Through FUSE, exFAT and NTFS are both "fuseblk".
const camera_formats: List<Text> = [
  "exfat", "vfat", "msdos", "udf", "hfsplus", "ntfs", "ntfs3", "fuseblk",
]

// These store no inode numbers, so Linux makes one up each time a file comes back into memory.
const formats_without_inodes: List<Text> = ["exfat", "vfat", "msdos", "fuseblk"]

const memory_formats: List<Text> = ["tmpfs", "ramfs"]

pub type Hardware { blocks: Map<Text, Block> = Map(), mounts: List<Mount> }

pub fn Hardware.read() -> Hardware {
  mount_table = read_line("/proc/self/mountinfo") else ""
  var hardware = Hardware { mounts: mount_table.lines().filter_map(line => parse_mount(line)) }
  for name in names_in("/sys/block") {
    // The entries are links that the kernel makes to elsewhere in /sys.
    folder = system.any_path("/sys/block/{name}")
    number = read_line("{folder}/dev") else continue
    basis: Basis = if io.exists("{folder}/device") {
      :physical(io.real_path("{folder}/device"))
    } else {
      :built_on(names_in("{folder}/slaves"))
    }

    node = read_line("{folder}/dm/name").map(mapped => "/dev/mapper/{mapped}") else "/dev/{name}"
    hardware.blocks[name] = Block { number, node, basis }
    for partition in names_in(folder).filter(entry => entry.starts_with(name)) {
      partition_number = read_line("{folder}/{partition}/dev") else continue
      hardware.blocks[partition] = Block {
        number: partition_number,
        node: "/dev/{partition}",
        basis: :built_on([name]),
      }
    }
  }

  hardware
}

fn read_line(path: Path) -> Text? {
  bytes = io.read(path) catch io.Error { reason: :missing, .. } { return none }
  system.decode_file_name(bytes).trim()
}

fn names_in(folder: Path) -> List<Text> {
  io.list_names(folder) catch io.Error { reason: :missing, .. } { [] }
}

// A line is as in `40 32 8:17 / /media/NO\040NAME rw shared:1 - exfat /dev/sdb1 rw`.
fn parse_mount(line: Str) -> Mount? {
  (fields, details) = line.cut_text(" - ")
  [_, _, number, root, point, ..] = fields.split(' ').list() else return none
  (format, rest) = (details else "").cut(' ')
  Mount {
    number,
    root,
    point: unescape(point),
    format,
    source: unescape((rest else "").cut(' ').0),
  }
}

fn unescape(path: Str) -> Text {
  path.replace(`\040`, " ").replace(`\011`, "\t").replace(`\012`, "\n").replace(`\134`, `\`)
}

// Writes a Stat's `device` as /sys does.
pub fn number_of(device: Int) -> Text {
  "{(device >> 8) & 0xfff}:{(device & 0xff) | ((device >> 12) & 0xfff00)}"
}

// Both paths are absolute and have no links.
pub fn is_within(path: Str, folder: Str) -> Bool {
  "{path}/".starts_with("{folder.trim_suffix("/")}/")
}

fn Hardware.root(self) -> Mount? { @mounts.last_where(mount => mount.point == "/") }

// Returns the number of the file system that a folder is on. Each Btrfs subvolume has a device of
// its own, which is listed nowhere, so there it goes by the path.
pub fn Hardware.file_system_of(self, site: Site) -> Text {
  number = number_of(site.device)
  if not @mounts_of(site.device).is_empty() or @blocks.any((_, block) => block.number == number) {
    return number
  }

  // A mount hides the earlier ones beneath it, except that the root may be listed at any point.
  holder = @mounts.last_where(mount => mount.point != "/" and is_within(site.path, mount.point))
    else @root()
  if holder is some(mount) and mount.format == "btrfs" { mount.number } else { number }
}

// Whether a folder is on the file system that's mounted at /.
pub fn Hardware.is_on_root(self, site: Site) -> Bool { @root()?.number == @file_system_of(site) }

// Whether a folder is on that file system, or is known to share a physical drive with it.
pub fn Hardware.is_on_system_drive(self, site: Site) -> Bool {
  claim if @is_on_root(site) { result }

  root = @root() else return false
  not are_separate(@medium_of(site), @medium_beneath(root.number))
}

// Whether this is the memory file system at /run, which holds the bare mount points in /run/media.
pub fn Hardware.is_in_run(self, device: Int) -> Bool {
  @mounts_of(device).any(mount => mount.point == "/run" and memory_formats.has(mount.format))
}

fn Hardware.mounts_of(self, device: Int) -> List<Mount> {
  @mounts.filter(mount => mount.number == number_of(device))
}

pub fn Hardware.keeps_inodes(self, device: Int) -> Bool {
  not @mounts_of(device).any(mount => formats_without_inodes.has(mount.format))
}

// Whether a folder is on a file system that a camera might format, and isn't the top of it. `path`
// is absolute and has no links.
pub fn Hardware.is_part_of_card(self, device: Int, path: Str) -> Bool {
  own = @mounts_of(device)
  own.any(mount => camera_formats.has(mount.format))
    and not own.any(mount => mount.root == "/" and mount.point == path)
}

pub fn Hardware.medium_of(self, site: Site) -> Medium {
  // So two folders on one file system are never separate, whatever /sys or the editor says.
  claim result.parts.has("file system {number_of(site.device)}")
  claim result.parts.has("file system {@file_system_of(site)}")

  var medium = @medium_beneath(@file_system_of(site))
  _ = medium.parts.push_unique("file system {number_of(site.device)}")
  medium
}

// It's identified unless some of it rests on something unknown, as a loop device does.
fn Hardware.medium_beneath(self, number: Str) -> Medium {
  claim result.parts.has("file system {number}")

  var pending = @blocks_where(block => block.number == number)
  var is_identified = not pending.is_empty(), drives = List<Text>()
  if pending.is_empty() and @mounts.first_where(listed => listed.number == number) is some(mount) {
    // Btrfs names just one of its drives, and ZFS only its pool.
    pending = @blocks_where(block => block.node == mount.source)
    if mount.format == "zfs" { drives.push("pool {mount.source.cut('/').0}") }
  }

  var seen = Set<Text>()
  while pending.pop() is some(name) {
    if not seen.add(name) { continue }
    match @blocks.get(name)?.basis {
      some(:physical(drive)) => _ = drives.push_unique(drive)
      some(:built_on([])) | none => is_identified = false
      some(:built_on(lower)) => pending.extend(lower)
    }
  }

  Medium { parts: drives + ["file system {number}"], is_identified }
}

fn Hardware.blocks_where(self, is_wanted: fn(Block) -> Bool) -> List<Text> {
  @blocks.filter_map((name, block) => if is_wanted(block) { name } else { none })
}

// Whether one could fail, or be erased, and leave the other whole.
pub fn are_separate(one: Medium, other: Medium) -> Bool {
  claim result == every part in one.parts { not other.parts.has(part) }

  one.parts.all(part => not other.parts.has(part))
}
