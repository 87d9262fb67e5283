// Finds the physical drives beneath a file system, from what Linux says in /sys.
import io
import system

// What a file system is stored on. `parts` names the file system itself, and each physical drive
// if those are known. There are several beneath a RAID set.
pub data Medium { parts: List<Text>, is_identified: Bool }

// A drive, a partition, or a layer such as LUKS, LVM or RAID. `number` is as in "8:1".
type Block { number: Text, basis: Basis }
type Basis = physical(Text) | built_on(List<Text>)

// The folder `root` of the file system `number` appears at `point`. `format` is as in "exfat".
type Mount { number: Text, root: Text, point: Text, format: Text }

// What cameras and recorders put on their media. Through FUSE, exFAT and NTFS are both "fuseblk".
const camera_formats: List<Text> = [
  "exfat", "vfat", "msdos", "udf", "hfsplus", "ntfs", "ntfs3", "fuseblk",
]

// These store no inode numbers, so Linux makes one up each time a file comes back into memory.
const formats_without_inodes: List<Text> = ["exfat", "vfat", "msdos", "fuseblk"]

pub type Hardware { blocks: Map<Text, Block> = Map(), mounts: List<Mount> }

pub fn Hardware.read() -> Hardware {
  mount_table = read_line("/proc/self/mountinfo") else ""
  var hardware = Hardware { mounts: mount_table.lines().filter_map(line => parse_mount(line)) }
  for name in names_in("/sys/block") {
    // The entries are links that the kernel makes to elsewhere in /sys.
    folder = system.any_path("/sys/block/{name}")
    number = read_line("{folder}/dev") else continue
    basis: Basis = if io.exists("{folder}/device") {
      :physical(io.real_path("{folder}/device"))
    } else {
      :built_on(names_in("{folder}/slaves"))
    }

    hardware.blocks[name] = Block { number, basis }
    for partition in names_in(folder).filter(entry => entry.starts_with(name)) {
      partition_number = read_line("{folder}/{partition}/dev") else continue
      hardware.blocks[partition] = Block { number: partition_number, basis: :built_on([name]) }
    }
  }

  hardware
}

fn read_line(path: Path) -> Text? {
  bytes = io.read(path) catch io.Error { reason: :missing, .. } { return none }
  system.decode_file_name(bytes).trim()
}

fn names_in(folder: Path) -> List<Text> {
  io.list_names(folder) catch io.Error { reason: :missing, .. } { [] }
}

// A line is as in `40 32 8:17 / /media/NO\040NAME rw shared:1 - exfat /dev/sdb1 rw`.
fn parse_mount(line: Str) -> Mount? {
  (fields, details) = line.cut_text(" - ")
  [_, _, number, root, point, ..] = fields.split(' ').list() else return none
  Mount { number, root, point: unescape(point), format: (details else "").cut(' ').0 }
}

fn unescape(path: Str) -> Text {
  path.replace(`\040`, " ").replace(`\011`, "\t").replace(`\012`, "\n").replace(`\134`, `\`)
}

// Writes a Stat's `device` as /sys does.
pub fn number_of(device: Int) -> Text {
  "{(device >> 8) & 0xfff}:{(device & 0xff) | ((device >> 12) & 0xfff00)}"
}

// Whether this is the file system that holds the root folder.
pub fn Hardware.is_system(self, device: Int) -> Bool {
  @mounts.last_where(mount => mount.point == "/")?.number == number_of(device)
}

fn Hardware.mounts_of(self, device: Int) -> List<Mount> {
  @mounts.filter(mount => mount.number == number_of(device))
}

pub fn Hardware.keeps_inodes(self, device: Int) -> Bool {
  not @mounts_of(device).any(mount => formats_without_inodes.has(mount.format))
}

// Whether a folder is on a file system that a camera might format, and isn't the top of it. `path`
// is absolute and has no links.
pub fn Hardware.is_part_of_card(self, device: Int, path: Str) -> Bool {
  own = @mounts_of(device)
  own.any(mount => camera_formats.has(mount.format))
    and not own.any(mount => mount.root == "/" and mount.point == path)
}

pub fn Hardware.medium_of(self, device: Int) -> Medium {
  // So two folders on one file system are never separate, whatever /sys or the editor says.
  claim result.parts.has("file system {number_of(device)}")

  number = number_of(device)
  drives = @drives_beneath(number)
  Medium { parts: (drives else []) + ["file system {number}"], is_identified: drives is not none }
}

// Returns none if any of it rests on something unknown, as a loop device does.
fn Hardware.drives_beneath(self, number: Str) -> List<Text>? {
  var pending =
    @blocks.filter_map((name, block) => if block.number == number { name } else { none })
  var seen = Set<Text>(), drives = List<Text>()
  while pending.pop() is some(name) {
    if not seen.add(name) { continue }
    match (try @blocks.get(name)).basis {
      :physical(drive) => _ = drives.push_unique(drive)
      :built_on([]) => return none
      :built_on(lower) => pending.extend(lower)
    }
  }

  if drives.is_empty() { none } else { drives }
}

// Whether one could fail, or be erased, and leave the other whole.
pub fn are_separate(one: Medium, other: Medium) -> Bool {
  claim result == every part in one.parts { not other.parts.has(part) }

  one.parts.all(part => not other.parts.has(part))
}
