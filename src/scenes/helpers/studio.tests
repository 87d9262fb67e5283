// A simulated machine for the tests that run the real main. It has the physical drives red, blue
// and green, and red2, which is a second partition of red.
import io
import system
import xxh
import server/scenarios { main_host, read_file, write_file }
import /src/hardware
import /src/main

pub const drive_names: List<Text> = ["red", "red2", "blue", "green"]

fn plug_in_drives() {
  for name in drive_names {
    mount(name)
    add_partition(name.trim_suffix("2"), name, number_at(name))
  }
}

// Runs a scene with the drives plugged in. `at_read` is called whenever a file is given to dd.
pub fn with_drives(at_read: concurrent fn() = nothing, scene: fn()) {
  scenarios.run(
    main.main,
    autostart: false,
    other_programs: _ => {
      at_read()
      0
    },
    () => {
      plug_in_drives()
      scene()
    },
  )
}

// Runs a scene in which red and blue are only folders on the system's own file system.
pub fn with_one_drive(scene: fn()) {
  scenarios.run(main.main, autostart: false, other_programs: _ => 0, scene)
}

pub fn nothing() {}

// Makes `folder` a file system of its own, which neither /sys nor the mount table knows.
pub fn mount(folder: Str) {
  main_host().edit_disk(disk => {
    disk.folders[folder] = true
    disk.mount(folder)
  })
}

// Returns the number that a folder's Stat gives for its file system.
pub fn number_at(folder: Str) -> Text {
  hardware.number_of(io.stat(system.any_path(folder))?.device else panic("it's there"))
}

// Has /sys show the partition DRIVE-NAME on a physical drive.
pub fn add_partition(drive: Str, name: Str, number: Str) {
  write_file("/sys/block/{drive}/dev", "8:0")
  write_file("/sys/block/{drive}/device/model", "")
  write_file("/sys/block/{drive}/{drive}-{name}/dev", number)
}

// Adds a line to the mount table.
pub fn list_mount(number: Str, point: Str, format: Str, source: Str = "x") {
  others = read_file("/proc/self/mountinfo") else ""
  line = "9 1 {number} / {point.replace(" ", `\040`)} rw shared:1 - {format} {source} rw"
  write_file("/proc/self/mountinfo", "{others}{line}\n")
}

// Makes `folder` a file system of its own, and has the mount table give it this format.
pub fn mount_as(folder: Str, format: Str) {
  if not drive_names.has(folder) { mount(folder) }
  list_mount(number_at(folder), "/here/{folder}", format)
}

// Ways to install Linux. In a chroot, the mount table has no line for the root.
pub type Install = ext4 | ext4_on_lvm | btrfs | btrfs_on_luks | zfs | overlay | chroot

// Installs Linux on the physical drive own. Returns a folder of each kind that's on that drive.
pub fn install(layout: Install) -> List<Text> {
  main_host().edit_disk(disk => { disk.folders["bare"] = true })
  for folder in ["data", "home", "nested"] { mount(folder) }
  add_partition("own", "root", if layout is :ext4 | :chroot { number_at("/") } else { "8:1" })
  add_partition("own", "data", number_at("data"))
  write_file("/sys/block/dm-0/dev", if layout is :ext4_on_lvm { number_at("/") } else { "254:0" })
  write_file("/sys/block/dm-0/dm/name", "system\n")
  write_file("/sys/block/dm-0/slaves/own-root", "")
  match layout {
    :ext4 | :ext4_on_lvm => {
      list_mount(number_at("/"), "/", "ext4")
      add_partition("own", "home", "8:2")
      list_mount("0:900", "/here/home", "btrfs", "/dev/own-home")
      ["bare", "data", "home"]
    }
    :btrfs | :btrfs_on_luks => {
      // No subvolume's Stat has the number that's listed, and one that's nested isn't listed.
      source = if layout is :btrfs { "/dev/own-root" } else { "/dev/mapper/system" }
      list_mount("0:900", "/", "btrfs", source)
      list_mount("0:900", "/here/home", "btrfs", source)
      ["bare", "data", "home", "nested"]
    }
    :zfs => {
      list_mount(number_at("/"), "/", "zfs", "rpool/ROOT/linux")
      list_mount(number_at("home"), "/here/home", "zfs", "rpool/home")
      ["bare", "home"]
    }
    :overlay => {
      list_mount(number_at("/"), "/", "overlay")
      ["bare"]
    }
    :chroot => ["bare"]
  }
}

// Returns the path of each file below `folder`, in order.
pub fn files_in(folder: Str) -> List<Text> {
  all = main_host().edit_disk(disk => disk.files.keys())
  all.filter(path => path.starts_with("{folder}/")).sorted()
}

pub fn lists_in(drive: Str) -> List<Text> {
  files_in(drive).filter(path => path.ends_with(".xxh64"))
}

// Returns the folders on a drive that have a file at this path with these contents.
pub fn folders_holding(drive: Str, path: Str, contents: Str) -> List<Text> {
  found = files_in(drive).filter(file => file.ends_with("/{path}") and read_file(file) == contents)
  found.map(file => copy file.trim_suffix("/{path}"))
}

// A clip on a card. Each file is a path on the card and its contents.
pub data Shot { card: Text, files: List<(Text, Text)> }

pub fn shot(card: Str, files: [(Str, Str)]) -> Shot {
  Shot { card, files: files.map(((path, contents)) => (copy path, copy contents)) }
}

// The same clip on another card, or in a folder on a drive.
pub fn Shot.on(self, card: Str) -> Shot { Shot { ..self, card } }

// Just one of the clip's files.
pub fn Shot.part(self, at: Size) -> Shot { Shot { ..self, files: [@files[at]] } }

pub fn Shot.load(self) {
  for (path, contents) in @files { write_file("{@card}/{path}", contents) }
}

pub fn load_shots(shots: [Shot]) {
  for clip in shots { clip.load() }
}

// Returns the drives that have the whole of this clip in one folder.
pub fn Shot.holders(self) -> List<Text> {
  drive_names.filter(
    drive => folders_holding(drive, @files[0].0, @files[0].1)
      .any(folder => @files.all(((path, contents)) => read_file("{folder}/{path}") == contents))
  )
}

// Returns the list of a card with these clips, whose paths need no escapes.
pub fn list_of(shots: [Shot]) -> Text {
  files = shots.flat_map(clip => clip.files).sorted()
  lines = files.map(((path, contents)) => "{xxh.xxh64(contents).hex(16)}  {path}\n").join("")
  "{lines}# end {xxh.xxh64(lines).hex(16)}\n"
}

pub fn is_cleared(output: Str, card: Str) -> Bool { output.contains("\nSAFE TO REUSE {card}: ") }

// Changes a file's contents but not its time, as a failing drive or card would.
pub fn tamper(path: Str, contents: Str) {
  main_host().edit_disk(disk => { disk.files[path] = copy contents.bytes })
}

// Returns every file on the machine, with its contents.
pub fn all_files() -> Map<Text, List<u8>> { main_host().edit_disk(disk => copy disk.files) }

// The name and the clips of a card that has been erased.
pub const erased = "A001_ca82e0ef"

pub fn erased_shots() -> List<Shot> {
  [
    shot("A001", [("C0001.MP4", "one")]),
    shot("A001", [("DCIM/GH010042.MP4", "first part"), ("DCIM/GH020042.MP4", "the rest")]),
  ]
}

// Puts a card's folder and its list on a drive, as an offload would have.
pub fn shelve(drive: Str, name: Str = erased, shots: [Shot] = erased_shots()) {
  load_shots(shots.map(clip => clip.on("{drive}/{name}")))
  write_file("{drive}/{name}.xxh64", list_of(shots))
}

// Puts a card with the clips C1.MOV to C`count`.MOV on a drive.
pub fn shelve_takes(drive: Str, count: Size, card: Str = erased) {
  takes = List.filled_by(count, at => shot("", [("C{at + 1}.MOV", "take {at + 1} of {card}")]))
  shelve(drive, card, takes)
}

// Sets the free space of the next run's drives, in order. A small file takes 8 KB, or 4 KB if it's
// empty.
pub fn set_room(kilobytes: [Size]) {
  for free in kilobytes { Disk.free_space.answer_next(:ok(free << 10)) }
}

pub fn load_three_cards() {
  for card in ["A", "B", "C"] { write_file("{card}/C0001.MP4", "footage {card}") }
}
