import system { FakeDisk }
import ./cards
import ./hardware

with Fs, Disk, FileInfo, FileControl = FakeDisk.new()

// Mounts a file system at `folder`, as a partition of the physical drive `disk` if that's given.
fn mount(folder: Path, disk: Str? = none) {
  name = folder.display()
  Fs.folders[name] = true
  Fs.mount(name)
  if disk is some(beneath) {
    Fs.files["/sys/block/{beneath}/dev"] = copy "8:0".bytes
    Fs.files["/sys/block/{beneath}/device/model"] = []
    Fs.files["/sys/block/{beneath}/{beneath}-{name}/dev"] = copy number(folder).bytes
  }
}

fn number(folder: Path) -> Text {
  hardware.number_of(io.stat(folder)?.device else panic("missing"))
}

fn card_at(path: Path) -> Card { Card { path, listing: cards.scan(path) } }

fn open_for_card(path: Path, given: Given = :to) -> Drive {
  open(path, given, [card_at("card")], Hardware.read())
}

test "opening a drive clears what a power cut left, and nothing else" {
  mount("red", "sda")
  Fs.files["red/{staging_folder}/0"] = [1]
  Fs.files["red/mine.mov"] = [1]
  _ = open_for_card("red")
  expect io.list_names("red") == ["mine.mov"]
}

test "a drive that isn't plugged in isn't made" {
  expect open_for_card("red") fails io.Error { reason: :missing, .. }
  expect not io.exists("red")
}

test "an unknown drive needs the editor's word" {
  mount("share")
  expect open_for_card("share", each(Given.to, Given.internal)) fails Unfit.unidentified
  _ = open_for_card("share", :trusted)
}

test "a drive can't be on a card, whatever the editor says" {
  mount("card", "sda")
  mount("red", "sda")
  Fs.folders["card/backup"] = true
  expect open_for_card("red", each(Given.all)) fails Unfit.shares_card_drive("card")
  expect open_for_card("card/backup", each(Given.all)) fails Unfit.overlaps_card("card")
}

test "a card that fails after it was opened doesn't rule out a drive" {
  mount("card", "sda")
  mount("red", "sdb")
  card = card_at("card")
  Fs.denied = ["card"]
  expect open("red", :to, [card], Hardware.read()) succeeds
}

test "a card that was dumped to the system's drive can be copied to that drive" {
  mount("root", "sda")
  for folder in ["root/dump", "root/red"] { Fs.folders[folder] = true }
  Fs.files["/proc/self/mountinfo"] = copy "1 0 {number("root")} / / rw".bytes
  _ = open("root/red", :internal, [card_at("root/dump")], Hardware.read())
  expect open("root", :internal, [card_at("root/dump")], Hardware.read()) fails Unfit.overlaps_card(
    _
  )
}

test "a drive serves one offload at a time" {
  mount("red", "sda")
  first = open_for_card("red")
  Fs.files["red/{staging_folder}/0"] = [1]
  expect open_for_card("red") fails Unfit.in_use
  expect first.folder.exists("{staging_folder}/0")
}

test "a folder that the editor has only just made survives a power cut once it's opened" {
  io.make_folders("red", durable: false)
  _ = open("red", :internal, [], Hardware.read())
  Disk.restart(each(0..10))
  expect io.exists("red")
}

test "a new folder above the editor's survives a power cut too" {
  mount("red", "sda")
  io.sync(".")
  io.make_folders("red/show/day1", durable: false)
  _ = open("red/show/day1", :to, [], Hardware.read())
  Disk.restart(each(0..10))
  expect io.exists("red/show/day1")
}

test "however deep and however it's named, an opened drive's folder survives a power cut" {
  mount("red", "sda")
  io.sync(".")
  folder = system.any_path("red" + "/new".repeat(each(1..=3)))
  file_details.make_symlink(folder, "link")
  io.make_folders(folder, durable: false)
  _ = open(system.any_path(each("{folder}", "{folder}/", "link")), :to, [], Hardware.read())
  Disk.restart(each(0..10))
  expect io.exists(folder)
}

fn open_red(purpose: Purpose) -> Drive { open("red", :internal, [], Hardware.read(), purpose) }

test "a drive that's opened for a check keeps its unfinished files, and can't be changed" {
  Fs.files["red/{staging_folder}/0"] = [1]
  drive = open_red(:check)
  expect Fs.changes_tried == 0 and not drive.is_writable
  expect clear_staging(drive.folder) fails io.Error { reason: :denied, .. }
}

test "a check only shares a drive with another check" {
  Fs.folders["red"] = true
  (first, second) = (each(Purpose.all), each(Purpose.all))
  held = open_red(first)
  if first is :check and second is :check {
    expect open_red(second).is_same(held)
  } else {
    expect open_red(second) fails Unfit.in_use
  }
}

test "a drive that can't be written is still opened for a repair, but not for an offload" {
  Fs.files["red/{staging_folder}/0"] = [1]
  file_details.chmod("red/{staging_folder}", 0o500)
  expect open_red(:offload) fails io.Error { reason: :denied, .. }
  expect not open_red(:repair).is_writable
}
