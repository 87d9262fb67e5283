import system { FakeDisk }

fn workstation() -> FakeDisk {
  var disk = FakeDisk.new()
  for (path, text) in [
    ("sda/dev", "8:0\n"),
    ("sda/device/model", ""),
    ("sda/sda1/dev", "8:1\n"),
    ("sda/sda2/dev", "8:2\n"),
    ("sdb/dev", "8:16\n"),
    ("sdb/device/model", ""),
    ("sdc/dev", "8:32\n"),
    ("sdc/device/model", ""),
    ("md0/dev", "9:0\n"),
    ("md0/slaves/sda2", ""),
    ("md0/slaves/sdb", ""),
    ("dm-0/dev", "254:0\n"),
    ("dm-0/slaves/md0", ""),
    ("loop0/dev", "7:0\n"),
    ("dm-1/dev", "254:1\n"),
    ("dm-1/slaves/loop0", ""),
    ("dm-1/slaves/sdc", ""),
  ] {
    disk.files["/sys/block/{path}"] = copy text.bytes
  }

  disk.files["/proc/self/mountinfo"] = copy "26 32 0:24 / /proc rw\n32 2 8:1 / / rw\n".bytes
  disk
}

with Fs, Disk, FileInfo, FileControl = workstation()

fn site(device: Int, path: Str = "/footage") -> Site { Site { device, path } }

fn medium(major: Int, minor: Int) -> Medium { Hardware.read().medium_of(site(major * 256 + minor)) }

test "two partitions of one drive aren't separate" {
  expect medium(8, 1).is_identified
  expect not are_separate(medium(8, 1), medium(8, 2))
  expect are_separate(medium(8, 1), medium(8, 16))
}

test "an encrypted RAID set is on each of its drives" {
  expect medium(254, 0).is_identified
  expect not are_separate(medium(254, 0), medium(8, 1))
  expect not are_separate(medium(8, 16), medium(254, 0))
  expect are_separate(medium(254, 0), medium(8, 32))
}

test "a disk image, what's built on one, and a network share aren't identified" {
  for unknown in [medium(7, 0), medium(254, 1), medium(0, 45)] {
    expect not unknown.is_identified
    expect not are_separate(unknown, unknown)
  }
}

test "the system's own file system is known" {
  expect Hardware.read().is_on_root(site(0x801)) and not Hardware.read().is_on_root(site(0x802))
}

test "whatever rests on the system's drive is on it, even in part" {
  machine = Hardware.read()
  for device in [0x801, 0x802, 0x900, 0xfe00] { expect machine.is_on_system_drive(site(device)) }
  for device in [0x810, 0x700, 0xfe01, 45] { expect not machine.is_on_system_drive(site(device)) }

  Fs.files["/proc/self/mountinfo"] = copy "32 2 254:1 / / rw".bytes
  expect Hardware.read().is_on_system_drive(site(0x820))
}

test "what's mounted below a Btrfs root isn't taken for one of its subvolumes" {
  Fs.files["/proc/self/mountinfo"] = copy """
    26 32 0:50 / /run/blue rw - btrfs /dev/sdb rw
    32 2 0:30 /@ / rw - btrfs /dev/sda1 rw
    33 32 0:40 / /net rw - autofs auto.net rw
    """.bytes
  machine = Hardware.read()
  expect machine.is_on_root(site(31, "/run/blueprints"))
  for other in [site(51, "/run/blue/day1"), site(60, "/net/nas"), site(0x820, "/mnt/late")] {
    expect not machine.is_on_system_drive(other)
  }
}

test "a mount point's name needn't be UTF-8" {
  Fs.files["/proc/self/mountinfo"].extend(concat(["40 32 8:16 / /media/CAM", [0xc9], "RA rw\n"]))
  expect Hardware.read().is_on_root(site(0x801))
}

test "a card's folder is only a part of it, even if it's mounted by itself" {
  Fs.files["/proc/self/mountinfo"].extend("""
    40 32 8:16 / /media/ann/NO\\040NAME rw,nosuid,nodev shared:7 - exfat /dev/sdb rw,fmask=0022
    41 32 8:16 /DCIM /mnt/stills rw,relatime - exfat /dev/sdb rw,fmask=0022
    42 32 8:32 / /home rw,relatime shared:9 - ext4 /dev/sdc rw
    """)
  machine = Hardware.read()
  expect not machine.is_part_of_card(0x810, "/media/ann/NO NAME")
  expect machine.is_part_of_card(0x810, each("/media/ann/NO NAME/DCIM", "/mnt/stills"))
  expect not machine.is_part_of_card(0x820, "/home/ann/dump")
}

expect number_of(0x10301) == "259:1"
expect number_of(0x11032c) == "259:300"

expect is_within("/a", "/a") and is_within("/a/b", "/a") and is_within("/a", "/")
expect not is_within("/ab", "/a") and not is_within("/a", "/a/b")
