import system

// For the tests of modules that only keep readings, and so need no drive.
pub fn made_up_reading(medium: Medium, path: Str, digest: Digest, size: Size) -> Reading {
  modified = system.FileTime.from_seconds(0)
  stat = io.Stat { kind: :file, size, modified, device: 0, inode: 0 }
  Reading { medium, path, digest, stat }
}
