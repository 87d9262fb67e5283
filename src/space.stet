// Keeps account of the drives' room, which all the cards of a run share.
import ./drives { Drive }
import ./hardware { Medium }
import ./planning { Need }

// The room on each file system that hasn't been promised to a clip of any card. `media` and
// `file_systems` have an item for each drive, and the latter's are positions in `room`.
pub type Space { media: List<Medium>, file_systems: List<Size>, room: List<Size> }

pub shared port Room = Space { assign, set_aside, release }

pub fn Space.new(drives: [Drive]) -> Space {
  // Drives share their room just if they're on one file system, and it's what one of them found.
  claim result.file_systems.size == drives.size and every index, drive in drives {
    every at, other in drives {
      (result.file_systems[index] == result.file_systems[at])
        == (drive.file_system == other.file_system)
    }
      and any other in drives {
        other.file_system == drive.file_system
          and result.room.get(result.file_systems[index]) == other.room
      }
  }

  // The latest measure counts, since opening a drive frees the room of its unfinished files.
  var room = Map<Text, Size>()
  for drive in drives {
    invariant every number, bytes in room {
      any other in drives { other.file_system == number and other.room == bytes }
    }

    room[drive.file_system] = drive.room
  }

  numbers = room.keys()
  Space {
    media: drives.map(drive => drive.medium),
    file_systems: drives.map(
      drive => numbers.find(drive.file_system) else panic("it was just added")
    ),
    room: room.values(),
  }
}

pub fn Space.assign(edit self, needs: [List<Need>]) -> List<List<List<Size>>> {
  claim planning.is_accounted_for(needs, result, @file_systems, old @room, @room)

  plan = planning.assign(needs, @media, @file_systems, @room)
  (targets, room) = (copy plan.targets, copy plan.room)
  @room = room
  targets
}

// Returns false if there isn't that much room.
pub fn Space.set_aside(edit self, drive: Size, bytes: Size) -> Bool {
  edit room = @room[@file_systems[drive]]
  if bytes > room { return false }
  room -= bytes
  true
}

pub fn Space.release(edit self, drive: Size, bytes: Size) { @room[@file_systems[drive]] += bytes }

// A file takes whole blocks, and one more is allowed for its name and its folders.
pub fn room_for(size: Size, block_size: Size) -> Size { size.round_up(block_size) + block_size }
