# offload

Copies a day's camera cards to several drives at once, and says when each card is safe to reuse.
That's when every file on it has been read back, and found right, on two different physical drives.
It runs on Linux, and needs GNU `dd`.

    stet release -o out/offload
    out/offload /media/A001 /media/B001 --to /mnt/red --to /mnt/blue --to /mnt/green

Each card's location list and verdict are printed as soon as that card is done:

    Card /media/A001
      DCIM/GH010042.MP4 (10 bytes, xxh64 72bde46ae1a2f3ef)
      DCIM/GH020042.MP4 (8 bytes, xxh64 b51102faa118defb)
        in /mnt/red/A001_ca82e0ef
        in /mnt/blue/A001_ca82e0ef
    SAFE TO REUSE /media/A001: 2 files verified on two physical drives

Any other card gets `DO NOT ERASE`, with the reason. The exit code is 0 if every card is cleared, 1
if one isn't, 2 if nothing could be started, and 3 if part of the report was lost.

- **After a power cut, run the same command again.** It verifies what's there against the card, and
  copies the rest. Until then a drive may hold only some of a clip's files, though each is whole.
- Each clip goes to two of the drives, from one reading of the card. A drive that fails is made up
  for, and a slow one catches up, from a verified copy.
- A card gets its own folder on a drive, with the card's layout inside. If another file has one of a
  clip's names there, the whole clip goes to a second folder, ending in `~2`.
- Two partitions of one drive count as one. If Linux can't say what a folder is stored on, as with a
  network share, Btrfs or ZFS, give it with `--trusted` in place of `--to`. That's your word that
  it's a physical drive of its own.

## How sure it is
**Proved:**
- A card is judged safe exactly when it was listed without a problem, isn't empty, and each of its
  files has two recorded copies that share no physical drive. So losing any one drive loses no file.
  Listing the card, finding what each folder is stored on, and printing the verdict are only tested.
- A clip's files get their real names only after each has been read back and has given the expected
  hash. Each is synced, and dropped from memory by `dd`, before it's read back. The hashing is only
  tested, and nothing is proved about `dd`.
- The program only writes to files that it has just made in `.offload-unfinished` on a drive, only
  removes from there, and never renames onto a name that's taken. That it moves none of your files
  is only tested.

**Checked at run time:** a copy is recorded only if its hashes are the card's, and no file can be
changed outside the drives that you name.

**Only tested:** that clips are recognized, stay together and go where there's room, that a card is
read once, that a slow drive catches up, and that copies survive kills, power cuts and failing
disks, which are simulated.

**Not checked:** a card reader that returns wrong bytes on its one reading, a drive that answers
from its own cache, and damage that a power cut does to a file system with no journal. So check an
exFAT drive after a power cut, before you run the command again.
