# offload

Copies a day's camera cards to several drives at once, and says when each card is safe to reuse.
That's when every file on it has been read back, and found right, on two different physical drives.
Once the cards are erased, it can check and repair the drives. It runs on Linux, and needs GNU `dd`.

    stet release -o out/offload
    out/offload /media/A001 /media/B001 --to /mnt/red --to /mnt/blue --to /mnt/green

Each card's location list and verdict are printed as soon as that card is done:

    Card /media/A001
      DCIM/GH010042.MP4 (10 bytes, xxh64 72bde46ae1a2f3ef)
      DCIM/GH020042.MP4 (8 bytes, xxh64 b51102faa118defb)
        in /mnt/red/A001_ca82e0ef
        in /mnt/blue/A001_ca82e0ef
    SAFE TO REUSE /media/A001: 2 files verified on two physical drives

Any other card gets `DO NOT ERASE`, with the reason. The exit code is 0 if every card is cleared, 1
if one isn't, 2 if nothing could be started, and 3 if part of the report couldn't be printed.

- **After a power cut, run the same command again.** It verifies what's there against the card, and
  copies the rest. Until then a drive may hold only some of a clip's files, though each is whole.
  No copy is ever moved, so if the drives are all but full, you may need to add another.
- **You can pause a run,** with Ctrl-Z or Ctrl-S, for as long as you like. A card or a drive is
  given up on once it hasn't answered for 5 minutes, but a pause doesn't count toward that.
- **The system's drive counts only if you ask,** since the mount point of a drive that isn't mounted
  is a folder there. Such a folder is left out, unless you give it with `--internal` in place of
  `--to` or `--trusted`. A folder on the memory file system at `/run` is always left out.
- **Give the top of each card.** A folder on a card, such as `DCIM`, is copied but never cleared.
- Each clip goes to two of the drives, from one reading of the card. A drive that fails is made up
  for, and a slow one catches up, from a verified copy.
- A card gets its own folder on a drive, with the card's layout inside. If another file has one of a
  clip's names there, the whole clip goes to a second folder, ending in `~2`.
- Two partitions of one drive count as one. If Linux can't say what a folder is stored on, as with a
  network share, Btrfs or ZFS, give it with `--trusted` in place of `--to`. That's your word that
  it's a physical drive of its own.
- A card that you name twice is copied once. Folders on one file system share its room.
- Clips are judged by names and sizes, within one card. So a take that spans two cards, or a sound
  take's separate tracks, count as separate clips, and may go to different drives.

## Checking and repairing the drives
Once every file of a card has a verified copy, each drive with any of them gets the whole card's
list of hashes. It lies beside the card's folder, as `A001_ca82e0ef.xxh64`, or
`A001_ca82e0ef.2.xxh64` if that name is taken. A list that can't be written earns a message, and
changes no verdict.

    out/offload --check --to /mnt/red --to /mnt/blue
    out/offload --repair --to /mnt/red --to /mnt/blue --to /mnt/new

`--check` reads every listed file back from all the drives at once. It changes nothing, and works on
read-only drives.

    Card A001_ca82e0ef
      GH010042.MP4
      GH020042.MP4
        in /mnt/red/A001_ca82e0ef
        damaged: /mnt/blue/A001_ca82e0ef/GH010042.MP4
        absent: /mnt/blue/A001_ca82e0ef/GH020042.MP4
        MISSING: a second copy
    AT RISK A001_ca82e0ef: 2 of 2 files not verified on two physical drives
    UNCHECKED /mnt/red/B001_5d0f3a9c: it has no usable list
    Protected 0 of 1 card.

A card is `PROTECTED` if every clip is whole on two physical drives, `LOST` if a file is intact
nowhere, and otherwise `AT RISK`. The exit code is 0 if there's a card, all are protected, nothing
is unchecked, no drive was left out and each damaged list has a usable one of its name. Otherwise
it's 1, or 2 and 3 as for an offload.

- **`--repair`** checks, makes up the missing copies and lists, and reports like a check of the
  result. It may piece a clip together from several places, but copies nothing of a clip with a lost
  file. Damaged files stay, so their clip goes to the next folder or to another drive. After a power
  cut, run it again.
- **A file that hangs** for 5 minutes is `damaged`, and the drive's next file is still tried. After
  two hangs in a row, the rest of that card's files there are `damaged`, and after a third the drive
  is left out. **So files can be called lost without having been read.** Don't discard a drive on
  that word, if standard error says that it `stopped answering`.
- **A drive that has hung for a card** gets no new copy of that card in that run. Its files that were
  read intact still count, and can be copied from. A drive that's left out gets no copies at all.
- **Card folders are judged by name.** One is any folder at the top of a drive whose name ends like
  `_ca82e0ef`, `_ca82e0ef-2` or `_ca82e0ef~2`. It's `UNCHECKED` if no usable list on any of the
  drives has that ending, less any `~2`, as after an older offload. So a folder of your own such as
  `Edit_20270108` is `UNCHECKED` too, and a card's folder that you've renamed to end otherwise isn't
  seen at all.
- **A damaged list** is ignored, with a message on standard error, and the exit code isn't 0 unless
  one of the drives that you give has a usable list of the same file name. **That goes by name
  alone.** The usable list might be that of another card which looks alike, and the right list under
  another name, such as `A001_ca82e0ef.2.xxh64`, doesn't count. A file of your own that ends in
  `.xxh64`, at the top of a drive, can be taken for a damaged list too. A repair never removes one.
- **A repair never saves a list under a name that only damaged lists have** on the drives that you
  give. It takes the next free name, so the exit code stays 1 until you've dealt with the damaged
  list. **An offload can still take such a name,** on a drive where it's free, and the damaged list
  then passes.
- A card with no list on the drives that you give can't be checked, and one with no folder there
  either isn't missed.

## Saving the report on the drives

    out/offload /media/A001 --to /mnt/red --to /mnt/blue --report day1.txt

With `--report NAME`, an offload or a repair ends by saving its standard output, or what it would
have printed, as NAME in each folder that wasn't left out. NAME ends in `.txt` and has no `/`. The
file is synced and read back, and standard error says `report saved as /mnt/red/day1.txt`.

- A report only gets the room that footage and lists leave. One that can't be saved earns
  `report not saved`, with the drive and the reason, and the exit code doesn't change.
- **No file is replaced,** even an earlier report. Each drive uses the first of `day1.txt`,
  `day1.2.txt`, `day1.3.txt` and so on that's free or already holds this very report, and
  `report saved as` gives that name. So one run's report can have different names on two drives.

## How sure it is
The proofs are about the calls that the program makes. They take it that Linux does what those calls
ask, and that nobody changes a file in the instant between a look at it and the next call. They
share three gaps:
- They cover the work step by step. That each step is handed the right thing is in places only
  tested: that a card is judged by its own copies and not a look-alike's, that clips are copied as
  they were grouped, and that a repair copies by the hashes that its check took from the list.
- To read a file back, the program syncs it, has `dd` drop it from memory, and hashes all of it. The
  hash itself is only tested, and nothing is proved about `dd`.
- That a card ever gets cleared, protected or repaired is only tested.

**Proved:**
- **The verdict.** A card gets a line that begins `SAFE` exactly when its last listing is the same
  as its first, has no problem and isn't empty, and each file has two verified copies that share no
  physical drive. So losing any one drive loses no file. Apart from `--help`, an offload's exit code
  is 0 exactly when every card is cleared and the whole report was printed. Listing the card, seeing
  that it's the whole card, finding the physical drives beneath a file system, and the report's
  other words are only tested.
- **An offload's verified copy** was read back from that drive's own file system, and each file gave
  the hash that it had on the card. The card's file still had its listed size and time once it was
  read. The copy's files have their final names, and the size and time that they had when they were
  read back. Every folder from the one that you gave down to them was synced. Syncing the folders
  above yours, and that a copy which changes later stops counting, are only tested.
- **Your files stay as they are.** The program only makes and removes files in
  `.offload-unfinished`, and only writes to those that it has just made. It only moves a file out of
  there once it has read it back: footage to its own name in its clip's folder, and a list or a
  report to the top of the drive. It never moves one onto a name that's taken. It moves one back
  only after seeing that it's that same file, unchanged.
- **Lists.** An offload only writes one for a card whose first listing had no problem, when each
  clip has a verified copy. It's named once it has been read back, and then the name is synced. A
  list is only used if it's exactly what would be written for its files, has at least one, and has
  no path that's absolute or uses `..`. What a list says, its format, its name and its room,
  and that every drive gets one, are only tested.
- **A saved report** is the run's whole report, and part of that is proved. The program keeps each
  piece that it prints, or fails to print, just once, and keeps nothing else. The file only gets its
  name once it has been read back as it was written, and then the name is synced. That it holds all
  of those pieces, in the printed order, is only tested. So are which drives get it, its name, its
  room and the messages.
- **No verdict waits for a saved report,** since none is printed once the saving has begun. Saving
  can't turn an exit code into 0, or keep an offload's from being 0. That it changes no other exit
  code, such as a repair's 0, is only tested.
- **A protected card.** A card is `PROTECTED` only if each file in its list is in a clip that has
  two copies which share no physical drive. Each copy is the whole clip in one folder, read back in
  this run with the listed hashes. The other verdicts and lines, and that a repair reads a file
  again if it has changed, are only tested.
- **A check or a repair exits 0** only if there's a card, all are protected, no folder was found
  unchecked, every drive was opened, each list that was found damaged has a usable one of its name,
  and the report was printed. Finding the lists and the folders, and noticing a drive that fails
  midway, are only tested. Exit 0 only speaks for cards that have a usable list: one that has none
  can hide behind a card that looks alike.
- **A damaged list keeps its name.** A repair saves no list under the name of one that its check
  found damaged, unless it found a usable one of that name too. That it takes the next free name,
  and avoids the names on a drive that's left out, are only tested.
- **A check changes nothing.** It opens no drive for writing, and only reads, syncs and runs `dd`
  once they're open. No line of a check's or a repair's report begins `SAFE`.
- **Damage doesn't spread.** A repair's new copy of a clip only gets its final names once all of its
  files have been read back with the listed hashes.
- **A clip stays together,** in three steps:
  - Each file of a card is in exactly one clip. Files are in the same clip if they differ only in
    their extension, if one is the other's sidecar (in its folder, and with its name followed by M
    or R and two digits), if the rules for cameras give them the same clip name, or if one is the
    next of its kind after a file that's at FAT's limit. Reading the names, the rules for cameras,
    which files are of one kind and that other files stay apart are only tested, and they miss some
    clips (REVIEWS.md).
  - A plan gives a drive whole clips, and sets aside the room for each. Folders on one file system
    share that room. Telling which folders those are, measuring what's free and what's needed,
    finding a fit and giving room back are only tested.
  - When a clip's files get their final names on a drive, all are in the same folder for the card.
    After a failure the names are taken back, or else the failure says that they may not have been.
    That the report passes this on is only tested. A kill or a power cut can still leave a part, and
    that the next run finishes it is only tested.
- **The system's drive.** A folder that's found to be on it is never locked, emptied of unfinished
  files or given copies, unless you gave it with `--internal`. One that's found to be in memory at
  `/run` is never used. Every folder is looked at first. Recognizing those two is only tested, with
  simulated ext4, LVM, Btrfs, LUKS, ZFS and overlay roots.
- **Each card once.** No two cards that are offloaded were found at the same real path on the same
  device. A name is only dropped if one that's kept has its device, and its real path or its inode.
  That a second mount of a folder is the same card, and that the first name is kept, are only
  tested.
- **The card isn't read again** to make up a missing copy, if the clip still has one that this run
  has verified when that copying begins.

**Checked at run time:** a copy is recorded only if it's of that clip and its hashes are the card's,
a plan never takes more room than a file system has, a card's folder is never `.offload-unfinished`,
and the program's own calls change no file outside the drives that you name.

**Only tested:** that one reading feeds both copies, that a slow drive catches up, that a drive on a
card is left out, that one which hangs is given up on, that a pause changes no verdict, and that
copies survive kills, power cuts and failing disks, after which a second run finishes the job
(NOTES.md has a limit on that). Those failures are simulated, with one card and with three that
compete for room, with a file of several chunks, during a catch-up, while a report is saved, and in
a check and a repair. Those two are also compared with a plain model, on drives with generated
damage. So is a check or a repair in which any of eight files hang. Read-only drives and hangs are
only simulated. Pauses are simulated before each file operation, and slow/pause.sh makes real ones.

**Not checked:** a card reader that returns wrong bytes on its one reading, a drive that answers
from its own cache, a change to a file that keeps its size and time once it's been read, a change to
a copy during the card's last listing or after a check has read it, and damage that a power cut does
to a file system with no journal. So check an exFAT drive after a power cut, before you run the
command again. To check a reader, take the card out and put it back before a second run, or Linux
may answer from memory.

**Not known to share the system's drive:** a disk image that's stored there, a partition beside a
ZFS or overlay root, and the further drives of a Btrfs that spans several.

**Not given up on:** a drive that hangs in the middle of renaming or closing a file holds up the
whole run until it answers. Stop the run, and start it again without that drive.
