# offload

`offload` is for a film editor who has to empty the day's camera cards before the crew needs them
back. It copies the cards to several drives at once, and says when each card is safe to reuse. That
is when every file on it has been read back, and found right, on two different physical drives.
Once the cards are erased, it can check and repair the drives.

It runs on Linux, and needs GNU `dd`. Build it with `stet release -o out/offload`.

## Try it
You need no camera and no spare drive. Here a folder stands in for a card, the system's own drive
for one drive, and memory for another. Never trust memory with real footage.

    PATH=$PWD/out:$PATH
    mkdir -p /var/tmp/demo/A001/DCIM /var/tmp/demo/red /dev/shm/blue
    cd /var/tmp/demo
    printf 'first half' > A001/DCIM/GH010042.MP4
    printf 'the rest' > A001/DCIM/GH020042.MP4
    touch -d 2027-01-08T09:00Z A001/DCIM/*
    offload A001 --internal red --trusted /dev/shm/blue

It tells of its progress on standard error, and prints where each clip went, and a verdict:

    Card A001
      DCIM/GH010042.MP4 (10 bytes, xxh64 72bde46ae1a2f3ef)
      DCIM/GH020042.MP4 (8 bytes, xxh64 b51102faa118defb)
        in /dev/shm/blue/A001_6837dc2e (a separate drive on your word)
        in red/A001_6837dc2e
    SAFE TO REUSE A001: 2 files verified on two physical drives
    Cleared 1 of 1 card.

Now damage a copy, and check the drives:

    echo oops > red/A001_6837dc2e/DCIM/GH010042.MP4
    offload --check --internal red --trusted /dev/shm/blue

The check finds the damage:

    Card A001_6837dc2e
      DCIM/GH010042.MP4
      DCIM/GH020042.MP4
        in /dev/shm/blue/A001_6837dc2e (a separate drive on your word)
        damaged: red/A001_6837dc2e/DCIM/GH010042.MP4
        MISSING: a second copy
    AT RISK A001_6837dc2e: 2 of 2 files not verified on two physical drives
    Protected 0 of 1 card.

A repair copies the clip again, and ends with `Protected 1 of 1 card.` Then you can clean up.

    offload --repair --internal red --trusted /dev/shm/blue
    cd && rm -r /var/tmp/demo /dev/shm/blue

## Offloading cards
Name the top folder of each card, and give a folder on each drive with `--to`:

    offload /media/A001 /media/B001 --to /mnt/red --to /mnt/blue --to /mnt/green

Each card's verdict is printed as soon as that card is done. A card that isn't `SAFE TO REUSE` gets
`DO NOT ERASE`, with the reason. The exit code is 0 if every card is cleared, 1 if one isn't, 2 if
nothing could be started, and 3 if part of the report couldn't be printed.

- **Give the top of each card.** A folder on a card, such as `DCIM`, is copied but never cleared. A
  card that you name twice is copied once.
- **Each clip goes to two of the drives,** from one reading of the card. A drive that fails is made
  up for, and a slow one catches up, from a verified copy. Two partitions of one drive count as one
  drive, and folders on one file system share its room.
- **A card gets its own folder on a drive,** with the card's layout inside. If another file has one
  of a clip's names there, the whole clip goes to a second folder, whose name ends in `~2`.
- **Use `--trusted` in place of `--to`** if Linux can't say what a folder is stored on, as with a
  network share, Btrfs or ZFS. That is your word that it's a physical drive of its own.
- **Use `--internal` for a folder on the system's drive.** Such a folder is otherwise left out,
  since it may be the mount point of a drive that isn't mounted. A folder on the memory file system
  at `/run` is always left out.
- **After a power cut, run the same command again.** It verifies what's there against the card, and
  copies the rest. Until then a drive may hold only some of a clip's files, though each is whole.
- **You can pause a run,** with Ctrl-Z or Ctrl-S, for as long as you like. A card or a drive has
  hung once it hasn't answered for 5 minutes, but a pause doesn't count toward that.

## Checking and repairing the drives
Once every file of a card has a verified copy, each drive with any of them gets the whole card's
list of hashes. It lies beside the card's folder, as `A001_ca82e0ef.xxh64`, or as
`A001_ca82e0ef.2.xxh64` if that name is taken. A list that can't be written earns a message, and
changes no verdict.

    offload --check --to /mnt/red --to /mnt/blue
    offload --repair --to /mnt/red --to /mnt/blue --to /mnt/new

`--check` reads every listed file back from all the drives at once. It changes nothing, and works on
read-only drives. It calls a copy's file `damaged` if it's wrong or can't be read, and `absent` if
it's missing from a folder that has another of its clip's files.

A card is `PROTECTED` if every clip is whole on two physical drives, `LOST` if a file is intact
nowhere, and otherwise `AT RISK`. A card's folder that has no usable list is `UNCHECKED`. The exit
code is 0 if there's a card, all are protected, nothing is unchecked, no drive was left out and each
damaged list has a usable one of its name. Otherwise it's 1, or 2 and 3 as for an offload.

- **`--repair`** checks, makes up the missing copies and lists, and reports like a check of the
  result. It may piece a clip together from several places, but copies nothing of a clip with a lost
  file. Damaged files stay, so their clip goes to the next folder or to another drive. After a power
  cut, run it again.
- **A file that hangs** is `damaged`, and the drive's next file is still tried. After two hangs in a
  row, the rest of that card's files there are `damaged`, and after a third the drive is left out.
- **A drive that has hung for a card** gets no new copy of that card in that run. Its files that
  were read intact still count, and can be copied from. A drive that's left out gets no copies.
- **A damaged list** is ignored, with a message on standard error. A repair never removes one, and
  never saves a list under a name that only damaged lists have on the drives that you give. It takes
  the next free name, so the exit code stays 1 until you've dealt with the damaged list.

## Saving the report on the drives
With `--report day1.txt`, an offload or a repair ends by saving its standard output, or what it
would have printed, in each folder that wasn't left out. The name has to end in `.txt`, and can't
have a `/`. The file is synced and read back, and standard error says
`report saved as /mnt/red/day1.txt`.

- **No file is replaced,** not even an earlier report. Each drive uses the first of `day1.txt`,
  `day1.2.txt`, `day1.3.txt` and so on that's free or already holds this very report. So one run's
  report can have different names on two drives.
- **A report only gets the room that footage and lists leave.** One that can't be saved earns
  `report not saved`, with the drive and the reason, and the exit code doesn't change.

## Limits
### Some clips are split
Clips are judged by names and sizes, within one card. These count as several clips, so they may go
to different drives, and a drive that's short of room may get only some of them:
- A take that spans two cards is split, and so are a sound take's separate tracks.
- A sequence of frames is split if it's TIFF, or if its folder is named `Clip`, `Proxy`, `Sub` or
  `THMBNL`.
- A 360° take that has a file for each lens is split.
- A long take that runs on into the camera's next folder is split if a Mac has left a `._` file of
  the same kind there.

### Intact footage can be called `LOST`
Don't discard a drive on that word if standard error says that it `stopped answering`.
- After two hangs in a row, the rest of a card's files are called `damaged` without being read.
- One list that hangs gets its whole drive left out.
- Nothing on a drive that's left out counts, not even files that had been read intact.

### A check can miss a card
- **A check looks only at the top of each folder,** so give it the same folders as the offload had.
  A card with no list there can't be checked, and one with no folder there either isn't missed.
- **A check can exit 0 despite a renamed card.** A card's folder is any whose name ends like
  `_ca82e0ef`, `_ca82e0ef-2` or `_ca82e0ef~2`, so one that you've renamed to end otherwise isn't
  seen. It's `UNCHECKED` if no usable list on any of the drives has that ending, less any `~2`. So a
  folder of your own, such as `Edit_20270108`, is `UNCHECKED` too.
- **A check can exit 0 despite a look-alike card that has no list.** Cards look alike if their files
  have the same names, sizes and times. That card's intact files are called the other's `damaged`
  ones, so don't delete them on that word alone.
- **A damaged list is excused by name alone.** The usable list of its name might be a look-alike's,
  since an offload can still take that name on a drive where it's free. The right list under another
  name doesn't excuse it. A file of your own that ends in `.xxh64` can be taken for a damaged list.

### One fault can stop a whole card
- A folder that you can't read, even an empty `lost+found`, stops all of its card from being copied.
  So does anything else that keeps a card from being listed in full.
- A bad sector on a card leaves it without a list. Its other clips are copied and verified, but they
  can't be checked or repaired.
- One lost file stops the repair of a whole AVCHD card, since all of `BDMV` is one clip.

### Copying has some rough edges
- A drive that's slow to rename files holds up the other drives and cards. One that hangs while it
  renames or closes a file holds up the whole run, so stop the run and start again without it.
- A part of a clip in `~2` is passed over if the first folder has become free again. The whole clip
  is copied to the first folder, and the part is left as it is.
- When a card needs a spare drive and there are two, its clips can be dealt to them in turn, though
  either could hold them all.
- No copy is ever moved, so if the drives are all but full, a run after a power cut may need one
  more drive.
- If you rename a drive's folder during a run, the report gives its old name.

### Some things can't be seen
- The program can't tell if a card reader returns wrong bytes on its one reading. To check a reader,
  take the card out and put it back before a second run, or Linux may answer from memory.
- It can't see what a power cut does to a file system with no journal. So check an exFAT drive after
  a power cut, before you run the command again.
- It doesn't notice a drive that answers from its own cache, a change that keeps a file's size and
  time once it's been read, or a change to a copy during the card's last listing or after a check
  has read it.
- It doesn't know that these share the system's drive: a disk image that's stored there, a partition
  beside a ZFS or overlay root, and the further drives of a Btrfs that spans several.

## What is proved, and what is only tested
`stet prove` proves the following of the calls that the program makes. It assumes that Linux does
what they ask, and that nobody changes a file between a look at it and the next call.
- **A card is called safe** exactly when its listing is unchanged, has no problem and isn't empty,
  and each file has two verified copies that share no physical drive. An offload exits with 0
  exactly when every card is cleared and the whole report was printed.
- **An offload's verified copy** was synced and read back from that drive, gave the hashes that it
  had on the card, and has its final names.
- **Your files stay as they are.** The program only makes and removes files in
  `.offload-unfinished`. It moves one out only once it has been read back, never onto a name that's
  taken, and moves one back only if it's that same file.
- **A card is called protected** only if each listed file is in a clip that was read back whole in
  this run, with the listed hashes, on two drives that share no physical drive. A check or a repair
  exits with 0 only if it found a card, protected them all, and found nothing else in doubt.
- **A check changes nothing,** and neither a check nor a repair prints a line that begins `SAFE`.
- **A repair names a new copy** only once it has been read back with the listed hashes. It saves no
  list under a name that its check found only on damaged lists.
- **Each file of a card is in exactly one clip,** with its sidecars. A plan gives a drive whole
  clips and sets aside their room, and a clip's files get their names in one folder.
- **A folder that's found to be on the system's drive** isn't used without `--internal`.
- **No verdict waits for a saved report.**

Two things are checked each time that they happen, and not proved: a plan takes no more room than
there is, and a copy is recorded only if it has its clip's hashes.

The proofs go step by step, and that each step is handed the right thing is in places only tested:
that a card is judged by its own copies, that clips are copied as they were grouped, and that a
repair copies by the hashes that its check took from the list. Nothing is proved about `dd`, which
drops a file from memory so that it's read from the drive. These are also **only tested:**
- Tests show that a card ever gets cleared, protected or repaired.
- They cover the hash, listing a card, reading the cameras' names for clips, finding the physical
  drives, measuring room, finding lists and folders, the report's other lines, and the contents and
  names of lists and saved reports.
- They show that one reading feeds both copies, that a slow drive catches up, that a copy which
  changes later stops counting, and that a repair reads a file again if it has changed.
- They simulate kills, power cuts, failing disks, read-only drives, hangs and pauses, and they
  compare a check and a repair with a plain model. `slow/pause.sh` makes real pauses.

`stet prove --list-claims` prints every claim in full.
