# Notes
There are no open questions. Each exception below is described under "Limits" in README.md.

## Rules that must always hold
1. I'm told that a card is safe only when every file on it has verified copies on two different
   physical drives. A copy is verified only once it would survive a power cut, and has been read
   back from the drive and found to match the card.
2. A card is protected only when every clip has just been read back whole from two physical drives,
   matching the card's hashes.
3. No file of mine is ever overwritten or removed, on a drive or on a card. Clips that have the same
   name are both kept.
4. A clip that was recorded as several files stays together on each drive, with its sidecars. The
   exceptions are the clips that aren't recognized as one, and a part in `~2` that's passed over.
5. If the power fails, no half-written file looks like footage, and running the same command again
   finishes the job. The exceptions are drives that are all but full, and that part in `~2`.
6. A card is read once, unless no good copy came of that.
7. A slow drive doesn't hold up a fast one. The exception is a drive that's slow to rename files.
8. Nothing is written to the system's drive, and no copy there counts, unless I gave that folder
   with `--internal`. A folder on the memory file system at `/run` is never used.
9. A card is copied once however often I name it, and two cards that only look alike are both
   copied.
10. No more is planned for a file system than it has room for.
11. A repair never spreads or hides damage. It keeps only copies that match the list, and never
    makes a damaged list pass by giving its name to another list.
12. A check changes nothing. Neither `--check` nor `--repair` ever says `SAFE TO REUSE`.
13. A saved report is whole and is exactly its run's report, and saving it never changes or delays a
    verdict.
14. A pause never changes a verdict.

## Other rules
### Cards
- No option clears a folder below the top of a file system that a camera or a recorder might format:
  FAT, exFAT, UDF, HFS+ or NTFS. That includes a card that was dumped to such a drive.
- A card that changes during the run, or holds a link, a special file or another file system, isn't
  cleared. An empty one isn't either. A card gets no list if its listing has any problem, or if it
  gains or changes a file in the run.
- Hidden files are copied, and empty folders aren't. Copies keep their modification times. Nothing
  is copied of a clip that can't be read in full.
- Names that lead to one folder are one card, which keeps its first name and place. Each later name
  is left out with a message, and doesn't affect the exit code. A name that can't be opened is
  reported as a card each time.
- A card's folder ends in a hash of its files' names, sizes and times. So a card that has gained a
  clip since it was offloaded is copied afresh, to a new folder.

### Clips
- A clip is the files in one folder that differ only in their extension, a part number such as
  `_002`, or a frame number. The exceptions are TIFF frames, and frames in a folder such as `Clip`
  or `Proxy`. GoPro chapters, Sony's proxies and Canon's numbered parts are joined too, and so is
  all of a `.RDC`, `BDMV`, `BPAV` or `CONTENTS` folder.
- A sidecar is of its file's clip. That's any file whose name, before the extension, is that of
  another in its folder followed by M or R and two digits, in either case. A name such as
  `.DS_Store`, with nothing before its dot, has no sidecars.
- A file of between 3.5 GB and 4 GiB is taken to continue in the next file of its kind, in the same
  folder or in the next of a run such as `100CANON` and `101CANON`. The exception is a next folder
  that has a `._` file.
- A check or a repair groups a list's files by today's rules, so a card whose sidecars an older
  offload put on other drives is `AT RISK` until it's repaired. A lost file has the size of its
  largest damaged copy. With none, it isn't taken to continue in the next file.

### Drives
- Drives are taken in the order `--to`, `--trusted`, `--internal`. `--internal` is like `--trusted`
  for a folder on the system's drive, and like `--to` for any other.
- A folder is on the system's drive if it's on the file system at `/`, in any of its subvolumes, or
  is known to share a physical drive with it. Only being in memory at `/run` comes before that as a
  reason to leave it out, and that doesn't cover another file system that's mounted below `/run`.
- What's known of an unidentified drive outranks the editor's word. Btrfs is on the drive that it
  was mounted from, its subvolumes are one file system, and a ZFS pool's datasets share its drives.
- A drive is left out, with a message, if it's missing, is in use by another run, holds a card, is
  inside one, or is on a card's physical drive. That last doesn't apply to a card that was dumped to
  a folder on the root file system. Only checks can share a drive with each other.
- `.offload-unfinished` on a drive is the program's, and is emptied at the start and end of an
  offload or a repair.

### Room
- A card's clips stay on one pair of drives, unless spreading them would clear more cards. The
  exception is that they can be dealt in turn to two spare drives. Cards that can be cleared get
  room first, and a clip gets one copy if it can't have two. If a card doesn't fit, other ways to
  share out the room are searched, up to 10,000 dead ends.
- The room that folders on one file system share is what's free once the last of them is opened.
  Copies that are already in any of them count. A failed copy's room is used again, unless its drive
  hung or its files couldn't be removed.
- Room is set aside for the lists of the cards that will be cleared or protected, unless that would
  clear fewer. Any other list gets what room is left.
- A report's room is what's free on its file system when its turn comes, once the drive's unfinished
  files are removed. Folders on one file system take turns, in the drives' order.

### Failures, slow drives and hangs
- In each run, a drive gets one try at each clip, at each list and at the report. It gets the report
  even if it has failed for a card, but not if a repair's last check left it out.
- If a clip's naming fails, only the program's own, unchanged files are taken back. The report says
  that a drive may hold only part of a clip if it hung during the naming, if the taking back failed
  too, or if an earlier run left a part that this one can't finish. The exception is a part in `~2`
  that's passed over.
- A drive is slow once it has kept another of a clip's drives waiting for over 5 seconds, and for
  over half the time. It then gets the rest of that card from verified copies.
- Time doesn't count toward those 5 seconds, or a hang's 5 minutes, while the program is suspended
  or is held up by a stopped terminal or a rename. Up to two seconds of each pause can go unnoticed.
- In an offload, a card or a drive that hangs has failed for that card, though a `dd` that hangs
  only fails its clip. The copies are looked at again after the lists are written, so those on a
  drive that has stopped answering by then don't count. No copying starts until every card is listed
  and every drive is opened, or has failed.
- In a check or a repair, a drive's hangs are in a row unless a file was read there between them,
  even if they're of different cards. A file that's absent or gives an error doesn't end the row. A
  file that hangs while a repair copies from it costs what it would in a check.
- A repair still copies from a drive that it can't write to, and from one that hangs while it's
  being given a copy. That one gets no more copies of any card.

### Lists, checks and repairs
- A list holds paths as their raw bytes, and is sorted by those. Anything at the top of a drive
  whose name ends in `.xxh64`, and doesn't begin with `._`, is a damaged list if it's empty, can't
  be read, has a path that leads outside the card's folder, or differs in any byte from what an
  offload would write for its files. A whole list that isn't named after a card's folder is neither
  damaged nor usable.
- A list covers the folders, on any of the drives, that have its own id, such as `ca82e0ef` or
  `ca82e0ef-2`. What comes before that can differ, as a card may be mounted under another name. The
  first list found is on the first drive that has one, and first there by its card's name.
- In a check, a file is also `damaged` if it's a link, a folder or on another file system. Only a
  card that shares the folder can have an intact copy in it.
- A repair finishes an undamaged part of a clip, even if the clip has two copies elsewhere. The
  exception is a part in `~2` that's passed over.
- A repair gives a list to each drive that has an intact file of the card, even of one that's lost.
  When it chooses the name, a list that it couldn't read, on a drive that's left out, counts as
  damaged.
- A repair reads a file again for its report only if it's new, has changed, couldn't be read, or is
  of a clip whose copying had a setback. So a file that hung, but answers by then, isn't `damaged`.
