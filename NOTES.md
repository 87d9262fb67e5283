# Notes

## Open questions
- **Should a list that hangs only count as damaged?** For now its drive is left out, as only a
  card's files are given another chance. So one such list keeps a whole drive from being read.
- **Should what was read intact on a drive still count once it's left out?** For now it doesn't, so
  three hangs in a row can make a check call an earlier card on that drive lost.

## Rules that must always hold
1. I'm told that a card is safe only when every file on it has verified copies on two different
   physical drives.
2. A copy counts as verified only once it would survive a power cut, and has been read back from
   the drive and found to match the card.
3. No file of mine is ever overwritten or removed, on a drive or on a card. Clips that have the same
   name are both kept.
4. A clip that was recorded as several files stays together on each drive, with its sidecars.
5. If the power fails, no half-written file looks like footage, and running the same command again
   finishes the job. No copy is ever moved, so on drives that are all but full, that second run may
   need another drive.
6. A card is read once, unless no good copy came of that. A slow drive doesn't hold up a fast one.
7. Nothing is written to the system's drive, and no copy there counts, unless I gave that folder
   with `--internal`. A folder on the memory file system at `/run` is never used.
8. A card is copied once however often I name it, and two cards that only look alike are both
   copied.
9. No more is planned for a file system than it has room for.
10. A card is protected only when every clip has just been read back whole from two physical drives,
    matching the card's hashes.
11. Damage never spreads: a repair keeps only copies that match the list, and overwrites or removes
    nothing of mine.
12. A check changes nothing. Neither `--check` nor `--repair` ever says `SAFE TO REUSE`.
13. A saved report is whole, and is exactly its run's report.
14. Saving a report never changes or delays a verdict.
15. A repair never makes a damaged list pass by giving its name to another list.
16. A pause never changes a verdict.

## Other rules
- The drives are a pool, and each clip goes to two. An unidentified one needs the editor's word.
- No option clears a folder below the top of a file system that a camera or a recorder might format:
  FAT, exFAT, UDF, HFS+ or NTFS. That includes a card that was dumped to such a drive.
- A clip is the files in one folder that differ only in their extension, a part number such as
  `_002`, or a frame number. GoPro chapters, Sony's sidecars and proxies, and Canon's numbered parts
  are joined too, and so is all of a `.RDC`, `BDMV`, `BPAV` or `CONTENTS` folder.
- In any folder, a file is of another's clip if, before the extension, its name is the other's
  followed by M or R and two digits, in either case. The other has to be in that folder, and a name
  such as `.DS_Store`, with nothing before its dot, has no sidecars.
- A check or a repair groups a list's files by today's rules, whenever the drive was written. So a
  card whose sidecars an older offload put on other drives is `AT RISK` until it's repaired.
- A file of between 3.5 GB and 4 GiB is taken to continue in the next file of its kind, in the
  same folder or in the next of a run such as `100CANON` and `101CANON`.
- A card's clips stay on one pair of drives, unless spreading them would clear more cards. Cards
  that can be cleared get room first, and a clip gets one copy if it can't have two.
- If a card doesn't fit, other ways to share out the room are searched, up to 10,000 dead ends.
- A card's folder ends in a hash of its files' names, sizes and times. So a card that has gained a
  clip since it was offloaded is copied afresh, to a new folder.
- Hidden files are copied, and empty folders aren't. Copies keep their modification times.
- A card isn't cleared if it's empty, changes during the run, or holds a link, a special file or
  another file system. Nothing is copied from one that can't be listed in full, or of a clip that
  can't be read in full.
- A folder is on the system's drive if it's on the file system at `/`, in any of its subvolumes, or
  is known to share a physical drive with it. Only being in memory at `/run` comes before that as a
  reason to leave it out.
- Another file system that's mounted below `/run`, even one in memory, is a drive like any other.
- `--internal` is like `--trusted` for a folder on the system's drive, and like `--to` for any
  other. Drives are taken in the order `--to`, `--trusted`, `--internal`.
- What's known of an unidentified drive outranks the editor's word. Btrfs is on the drive that it
  was mounted from, its subvolumes are one file system, and a ZFS pool's datasets share its drives.
- A drive is left out, with a message, if it's missing, is in use by another offload, holds a card,
  is inside one, or is on a card's physical drive. That last doesn't apply to a card that was dumped
  to a folder on the root file system.
- Names that lead to one folder are one card, which keeps its first name and place. Each later name
  is left out with a message, and doesn't affect the exit code. A name that can't be opened is
  reported as a card each time.
- Folders on one file system share its room, which is what's free once the last of them is opened.
  Copies that are already in any of them count.
- A failed copy's room is used again, unless its drive stopped answering or its files couldn't be
  removed.
- A drive is slow once it has kept another of a clip's drives waiting for over 5 seconds, and for
  over half the time. It then gets the rest of that card from verified copies.
- In an offload, a card or a drive that doesn't answer a call in 5 minutes has failed, for that
  card. No copying starts until every card is listed and every drive is opened, or has failed.
- Time doesn't count toward those 5 seconds or 5 minutes while the program is suspended, or is held
  up by a stopped terminal or a rename. Up to two seconds of each pause can go unnoticed.
- A drive gets one try at a clip in each run. If it stops answering while naming a clip's files, or
  fails then and again while undoing that, the report says that it may hold only part of the clip.
- The report says the same of a part that an earlier run left, if this one can't finish it.
- If a clip's naming fails, only the program's own, unchanged files are taken back.
- `.offload-unfinished` on a drive is the program's, and is emptied at the start and end of an
  offload or a repair.
- A card gets no list if it has any problem in its listing, or gains or changes a file in the run.
- Room is set aside for the lists of the cards that will be cleared or protected, unless that would
  clear fewer. Any other list gets what room is left.
- A drive gets one try at a list in each run. The copies are looked at again afterward, so those on
  a drive that has stopped answering altogether don't count.
- A list holds paths as their raw bytes, and is sorted by those. It's damaged if it's empty, can't
  be read, or differs in any byte from what an offload would write for its files.
- A list covers the folders, on any of the drives, that have its own id, such as `ca82e0ef` or
  `ca82e0ef-2`. What comes before that can differ, as a card may be mounted under another name.
- The first list found is on the first drive that has one, and first there by its card's name.
- In a check, a file is also `damaged` if it's a link, a folder or on another file system. Only a
  card that shares the folder can have an intact copy in it.
- A lost file is grouped by the size of its largest damaged copy. With none, it isn't taken to
  continue in the next file.
- A drive's hangs are in a row unless a file was read there between them, even if they're of
  different cards. A file that's absent or gives an error doesn't end the row.
- A repair reads a file again for its report only if it's new, has changed, couldn't be read, or is
  of a clip whose copying had a setback.
- Checks can share a drive with each other, but not with an offload or a repair.
- A repair still copies from a drive that it can't write to. A drive that hangs while it's being
  given a copy gets no more copies of any card, but is still copied from.
- A file that hangs while a repair copies from it costs what it would in a check. The report then
  goes by a new reading, so a file that answers by then isn't `damaged`.
- A repair finishes an undamaged part of a clip, even if the clip has two copies elsewhere. It gives
  a list to each drive that has an intact file of the card, even of one that's lost.
- Anything at the top of a drive whose name ends in `.xxh64` can be a damaged list, unless the name
  begins with `._`. A whole list that isn't named after a card's folder is neither damaged nor usable.
- A repair treats a list that it couldn't read, on a drive that's left out, as damaged when it
  chooses a name for another.
- A report's room is what's free on its file system when its turn comes, once the drive's unfinished
  files are removed. Folders on one file system take turns, in the drives' order.
- A repair's report isn't saved on a drive that its last check left out. Any other drive that was
  opened gets one try, even if it has failed for a card.
