# Reviews
Since dealt with: the first review's bugs 1 and 2 and its cases 1 and 4 for the owner, and the
second's bug 1 and, for a check or a repair, its case 1. The rest are open.

## 2027-01-08, at 349a04e
Four bugs. None of them lost or overwrote a file, cleared a card wrongly or spoiled a saved report.

I ran the built program with `red` on ext4 and `blue` on tmpfs. Below, `DRIVES` stands for
`--internal red --trusted blue`. Apart from what follows, these all gave the right answer:
- Odd file names and times, odd report names, and a link, a folder or a pipe in a report's place.
- Full and closed output, output sent to the report's own file, and no `dd`.
- A card or a drive given twice, two runs at once, a slow drive, tight room (faked), and errors
  injected into writes, syncs and renames.
- 150 random rounds of offload, kill, damage, check and repair, about half with look-alike cards.
- A clip of 8,000 frames, 100 cards with a report, and 400 cards with 12,000 files in all.

Not tried: real power cuts, FAT or exFAT, read-only drives, or a third physical drive.

### Bugs, worst first
**1. After a pause of over 5 minutes, healthy cards and drives count as failed, and a check calls
an intact card `LOST`.**
- Input: offload a card of twenty 10 MB files. Start `offload --check DRIVES`, suspend it once it
  says `checking` (I used `kill -STOP`, for Ctrl-Z), and resume it 310 seconds later.
- Right: `PROTECTED` and exit 0, as the next check gave. NOTES.md only fails a drive that doesn't
  answer for 5 minutes, and README.md keeps `LOST` for a file that's intact nowhere.
- Got: `it stopped answering` for both drives, `damaged:` for every file not yet read, and
  `LOST A_dec6f3a1: 19 of 20 files with no good copy`. That was 2 runs of 3, and the other said
  `AT RISK`. An editor might discard good copies on that word.
- The same pause makes an offload give up with `DO NOT ERASE A: 20 of 20 files` (2 of 2), and a
  repair with `AT RISK` (1 of 1). Ctrl-S in an offload's terminal, and Ctrl-Q 315 seconds later,
  does it too (3 of 3).

**2. Some of Sony's sidecars are split from their clip.**
- Input: a card with `C0001.MXF`, `C0001M01.XML` and `C0001R01.BIM` in `XDROOT/Clip`, where the MXF
  is too large for the drives (I used a sparse file).
- Right: one clip, so no drive gets a part of it. NOTES.md says that Sony's sidecars are joined, and
  SPEC.md that a clip stays together on each drive.
- Got: the BIM is listed as a clip of its own, and is copied alone to both drives.
- Where each clip has its own folder, even the XML is split off. `Clip/X/X.mxf`, `Clip/X/XM01.xml`
  and `Clip/X/XR01.bim`, with `A001C001_270108AB` for X, are listed as three clips.

**3. A Mac's `._` file splits a take that runs on into the camera's next folder.**
- Input: `DCIM/100CANON/MVI_9999.MOV` of 4,290,000,000 bytes, and in `DCIM/101CANON` a small
  `MVI_0001.MOV` and its `._MVI_0001.MOV`. Each drive has 4 MB free.
- Right: the two halves are one clip, as they are without the `._` file, which isn't footage. So
  neither is copied alone (rule 4).
- Got: the first half is joined to `._MVI_0001.MOV`. The second is listed as a whole clip, and is
  copied alone to both drives.

**4. A part of a clip in `~2` is passed over once the first folder is free again.**
- Input: offload `GH010042.MP4` and `GH020042.MP4`, damage red's first file, and repair. Remove
  `GH020042.MP4` from red's new `~2` folder, as a power cut could leave it, and delete red's damaged
  folder, as an editor might. Then repair, or offload the card again.
- Right: by NOTES.md, a repair finishes an undamaged part of a clip, and an offload that can't
  finish one says so.
- Got: both copy the whole clip afresh to the first folder, leave half of it in `~2`, and exit 0.
  The repair lists the file as `absent`. The offload doesn't mention the part.

### For the owner to decide
These follow the written rules, but could hurt. I saw each of them.
1. **A repair can turn exit 1 into exit 0 while a card has just one copy** (NOTES.md's second
   question). Offload, in two runs, two cards with the same names, sizes and times but other
   contents. Damage red's `X.xxh64`, and empty blue. `--repair` copies only the second card, saves
   its list on blue as `X.xxh64`, and exits 0 with `Protected 1 of 1 card.`, as the next check does.
   The first card's only copy is intact, but is listed as `damaged`, which invites deleting it.
2. **A look-alike card whose lists are all missing isn't `UNCHECKED`.** Its intact files are listed
   as the other card's `damaged` ones, and the check exits 0.
3. **One small lost file stops the repair of a whole AVCHD card,** since all of `BDMV` is one clip.
   With blue emptied and red's `INDEX.BDM` damaged, none of three intact takes got a second copy.
4. **A drive keeps an outdated report** (NOTES.md's first question). Run with `--report d.txt` while
   blue is missing, and again once it's there. Red's `d.txt` still says `DO NOT ERASE`, and names no
   other copy. Only standard error says so. With several cards, even an unchanged rerun can earn
   `report not saved`, as they finish in another order.
5. **A renamed card drops out of a check that exits 0.** With its only folder and list renamed to
   `X-old` and `X-old.xxh64`, the one sign of it is a line on standard error.

## 2027-01-08, second review, at c36f256
Four more bugs. None of them lost or overwrote a file, or cleared or protected a card wrongly.

I looked where the first review didn't: three and four drives, and drives that are slow, hung or
read-only. `red`, `blue` and `DRIVES` are as above. Further drives, room, delays and errors were
faked in the built program's system calls. Apart from what follows, these gave the right answer:
- 600 random rounds of offload, damage and repair on two to four tight drives, some on one file
  system, and some with disk errors. Offloads without errors were compared with a full search for
  a fit.
- Slow writes and syncs, a card or a drive that hangs in an offload, and a read-only drive in a
  repair. A share with no exclusive rename, no links, no folder sync or no setting of times.
- A card or its copy that changes during the run, a bad sector, and a link in a card folder's place.
- SIGINT, SIGTERM and SIGHUP, output that isn't read for 30 seconds, and 200 cards under
  `ulimit -n 1024`.
- A clip of 20,000 frames, and a repair of 400 cards with 40,000 files when a drive is full.

Not tried: real power cuts, real FAT, exFAT or shares, or drives that Linux can tell apart.

### Bugs, worst first
**1. A repair keeps copying to a drive that has hung for that card, and never uses a healthy one.**
- Input: offload `C1.MOV` to `C4.MOV`. Then make every read of blue's `C2.MOV` hang, and run
  `offload --repair DRIVES --trusted green`, where green is empty and has the most room.
- Right: C2 to C4 go to green, and the card is `PROTECTED`, as it is when blue isn't given. By
  NOTES.md, a drive that doesn't answer in 5 minutes has failed for that card.
- Got: it copies the three to blue's `~2` and says `verified`. Its report then calls those intact
  copies `damaged`, and ends `AT RISK`, with green still empty. A second repair does the same in
  `~3`, so each try takes ten minutes, fills the failing drive further and protects nothing.
- The report also says `damaged:` of `~2/C1.MOV` and `~3/C1.MOV`, which never existed.

**2. A drive that's slow to rename holds up the fast drives, and other cards.**
- Input: offload 200 files of 100 KB, with each rename on blue taking 0.3 seconds, as on a busy disk
  or a distant share. With `X` for the full real path of the card's folder on blue, that's
  `strace -f -o /dev/null -P X -e trace=renameat2 -e inject=renameat2:delay_enter=300ms offload …`.
- Right: blue is called slow, and red is done in about 6 seconds, as it is with the same delay in
  `fsync`. That's rule 6. README.md only makes an exception of a drive that hangs.
- Got: red took 62 seconds, in step with blue, which was never called slow. In another run, a second
  card that went only to red and green was cleared after 12 seconds, against 1.4 with slow syncs.

**3. A sequence of frames is split if its folder is named `Clip` or `Proxy`, or if it's TIFF.**
- Input: `Clip/A001C002_000100.dng` to `Clip/A001C002_000129.dng`, of 100 KB each, with 2 MB free
  on each drive.
- Right: one clip, so no drive gets a part of it, as when the folder is named `Shot`. NOTES.md joins
  the files in one folder that differ only in a frame number.
- Got: each frame is a clip, and 18 of the 30 were copied. `TIF/A001C003_000001.tif` and
  `TIF/A001C003_000002.tif` are listed as two clips too.

**4. A card's clips are dealt out in turn to two spare drives, though either could hold them all.**
- Input: offload eight clips of 1 MB to four drives, of which red and blue have the most room, and
  green and yellow have 100 MB each. Blue's writes fail from the third clip on.
- Right: the other six go to red and just one more drive. By NOTES.md, a card's clips stay on one
  pair of drives unless spreading them would clear more cards.
- Got: C3, C5 and C7 go to green, and C4, C6 and C8 to yellow. A repair with red, green and yellow
  does the same with no failing drive, if red has the only copy and one of its clips is lost.

### For the owner to decide
These follow the written rules, but could hurt. I saw each of them.
1. **One file that hangs keeps the card's later files from being repaired.** With the only copy of
   20 clips on red, and reads of the second hanging, a repair copies just the first. It says `LOST`
   for 19, though 18 are intact and were never tried. An offload stops at such a file on a card too.
2. **One bad sector on a card leaves its other clips without a list.** They're verified on two
   drives, but can't be checked or repaired. A check calls their folders `UNCHECKED`, and exits 1.
3. **One closed folder stops a whole card from being copied,** even an empty `lost+found`, which an
   ext4 card has and only root can read. The report names the folder.
4. **Renaming a drive's folder during a run makes the location list wrong.** After `mv red red.old`
   and `mkdir red`, the card is cleared with nothing in `red`, as its copies are in `red.old`.
5. **A 360° take with a file for each lens counts as two clips,** which may go to different drives:
   `VID_20270108_120000_00_001.insv` and `VID_20270108_120000_10_001.insv`. (The names are from my
   knowledge of Insta360's cameras, not from a real card.)
