# Reviews

## 2027-01-08, at 349a04e
Four bugs. None of them lost or overwrote a file, cleared a card wrongly or spoiled a saved report.

I ran the built program with `red` on ext4 and `blue` on tmpfs. Below, `DRIVES` stands for
`--internal red --trusted blue`. Apart from what follows, these all gave the right answer:
- Odd file names and times, odd report names, and a link, a folder or a pipe in a report's place.
- Full and closed output, output sent to the report's own file, and no `dd`.
- A card or a drive given twice, two runs at once, a slow drive, tight room (faked), and errors
  injected into writes, syncs and renames.
- 150 random rounds of offload, kill, damage, check and repair, about half with look-alike cards.
- A clip of 8,000 frames, 100 cards with a report, and 400 cards with 12,000 files in all.

Not tried: real power cuts, FAT or exFAT, read-only drives, or a third physical drive.

### Bugs, worst first
**1. After a pause of over 5 minutes, healthy cards and drives count as failed, and a check calls
an intact card `LOST`.**
- Input: offload a card of twenty 10 MB files. Start `offload --check DRIVES`, suspend it once it
  says `checking` (I used `kill -STOP`, for Ctrl-Z), and resume it 310 seconds later.
- Right: `PROTECTED` and exit 0, as the next check gave. NOTES.md only fails a drive that doesn't
  answer for 5 minutes, and README.md keeps `LOST` for a file that's intact nowhere.
- Got: `it stopped answering` for both drives, `damaged:` for every file not yet read, and
  `LOST A_dec6f3a1: 19 of 20 files with no good copy`. That was 2 runs of 3, and the other said
  `AT RISK`. An editor might discard good copies on that word.
- The same pause makes an offload give up with `DO NOT ERASE A: 20 of 20 files` (2 of 2), and a
  repair with `AT RISK` (1 of 1). Ctrl-S in an offload's terminal, and Ctrl-Q 315 seconds later,
  does it too (3 of 3).

**2. Some of Sony's sidecars are split from their clip.**
- Input: a card with `C0001.MXF`, `C0001M01.XML` and `C0001R01.BIM` in `XDROOT/Clip`, where the MXF
  is too large for the drives (I used a sparse file).
- Right: one clip, so no drive gets a part of it. NOTES.md says that Sony's sidecars are joined, and
  SPEC.md that a clip stays together on each drive.
- Got: the BIM is listed as a clip of its own, and is copied alone to both drives.
- Where each clip has its own folder, even the XML is split off. `Clip/X/X.mxf`, `Clip/X/XM01.xml`
  and `Clip/X/XR01.bim`, with `A001C001_270108AB` for X, are listed as three clips.

**3. A Mac's `._` file splits a take that runs on into the camera's next folder.**
- Input: `DCIM/100CANON/MVI_9999.MOV` of 4,290,000,000 bytes, and in `DCIM/101CANON` a small
  `MVI_0001.MOV` and its `._MVI_0001.MOV`. Each drive has 4 MB free.
- Right: the two halves are one clip, as they are without the `._` file, which isn't footage. So
  neither is copied alone (rule 4).
- Got: the first half is joined to `._MVI_0001.MOV`. The second is listed as a whole clip, and is
  copied alone to both drives.

**4. A part of a clip in `~2` is passed over once the first folder is free again.**
- Input: offload `GH010042.MP4` and `GH020042.MP4`, damage red's first file, and repair. Remove
  `GH020042.MP4` from red's new `~2` folder, as a power cut could leave it, and delete red's damaged
  folder, as an editor might. Then repair, or offload the card again.
- Right: by NOTES.md, a repair finishes an undamaged part of a clip, and an offload that can't
  finish one says so.
- Got: both copy the whole clip afresh to the first folder, leave half of it in `~2`, and exit 0.
  The repair lists the file as `absent`. The offload doesn't mention the part.

### For the owner to decide
These follow the written rules, but could hurt. I saw each of them.
1. **A repair can turn exit 1 into exit 0 while a card has just one copy** (NOTES.md's second
   question). Offload, in two runs, two cards with the same names, sizes and times but other
   contents. Damage red's `X.xxh64`, and empty blue. `--repair` copies only the second card, saves
   its list on blue as `X.xxh64`, and exits 0 with `Protected 1 of 1 card.`, as the next check does.
   The first card's only copy is intact, but is listed as `damaged`, which invites deleting it.
2. **A look-alike card whose lists are all missing isn't `UNCHECKED`.** Its intact files are listed
   as the other card's `damaged` ones, and the check exits 0.
3. **One small lost file stops the repair of a whole AVCHD card,** since all of `BDMV` is one clip.
   With blue emptied and red's `INDEX.BDM` damaged, none of three intact takes got a second copy.
4. **A drive keeps an outdated report** (NOTES.md's first question). Run with `--report d.txt` while
   blue is missing, and again once it's there. Red's `d.txt` still says `DO NOT ERASE`, and names no
   other copy. Only standard error says so. With several cards, even an unchanged rerun can earn
   `report not saved`, as they finish in another order.
5. **A renamed card drops out of a check that exits 0.** With its only folder and list renamed to
   `X-old` and `X-old.xxh64`, the one sign of it is a line on standard error.
