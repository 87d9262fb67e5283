# Notes

## Open questions
- **Should every drive get every clip?** The spec has clips assigned to "drives with room", so the
  drives are taken to be a pool, and each clip goes to two of them.
- **What if the system can't say which physical drive a folder is on,** as with a network share?
  The folder is left out, unless the editor vouches for it.
- **Which files make one clip?** The spec names no cameras. It's judged from names and sizes, and a
  card's clips are kept on the same drives where there's room, in case that judgment misses one.

## Rules that must always hold
1. I'm told that a card is safe only when every file on it has verified copies on two different
   physical drives.
2. A copy counts as verified only once it would survive a power cut, and has been read back from
   the drive and found to match the card.
3. No file of mine is ever overwritten or removed, on a drive or on a card. Clips that have the same
   name are both kept.
4. A clip that was recorded as several files stays together on each drive.
5. If the power fails, no half-written file looks like footage, and running the same command again
   finishes the job.
6. A card is read once, unless no good copy came of that. A slow drive doesn't hold up a fast one.
