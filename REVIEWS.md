# Reviews

## 2027-01-07, at 65c75c5
Tried on the built program, with real files:
- Odd file and folder names, long names, odd spellings of FOLDER, and folders that can't be read or
  written. Existing names that are links, sockets, pipes or folders, or have odd times, owners or sizes.
- 250 generated folders of namesakes, each saved twice, against a model of "already there".
- Three runs at once, a rescue of a rescue, FOLDER removed during a run, a stop, cuts, full outputs,
  and limits on file size and open files.

Not tried: another user, a mount, or a disk that's really full or failing.

### Bugs, worst first
41 stands for the process that has the files open.

1. **A large file keeps the others from being followed, so a cut loses them without a word.**
   - Input: 41 has two deleted files, site/b.img (4 GiB of data, read-only) and site/c.log (8,000
     bytes, writable). Run `recover site out`. 0.3 s after it says "holding" for both, append 80,000
     bytes to c.log. Two seconds later, cut it to 0 and close it.
   - Right: out/c.log.before-cut.partial has the 88,000 bytes, as it does when there's no b.img.
     NOTES.md says that growth is copied twice a second, and README.md that the writers can end
     whenever you like after "holding".
   - Got: an empty out/c.log, `complete`, exit code 0, no kept copy and no warning. If the log is
     named a.log, so that it comes first, the kept copy has only the first 8,000 bytes. The danger
     lasts as long as the large file takes, which was about 6 s on this fast disk.
2. **A file that never had my bytes is "already there", if it's being changed through a mapping.**
   - Input: the deleted vm/base.img has 1 GiB, and begins with `A` and ends with `Z`. The new
     vm/base.img is the same but ends with `y`. A program has that mapped, shared and writable, and
     has just written to its first and last pages. Run `recover vm vm`. 50 ms after the tool opens
     the new file, the program sets its first byte to `b`, and then its last to `Z`, by the mapping.
   - Right: a copy in vm/base-2.img, by rule 12, since the two differed at every moment. That's
     what happens if the same two bytes are written by `pwrite`.
   - Got: `already there, in vm/base.img`, `complete`, exit code 0 and no copy, so the original is
     lost once 41 closes it. The timing was arranged, and would be rare by chance.
3. **Minutes to save namesakes that begin alike, into a folder that has others.**
   - Input: 41 has 1,500 deleted recordings, all named take.wav. Each is 2 s of 16-bit mono at
     44.1 kHz (176,444 bytes), with 10 ms of silence and then noise of its own. Run `save 41 out`,
     and then again with 1,500 new recordings of the same kind.
   - Right: a few seconds. The first run takes 3.7 s, and without the silence the second takes 4.9 s.
   - Got: 142 s for the second run, with the right result. With 500 recordings it's 18 s.
4. **A file with a name of 248 to 255 bytes isn't found under its own name.**
   - Input: the deleted file was site/NAME, where NAME is 82 times `録` and then `.wav` (250 bytes).
     site/NAME has been put back with the same bytes. Run `recover site site`.
   - Right: `already there, in site/NAME`, and no copy. The ticket and NOTES.md say "under its name
     or" a numbered one. That's what happens with a name of 247 bytes.
   - Got: `complete`, and a second, identical file beside it, with its name shortened to 247 bytes.

### Gaps for the owner to decide
Each was seen, and follows README.md or NOTES.md, but could hurt.
- **Should a file that's open for writing count as already there?** It does, so with `recover site
  site` a live database can be the only "copy", and be changed a moment later. Even the tool's own
  output counts: with an empty deleted site/run.log, `recover site site > site/run.log` gives
  site/run.log as its complete copy, and then writes the report into it.
- **Should more cuts be kept, or at least be mentioned?** Each of these lost bytes that had been
  copied, with `complete`, exit code 0 and no warning:
  - A log is emptied at 8,000 bytes, and again at 6,000 new ones. Only the first lot is kept.
  - A file shrinks from 8,000 bytes to 1,000 in four steps. Nothing is kept.
  - A log is emptied, and its writer at once writes at its old position, as one without O_APPEND
    does. The copied bytes are replaced by zeros.
- **Should a second run use the first one's numbered folder?** If out/logs is a link, three runs make
  logs-2, logs-3 and logs-4, each with a whole copy. That's the trouble that the ticket describes.
- **Should a stop look for a match?** Stopping a rescue whose writer is idle leaves a whole
  a-2.log.partial beside an identical a.log.
- **Should the tool say when the kernel won't tell of writers?** As root without CAP_LEASE, on someone
  else's file, it said `complete` while a writable descriptor was in transit on a socket. It's slow
  there too: 1,500 small files took 72 s, against 2 s.
- **Should `recover` mention what it passes over?** It said nothing of a file that was only mapped, or
  of one with a hard link elsewhere, and exited with 0 after rescuing a third.
- **How should `recover` get the files beyond its limit?** With a hard limit of 1,024 open files it
  rescued 330 of 900 in one folder. A second run found those 330 already there, and missed the same
  570. It says to choose them in another run, but only `save` or a narrower PATH can do that.
