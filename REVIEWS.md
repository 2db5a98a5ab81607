# Reviews

## 2027-01-07, at 65c75c5
Tried on the built program, with real files:
- Odd file and folder names, long names, odd spellings of FOLDER, and folders that can't be read or
  written. Existing names that are links, sockets, pipes or folders, or have odd times, owners or sizes.
- 250 generated folders of namesakes, each saved twice, against a model of "already there".
- Three runs at once, a rescue of a rescue, FOLDER removed during a run, a stop, cuts, full outputs,
  and limits on file size and open files.

Not tried: another user, a mount, or a disk that's really full or failing.

### Bugs, worst first
41 stands for the process that has the files open.

1. **A large file keeps the others from being followed, so a cut loses them without a word.**
   - Input: 41 has two deleted files, site/b.img (4 GiB of data, read-only) and site/c.log (8,000
     bytes, writable). Run `recover site out`. 0.3 s after it says "holding" for both, append 80,000
     bytes to c.log. Two seconds later, cut it to 0 and close it.
   - Right: out/c.log.before-cut.partial has the 88,000 bytes, as it does when there's no b.img.
     NOTES.md says that growth is copied twice a second, and README.md that the writers can end
     whenever you like after "holding".
   - Got: an empty out/c.log, `complete`, exit code 0, no kept copy and no warning. If the log is
     named a.log, so that it comes first, the kept copy has only the first 8,000 bytes. The danger
     lasts as long as the large file takes, which was about 6 s on this fast disk.
2. **A file that never had my bytes is "already there", if it's being changed through a mapping.**
   - Input: the deleted vm/base.img has 1 GiB, and begins with `A` and ends with `Z`. The new
     vm/base.img is the same but ends with `y`. A program has that mapped, shared and writable, and
     has just written to its first and last pages. Run `recover vm vm`. 50 ms after the tool opens
     the new file, the program sets its first byte to `b`, and then its last to `Z`, by the mapping.
   - Right: a copy in vm/base-2.img, by rule 12, since the two differed at every moment. That's
     what happens if the same two bytes are written by `pwrite`.
   - Got: `already there, in vm/base.img`, `complete`, exit code 0 and no copy, so the original is
     lost once 41 closes it. The timing was arranged, and would be rare by chance.
3. **Minutes to save namesakes that begin alike, into a folder that has others.**
   - Input: 41 has 1,500 deleted recordings, all named take.wav. Each is 2 s of 16-bit mono at
     44.1 kHz (176,444 bytes), with 10 ms of silence and then noise of its own. Run `save 41 out`,
     and then again with 1,500 new recordings of the same kind.
   - Right: a few seconds. The first run takes 3.7 s, and without the silence the second takes 4.9 s.
   - Got: 142 s for the second run, with the right result. With 500 recordings it's 18 s.
4. **A file with a name of 248 to 255 bytes isn't found under its own name.**
   - Input: the deleted file was site/NAME, where NAME is 82 times `録` and then `.wav` (250 bytes).
     site/NAME has been put back with the same bytes. Run `recover site site`.
   - Right: `already there, in site/NAME`, and no copy. The ticket and NOTES.md say "under its name
     or" a numbered one. That's what happens with a name of 247 bytes.
   - Got: `complete`, and a second, identical file beside it, with its name shortened to 247 bytes.

### Gaps for the owner to decide
Each was seen, and follows README.md or NOTES.md, but could hurt.
- **Should a file that's open for writing count as already there?** It does, so with `recover site
  site` a live database can be the only "copy", and be changed a moment later. Even the tool's own
  output counts: with an empty deleted site/run.log, `recover site site > site/run.log` gives
  site/run.log as its complete copy, and then writes the report into it.
- **Should more cuts be kept, or at least be mentioned?** Each of these lost bytes that had been
  copied, with `complete`, exit code 0 and no warning:
  - A log is emptied at 8,000 bytes, and again at 6,000 new ones. Only the first lot is kept.
  - A file shrinks from 8,000 bytes to 1,000 in four steps. Nothing is kept.
  - A log is emptied, and its writer at once writes at its old position, as one without O_APPEND
    does. The copied bytes are replaced by zeros.
- **Should a second run use the first one's numbered folder?** If out/logs is a link, three runs make
  logs-2, logs-3 and logs-4, each with a whole copy. That's the trouble that the ticket describes.
- **Should a stop look for a match?** Stopping a rescue whose writer is idle leaves a whole
  a-2.log.partial beside an identical a.log.
- **Should the tool say when the kernel won't tell of writers?** As root without CAP_LEASE, on someone
  else's file, it said `complete` while a writable descriptor was in transit on a socket. It's slow
  there too: 1,500 small files took 72 s, against 2 s.
- **Should `recover` mention what it passes over?** It said nothing of a file that was only mapped, or
  of one with a hard link elsewhere, and exited with 0 after rescuing a third.
- **How should `recover` get the files beyond its limit?** With a hard limit of 1,024 open files it
  rescued 330 of 900 in one folder. A second run found those 330 already there, and missed the same
  570. It says to choose them in another run, but only `save` or a narrower PATH can do that.

## 2027-01-07, second review, at d941786
The code is as it was for the review above, so its bugs aren't repeated here. Tried on the built
program, on ext4 and tmpfs:
- Other kinds of original: preallocated, written with O_DIRECT, leased, privately mapped, held by one
  thread only, and a message queue.
- 300 files under random writes, cuts, punched, zeroed, collapsed and inserted ranges, and changes
  through mappings. Every copy had the right bytes, and no stored block of zeros.
- A pager and a paused terminal on its output, `timeout`, repeated and unusual signals, FOLDER moved
  or relinked during a run, odd spellings of PATH, old paths near the limit, and 2,000 processes.

Not tried: another user, a mount, a container, or a disk that's really full or failing.

### Bugs, worst first
1. **While its progress lines aren't being read, nothing is copied, so a cut loses the file.**
   - Input: 41 has 1,000 deleted, writable logs of 8,000 bytes, from site/0000.log up. Run `recover
     site out 2>&1 | less`, whose first page says "holding" for 0000.log. Stay on that page. Ten
     seconds later, cut 0000.log to 0 and close them all. Then page to the end.
   - Right: out/0000.log.before-cut.partial has the 8,000 bytes, as it does with `cat` for `less`.
     NOTES.md says that growth is copied twice a second, and that even a closed standard error is
     ignored.
   - Got: out was still empty after the ten seconds. In the end, an empty out/0000.log, `complete`,
     exit code 0 and no kept copy. Ctrl-S on the terminal does the same with just two files: once one
     of them is complete, the other isn't followed until Ctrl-Q.
2. **One leased file delays the holds on the others by 45 s, and one that's closed meanwhile is lost.**
   - Input: 41 has the deleted site/a.doc, with a write lease (F_SETLEASE), as a file server may. It
     gives the lease up when asked, but has been paused by SIGSTOP to keep it from closing the file.
     57 has the deleted site/c.log, and exits 5 s after `recover site out` starts.
   - Right: both are rescued, since SPEC.md says that the holds are taken at once. If 41 isn't paused,
     both are held in 0.03 s.
   - Got: not a word for 45 s, and then a report with only a.doc, and exit code 0. c.log is gone, and
     is never mentioned. Few programs take leases, so this would be rare.
3. **A file's own name goes to another file's copy.**
   - Input: 41 has the deleted site/data and site/data-2, and a new site/data has since been made.
     Run `recover site site`.
   - Right: the old data-2 is back in site/data-2, which was free, and the old data is in site/data-3.
     README.md says that this command puts a tree back where it was. That's what happens if they're
     named data.db and data-2.db.
   - Got: site/data-2 has the old *data's* bytes, and the old data-2 is in site/data-2-2. The report
     says so, but a program that's restarted on the tree reads the wrong file. Two deleted files named
     log, beside one named log-2, go the same way in an empty folder.
4. **A preallocated file with 1 MiB of data takes a minute and a half.**
   - Input: the deleted vm/disk.img was given 64 GiB by `fallocate`, on ext4. Its first 1 MiB was
     written with O_DIRECT, as a virtual machine may do, so it isn't in the page cache. SEEK_HOLE says
     that the rest is a hole. 41 has it read-only. Run `recover vm out`.
   - Right: under a second. It takes 0.03 s if the size was set by `ftruncate`.
   - Got: 87 s, with the right copy, and all 23 GiB of the machine's page cache filled. 16 GiB takes
     19 s, or 0.03 s if its 1 MiB is still cached.
5. **`save` never ends if the process has an unlinked message queue.**
   - Input: 41 has a deleted take.wav, and a POSIX queue from `mq_open("/rvq", …)` and `mq_unlink`.
     Run `save 41 out`, and let 41 exit.
   - Right: it ends by itself. Either the queue is passed over, as memory from `memfd_create` is, or
     it's reported as not rescued. It has no writer, and nothing is changing.
   - Got: take.wav is complete, but for /rvq "the final comparison didn't settle it, so it will be
     done again". It was still running a minute later, and only gave a report when it was stopped,
     with an `unfinished` out/rvq.partial. `list` shows /rvq as a deleted file of 80 bytes.

### Gaps for the owner to decide
Each was seen, and follows README.md or NOTES.md or isn't covered by them, but could hurt.
- **Should PATH also be tried as it's written?** After `ln -sf /dev/null app.log`, which deletes the
  log, `recover app.log out` finds nothing "at or below /dev/null".
- **Should `recover` look at the descriptors that it inherited?** In `bash -c 'exec 3>log; echo hi >&3;
  rm log; rescue recover log out'`, the shell becomes the tool, which is then the only holder. It
  finds nothing, and the file is gone.
- **Should it mention a deleted file whose old path is unknown?** One below PATH with a path of 4,086
  to 4,095 bytes, which Linux allows, was passed over without a word, and the exit code was 0.
- **Should it look at every thread?** A file that's open only in a thread with its own descriptors
  (`unshare(CLONE_FILES)`) isn't found by `find` or `list PID`, though `list` of the thread shows it.
- **Should a private mapping delay the end?** One that was made from a writable descriptor, since
  closed, can't change the file. But the tool waits for "a writer that can't be seen from here", and
  so doesn't say which process to end.
- **What if the current folder is removed during a run?** A relative FOLDER then keeps failing, even
  after the folder is made again, and a stop leaves no copy. Only root is offered a way out.
