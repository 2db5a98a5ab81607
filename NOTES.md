# Notes

## Open questions about the spec
- **Should a numbered *folder* pass over a file's own name too?** It doesn't, since rule 14 speaks
  of copies. If out/logs is a link, the folder gets logs-2, and a file named logs-2 gets logs-2-2.

## Rules that must always hold
1. A copy that is called complete is my file, byte for byte, as it was after its writers closed it.
2. Nothing that I already have is overwritten, and the original is never changed.
3. Each deleted file is rescued once, however many descriptors and processes hold it, and two files
   are never mixed up because they had the same name.
4. Once the tool has hold of my file, it doesn't let go until the copy is complete or I stop it.
5. An unfinished copy never looks like a finished one, even after a crash.
6. A hole in my file takes no space in the copy.
7. A copy that was kept from before a cut is never changed or removed, and never looks like a
   finished one. A crash while it's being kept loses nothing that was already synced.
8. While the reserve applies, the tool makes no write that would take the free space below it, going
   by its latest look and its own writes since.
9. A copy with a skipped block is never called complete.
10. `recover` rescues no file from outside PATH.
11. Apart from making FOLDER, nothing is made or changed outside it, whatever the files were named
    and whatever links it contains.
12. A file that differs from mine by even one byte, or in length, is never reported as already there.
13. Looking at what's already in the folder never changes it, and never makes the rescue fail.
14. No file loses its own name to another file's numbered copy in the same run.
15. A file that a known writer can still change is never reported as already there.
16. Neither another file's size or lease, nor output that I haven't read, keeps my file from being
    held and followed.

## Other rules
- Only writers delay the end. A reader doesn't.
- A full or failing folder is tried again, with the hold kept, until it works or the tool is stopped.
- `complete` speaks of the known writers, so its row is the same when the kernel won't vouch for it.
- An original's mode is never changed, even to read it.
- A deleted file is a regular file with no name left. One that still has another hard link isn't
  listed, nor is an NFS `.nfsXXXX` file (both can simply be copied), nor memory from `memfd_create`.
- A file is listed only if the process has a descriptor for it. A mapping alone counts as a writer,
  but isn't listed.
- Descriptors below 32 are looked at many times, so a file is found while a shell moves it among
  them. A number that two files take turns at is listed for both. A higher one is looked at once.
- A file is only held if it still shows the old path that was listed. If a folder above it is renamed
  in that instant, it's reported as closed too soon, and a second run gets it.
- The writers are all the visible processes with a writable descriptor, or a shared mapping that is
  or can be made writable, and not just the one that was named. They still count if the file gets a
  name again. If we own the file or are root with CAP_LEASE, the kernel is asked too, by a lease
  that's given back at once, and that covers hidden ones. Otherwise a writer that we never saw is
  missed, and each file costs two searches of /proc at its end, which is slow for hundreds of files.
- The tool gives up the descriptors that it inherited and that can write a deleted file. It keeps
  its standard output and error unless they're a file that it holds, and then that output is lost.
- A known writer that becomes hidden counts until it exits, or the kernel says that there's none.
  The named process is known from the start, if it had a writable descriptor for the file.
- The one exception to rule 4: at the start it makes an empty rescued.partial in the folder, and
  removes it. If it can't be made, for any reason but a full disk, the tool exits with 2 at once, so
  that it can be run again.
- A descriptor that was chosen but can't be rescued is reported, and the others go ahead. That
  includes a file that the user may not read, and those beyond a third of the descriptors that the
  hard limit on open files leaves free.
- A file that another program has a write lease on is held at once, and opened on the first turn
  after the lease has ended. Linux ends it within 45 s, by default. A stop doesn't wait for that,
  and reports the file as not rescued.
- Growth is copied twice a second. Older parts are gone over 32 MiB at a time after a change, and
  1 MiB at a time otherwise, so a .partial copy of a large file can be behind in places.
- Files take their turns in order, but one that's still going after 5 ms lets the others go on
  between its pieces of 128 KiB. So larger files may finish, and namesakes be numbered, out of
  order. So may a file that had a lease.
- Files over 1 MiB that have no writer are finished one at a time, so that they don't share out a
  disk that's too small for them all. That goes for their last passes too. No other file waits for
  them.
- Any 4 KiB block of zeros becomes a hole in the copy, even if the original stored it. On a disk that
  can't punch holes, a block that was copied and later turns to zeros keeps its space.
- Copies and new folders are private to the user. The original's mode, owner and times aren't kept.
- A name is shortened to fit 255 bytes with its suffix. One that's unknown, or that the disk
  refuses, becomes `rescued`.
- A number is passed over if the copy's name, with or without .partial, would be the own name of
  another file that the run is rescuing into that folder. That name isn't tried as already there.
- If a .partial copy is removed or moved during a rescue, or its sync fails, it's started again.
- A copy is kept before it follows a cut to less than half its length, if it's longer than every one
  already kept for that file. Until that works it stays as it is, even if the original grows again.
- A copy is kept by renaming it. One that has been removed, or whose sync has failed, is duplicated
  instead, which needs room. After a failed sync the tool warns that the kept copy "may have gaps".
- A kept copy gets the first number that's free, so take-2.wav's may be take.wav.before-cut.partial.
- A kept copy's line gives the name that it was kept under, even if the user has moved it since.
- The part before a cut is carried over to the new copy. If that's cut short, by a stop or for lack
  of room, a block that the original no longer gives is only in the kept copy.
- While the folder shares a file system with a held file that has a writer, every copy leaves a
  reserve free: 1 GiB, or half of what was free at the start if that's less.
- "Leaving room" is said once in a run, even if room runs out again.
- The same file system means the same device number, so two Btrfs subvolumes count as two disks.
- Every write counts against the reserve, even over old data. Names and holes don't, though on a
  disk with no holes, such as FAT, a run of zeros does take space.
- A 4 KiB block of the original that gives an input/output error is skipped, and tried on each turn.
  Once none is left, the tool says so.
- If the rename of a complete copy can't be synced, it's taken back and tried again. If the disk
  refuses that too, or fails halfway through a rename by hard link, a spare copy is left under a
  finished name. The report only mentions it if the next turn finds it already there.
- A file whose own name ended in .partial keeps that ending when it's complete.
- A stop syncs each unfinished copy and its name. A copy that's gone is reported as not rescued.
- A later run never resumes an earlier run's .partial copy.
- SIGHUP is ignored, and so is a closed standard error.
- Progress lines that aren't being read are kept in memory, however many. The report and the exit
  wait until they've all been written, even after a stop. A second Ctrl-C loses them.

### What's already there
- A deleted file is already there if the folder where its copy would go has a regular file with the
  same bytes, under its name or a numbered one. They're tried in order, up to the one that a new copy
  would get, and the first match is used. It's `complete`, and gets no new copy.
- Anything else is just a taken name, including a link and a file that can't be read.
- So is a file that has a writer just before or after it's compared, and that writer isn't waited
  for. Its writers are found as an original's are, and the tool's own output counts as one.
- A file that one row gives is just a taken name for the rest of that run. So two deleted files with
  the same name and bytes get log and log-2, and a second run finds one in each.
- A match is only settled once the original has no writer, by rule 1. Until then it's copied as usual,
  and the .partial copy is removed if a match is found, unless the disk refuses that. A copy from
  before a cut is still kept.
- The match and its name are synced before the hold ends. If that fails, it's just a taken name for
  the rest of the run.
- A match keeps its access time too, if we own it or are root.
- A match whose name ends in .partial could be a copy that's still being made. So it only counts if
  the kernel says that nobody has it open for writing.
- If the disk refuses a file's name, the names that are tried are `rescued` and its numbered ones.
- The last pass at a stop doesn't look for a match. Two runs that copy a file at the same time may
  each leave a copy.

### `find` and `recover`
- FOLDER is taken as `save` takes it, so it can't lead through a dangling link, or have `..` after a
  removed name. `recover link link` exits with 2 if the link is dangling, so give its target as FOLDER.
- They search every other process once, lowest first. `recover` takes hold of a process's files
  before it looks at the next. A file that's deleted later isn't found.
- A file matches if its old path is PATH or below it, by whole names. An unknown one matches only /.
- In PATH, links that exist are followed, even dangling ones. A name that's gone, or that we may not
  look at, is taken as written. A loop of links exits with 2.
- Rows are in byte order of old path, and then by first holder. A file goes by its first holder's
  name for it. A process that has it only by a name outside PATH isn't a holder, but can be a writer.
- Every holder that can write is a known writer from the start. One that closed the file before it
  could be held is left out, if another still has it.
- A process counts under "couldn't look at" if any of its links can't be read. One that /proc
  doesn't list, as under hidepid, isn't counted. A matching descriptor whose file can't be looked at
  is reported, and makes the exit code 1.
- A folder whose name is taken by anything but a folder on FOLDER's file system gets the first number
  that's neither taken nor wanted by another folder. No copy takes a name that a folder wants.
- A numbered name is taken even by a folder. If out/logs is a link, a second run makes logs-3.
- A folder's number goes at the end of its name, as in conf.d-2.
- A file's folders are checked before each of its turns, and made or numbered again if need be. A
  folder keeps its number for the run, even if its own name comes free.
- A folder that can't be made or used because of its name, its path's length or its rights is given
  up for the rest of the run, provided that FOLDER itself works. Its unfinished copies start again
  in FOLDER, and a .partial that was in it stays. A path is too long if it leaves no room for one of
  its files' names with .before-cut.partial.
- A file that's sent to FOLDER only has its name kept for it there once its folder is given up.
  That's before any copy is made if the folder can't be made, but may be later if it can't be used.
- A new folder counts as 4 KiB against the reserve.
- At a stop, a file with no copy, whose folder can't be made for any reason, goes directly in FOLDER.
