# Notes

## Rules that must always hold
1. A copy that is called complete is my file, byte for byte, as it was after its writers closed it.
2. Nothing that I already have is overwritten, and the original is never changed.
3. Each deleted file is rescued once, however many descriptors and processes hold it, and two files
   are never mixed up because they had the same name.
4. Once the tool has hold of my file, it doesn't let go until the copy is complete or I stop it.
   The exception is a FOLDER in which a trial file, rescued.partial, can't be made at the start, for
   any reason but a full disk. The tool then exits with 2 at once, so that I can run it again.
5. A copy that's unfinished, or was kept from before a cut, never looks like a finished one, even
   after a crash.
6. A hole in my file takes no space in the copy.
7. A copy that was kept from before a cut is never changed or removed. A crash while it's being kept
   loses nothing that was already synced.
8. While the reserve applies, the tool makes no write that would take the free space below it, going
   by its latest look and its own writes since.
9. A copy with a skipped block is never called complete.
10. `recover` rescues no file from outside PATH.
11. Apart from making FOLDER, nothing is made or changed outside it, whatever the files were named
    and whatever links it contains.
12. A file that differs from mine by even one byte, or in length, is never reported as already
    there.
13. Looking at what's already in the folder never changes it, and never makes the rescue fail.
14. No file loses its own name to another file's numbered copy in the same run. The exception is a
    file that's sent to FOLDER late, when its own folder turns out to be unusable. Its name is only
    kept for it there from then on, so an earlier numbered copy may have it already.
15. A file that a known writer can still change is never reported as already there.
16. Neither another file's size or lease, nor output that I haven't read, keeps my file from being
    held and followed.

## Other rules

### Finding and holding
- A deleted file is a regular file with no name left. An NFS `.nfsXXXX` file isn't one, nor is
  memory from `memfd_create`.
- Descriptors below 32 are looked at many times, so a file is found while a shell moves it among
  them, and a number that two files take turns at is listed for both. Others are looked at once.
- `find` and `recover` search every other process once, lowest first, and `recover` holds a
  process's files before it looks at the next.
- A file matches if its old path is PATH or below it, by whole names. One whose old path is unknown,
  as it is from 4,086 bytes up, matches only /, and is otherwise passed over silently.
- In PATH, links are followed, even dangling ones, and a loop of them exits with 2. A name that's
  gone, or that we may not look at, is taken as written.
- A process that has the file only by a name outside PATH isn't a holder. Nor is one that closed it
  before it could be held, if another still has it. A file goes by its first holder's name for it.
- A file is only held if it still has no name and shows the old path that was listed. If a folder
  above it is renamed in that instant, it's reported as closed too soon, and a second run gets it.
- A file that can't be rescued is reported, and the others go ahead. That includes one that the user
  may not read, since its mode is never changed, and those beyond a third of the descriptors that
  the hard limit on open files leaves free.
- A file with another program's write lease is held at once, and read when the lease ends, which is
  within 45 s by default. A stop doesn't wait for that, and reports it as not rescued.

### Writers
- A writer is any visible process with a writable descriptor, or a shared mapping that is or can be
  made writable, even if the file gets a name again. A reader delays nothing.
- If we own the file or have CAP_LEASE, the kernel is asked too, by a lease that's given back at
  once. Otherwise each file costs two searches of /proc at its end, which is slow for hundreds.
- Every holder that can write is a known writer from the start. A known writer that becomes hidden
  counts until it exits, or the kernel says that there's none.
- The tool gives up the descriptors that it inherited and that can write a deleted file. It keeps
  its standard output and error unless they're a file that it holds, and then that output is lost.

### Copying
- Growth is copied twice a second. Older parts are gone over 32 MiB at a time after a change, and
  1 MiB at a time otherwise, so a .partial copy of a large file can be behind in places.
- Files take their turns in order, but one that's still going after 5 ms lets the others go on
  between its pieces of 128 KiB. So larger or leased files may finish, and be numbered, out of
  order.
- Every file still waits for each single read or write, for the sync of a folder or of a file of up
  to 1 MiB, and for a search of /proc. So a slow disk, or very many files, can put it behind.
- Files over 1 MiB that have no writer are finished one at a time, even at a stop, so that they
  don't share out a disk that's too small for them all. No other file waits for them.
- Any 4 KiB block of zeros becomes a hole in the copy, even if the original stored it. On a disk
  that can't punch holes, a block that was copied and later turns to zeros keeps its space.
- A 4 KiB block that gives an input/output error is skipped, and tried on each turn. Meanwhile it
  keeps what was copied earlier. The tool says how many bytes can't be read, and when none is left.
- If a .partial copy is removed or moved, or its sync fails, it's started again. A later run never
  resumes it.
- Copies and new folders are private to the user. The original's mode, owner and times aren't kept.

### Names
- A name is shortened to fit 255 bytes with its suffix, and one that's unknown, or that the disk
  refuses, becomes `rescued`. A file whose own name ended in .partial keeps that ending.
- A copy's number is passed over if that name, with or without .partial, is the own name of another
  file that the run is rescuing into that folder. Nor does a copy take a name that a folder wants.
- If the rename of a complete copy can't be synced, it's taken back and tried again. If the disk
  refuses that too, or fails halfway through a rename by hard link, a spare copy is left under a
  finished name. The report only mentions it if the next turn finds it already there.
- On a disk with neither an exclusive rename nor hard links, a file that arrives in the instant of a
  rename could be lost.

### Cuts
- A copy that has to be kept stays as it is until that works, even if the original grows again.
- It's kept by a rename. One that has been removed, or whose sync has failed, is duplicated instead,
  which needs room. After a failed sync the tool warns that it "may have gaps".
- It gets the first number that's free, so take-2.wav's may be take.wav.before-cut.partial. A line
  below the report's table gives that name, even if the user has moved it since.
- The part before the cut is carried over to the new copy. If a stop or a lack of room interrupts
  that, a block that the original no longer gives is only in the kept copy.

### The reserve
- While the folder has the same device number as a held file that has a writer, every copy leaves
  1 GiB free, or half of what was free at the start if that's less. So two Btrfs subvolumes count as
  two disks. There's no reserve at a stop, or if the free space can't be learned.
- The tool says "same disk" and "leaving room" at most once each in a run.
- Every write counts, even over old data, and a new folder counts as 4 KiB. Names and holes don't,
  though on a disk with no holes, such as FAT, a run of zeros does take space.

### What's already there
- The names that a new copy would have are tried in order, up to the one that it would get, and the
  first regular file with the same bytes is the match. So a file isn't found under a name of over
  247 bytes, which a copy would shorten, or under a number that's passed over.
- Anything else is just a taken name. That includes a link, a file that can't be read or synced, one
  that another row of this run gives, and one that has a writer just before or after it's compared,
  even if that's the tool's own output. Such a writer isn't waited for, and a later one can still
  change the only copy.
- A match whose name ends in .partial only counts if the kernel says that it has no writer.
- A match is only settled once the original has no writer. Until then there's a .partial copy, which
  is then removed, unless the disk refuses that. A copy from before a cut is still kept.
- A match and its name are synced before the hold ends. It keeps its access time, if we own it or
  are root.
- A stop doesn't look for a match. Two runs that copy a file at the same time may each leave a copy.

### Folders
- FOLDER can't lead through a dangling link, or have `..` after a removed name. So if a link is
  dangling, `recover link link` exits with 2, and FOLDER has to be its target.
- A file's folders are checked before each of its turns. Existing ones are used, and the others are
  made or numbered, again if need be.
- A folder whose name is taken by anything but a folder on FOLDER's file system gets a number at its
  end, as in conf.d-2, and keeps it for the run. That's the first that's neither taken, even by a
  folder, nor wanted by another folder. So a second run makes conf.d-3, with new copies in it.
- A numbered folder doesn't pass over a file's own name. If it gets logs-2, a file of that name gets
  logs-2-2.
- A folder that can't be made or used because of its name, its path's length or its rights is given
  up for the run, provided that FOLDER itself works. Its unfinished copies start again in FOLDER,
  and a .partial that was in it stays. A path is too long if it leaves no room for one of its files'
  names with .before-cut.partial.
- At a stop, a file with no copy, whose folder can't be made for any reason, goes directly in
  FOLDER.

### Output and stopping
- HOLDERS gives each holder's lowest descriptor, and counts the holders after the third. Its rows
  are in byte order of old path, and then by first holder. `list` and `save` give all of the one
  process's descriptors instead, under FD.
- A process counts under "couldn't look at" if any of its links can't be read, but not if /proc
  doesn't list it, as under hidepid.
- A matching descriptor whose file can't be looked at is reported, and makes the exit code 1.
  Otherwise `find` and `list` exit with 0, even if there's nothing to show.
- Progress lines that aren't being read are kept in memory, however many. The report and the exit
  wait until they've all been written, even after a stop. A second Ctrl-C loses them.
- A stop syncs each unfinished copy and its name, and reports one that's gone as not rescued. The
  tool then ends by the signal that stopped it.
- SIGHUP is ignored, and so is a closed standard error.
