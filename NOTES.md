# Notes

## Open questions about the spec
- **Does a reader delay the end?** The summary says "until the last holder lets go", and the rest
  says "after the writers close them". We wait for writers alone. A reader can't change the file,
  and waiting for a `tail -f`, or for a second rescue, would never end.
- **What happens when the rescue folder is full or failing?** Our hold may be all that keeps the
  file alive, so we keep it, say what's wrong, and try again until it works or we're told to stop.
  An unattended run can therefore wait for ever.

## Rules that must always hold
1. A copy that is called complete is my file, byte for byte, as it was after its writers closed it.
2. Nothing that I already have is overwritten, and the original is never changed.
3. Each deleted file is rescued once, however many descriptors it has, and two files are never
   mixed up because they had the same name.
4. Once the tool has hold of my file, it doesn't let go until the copy is complete or I stop it.
5. An unfinished copy never looks like a finished one, even after a crash.
6. A hole in my file takes no space in the copy.

## Other rules
- A deleted file is a regular file with no name left. One that still has another hard link isn't
  listed, nor is an NFS `.nfsXXXX` file (both can simply be copied), nor memory from `memfd_create`.
- A file is listed only if the process has a descriptor for it. A mapping alone counts as a writer,
  but isn't listed.
- The writers are all the visible processes with a writable descriptor or a writable shared mapping,
  and not just the one that was named. If we own the file or are root, the kernel is asked too, by a
  lease that's given back at once, and that covers hidden ones. Otherwise a hidden writer that we
  never saw is missed.
- A known writer that becomes hidden counts until it exits, or the kernel says that there's none.
  The named process is known from the start, if it had a writable descriptor for the file.
- The one exception to rule 4: if the rescue folder can't be made or written at the start, for any
  reason but a full disk, the tool exits with 2 at once, so that it can be run again.
- A descriptor that was chosen but can't be rescued is reported, and the others go ahead. That
  includes a file that the user may not read, and those beyond a third of the limit on open files.
- Growth is copied twice a second. Older parts are gone over 32 MiB at a time after a change, and
  1 MiB at a time otherwise, so a .partial copy of a large file can be behind in places.
- Any 4 KiB block of zeros becomes a hole in the copy, even if the original stored it. On a disk that
  can't punch holes, a block that was copied and later turns to zeros keeps its space.
- Copies and new folders are private to the user. The original's mode, owner and times aren't kept.
- A name is shortened to fit 255 bytes with its suffix. One that's unknown, or that the disk
  refuses, becomes `rescued`.
- If a .partial copy is removed or moved during a rescue, or its sync fails, it's started again.
- If the rename of a complete copy can't be synced, it's taken back and tried again. If the disk
  refuses that too, or fails halfway through a rename by hard link, a spare copy is left under a
  finished name that the report doesn't mention.
- A file whose own name ended in .partial keeps that ending when it's complete.
- A later run never resumes an earlier run's .partial copy.
- SIGHUP is ignored, and so is a closed standard error.
