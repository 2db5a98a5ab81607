# Notes

## Open questions about the spec
- **Does a reader delay the end?** The summary says "until the last holder lets go", and the rest
  says "after the writers close them". We wait for writers alone. A reader can't change the file,
  and waiting for a `tail -f`, or for a second rescue, would never end.
- **What happens when the rescue folder is full or failing?** Our hold may be all that keeps the
  file alive, so we keep it, say what's wrong, and try again until it works or we're told to stop.
  An unattended run can therefore wait for ever.
- **Should a copy leave room for the writer?** On the original's disk the copy can use up the space
  that the recording needs. We don't warn of that. We could, or pause below some reserve.
- **What if the writer empties the file before it closes it?** The copy has to match, so it's
  emptied too, and what had been rescued is lost. We could keep the longer version beside it.
- **Should the report say when the kernel wouldn't vouch for "complete"?** Then a writer that we
  never saw is missed. The spec only asks for the known writers, so the row looks like any other.
- **Should a block that can't be read be skipped?** We stop there and try again, so nothing after it
  is copied. Skipping it would save more, in a copy that could never be called complete.
- **Which files count as deleted, and may we change a mode to read one?** One that's only mapped, or
  has another hard link, isn't listed. One that its owner may not read is reported as missed.

## Rules that must always hold
1. A copy that is called complete is my file, byte for byte, as it was after its writers closed it.
2. Nothing that I already have is overwritten, and the original is never changed.
3. Each deleted file is rescued once, however many descriptors it has, and two files are never
   mixed up because they had the same name.
4. Once the tool has hold of my file, it doesn't let go until the copy is complete or I stop it.
5. An unfinished copy never looks like a finished one, even after a crash.
6. A hole in my file takes no space in the copy.

## Other rules
- A deleted file is a regular file with no name left. One that still has another hard link isn't
  listed, nor is an NFS `.nfsXXXX` file (both can simply be copied), nor memory from `memfd_create`.
- A file is listed only if the process has a descriptor for it. A mapping alone counts as a writer,
  but isn't listed.
- Descriptors below 32 are looked at many times, so a file is found while a shell moves it among
  them. A number that two files take turns at is listed for both. A higher one is looked at once.
- A file is only held if it still shows the old path that was listed. If a folder above it is renamed
  in that instant, it's reported as closed too soon, and a second run gets it.
- The writers are all the visible processes with a writable descriptor, or a shared mapping that is
  or can be made writable, and not just the one that was named. They still count if the file gets a
  name again. If we own the file or are root with CAP_LEASE, the kernel is asked too, by a lease
  that's given back at once, and that covers hidden ones. Otherwise a writer that we never saw is
  missed, and each file costs two searches of /proc at its end, which is slow for hundreds of files.
- The tool gives up the descriptors that it inherited and that can write a deleted file. It keeps
  its standard output and error unless they're a file that it holds, and then that output is lost.
- A known writer that becomes hidden counts until it exits, or the kernel says that there's none.
  The named process is known from the start, if it had a writable descriptor for the file.
- The one exception to rule 4: at the start it makes an empty rescued.partial in the folder, and
  removes it. If it can't be made, for any reason but a full disk, the tool exits with 2 at once, so
  that it can be run again.
- A descriptor that was chosen but can't be rescued is reported, and the others go ahead. That
  includes a file that the user may not read, and those beyond a third of the descriptors that the
  hard limit on open files leaves free.
- Growth is copied twice a second. Older parts are gone over 32 MiB at a time after a change, and
  1 MiB at a time otherwise, so a .partial copy of a large file can be behind in places.
- Any 4 KiB block of zeros becomes a hole in the copy, even if the original stored it. On a disk that
  can't punch holes, a block that was copied and later turns to zeros keeps its space.
- Copies and new folders are private to the user. The original's mode, owner and times aren't kept.
- A name is shortened to fit 255 bytes with its suffix. One that's unknown, or that the disk
  refuses, becomes `rescued`.
- If a .partial copy is removed or moved during a rescue, or its sync fails, it's started again.
- If the rename of a complete copy can't be synced, it's taken back and tried again. If the disk
  refuses that too, or fails halfway through a rename by hard link, a spare copy is left under a
  finished name that the report doesn't mention.
- A file whose own name ended in .partial keeps that ending when it's complete.
- A stop syncs each unfinished copy and its name. A copy that's gone is reported as not rescued.
- A later run never resumes an earlier run's .partial copy.
- SIGHUP is ignored, and so is a closed standard error.
