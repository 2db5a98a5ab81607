# Notes

## Open questions about the spec
- **Does a reader delay the end?** The summary says "until the last holder lets go", and the rest
  says "after the writers close them". We wait for writers alone. A reader can't change the file,
  and waiting for a `tail -f`, or for a second rescue, would never end.
- **What happens when the rescue folder is full or failing?** Our hold may be all that keeps the
  file alive, so we keep it, say what's wrong, and try again until it works or we're told to stop.
  An unattended run can therefore wait for ever.

## Rules that must always hold
1. A copy that is called complete is my file, byte for byte, as it was after its writers closed it.
2. Nothing that I already have is overwritten, and the original is never changed.
3. Each deleted file is rescued once, however many descriptors it has, and two files are never
   mixed up because they had the same name.
4. Once the tool has hold of my file, it doesn't let go until the copy is complete or I stop it.
5. An unfinished copy never looks like a finished one, even after a crash.
6. A hole in my file takes no space in the copy.
