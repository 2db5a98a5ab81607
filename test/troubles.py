#!/usr/bin/env python3
"""Cuts, a shared disk and bad blocks."""
import os
import re
import signal
from helpers import ME, Saving, deleted, preloading, read, run_all, stored_zeros

# With this preloaded, a deleted file's second block fails while there's a file named "bad".
SHIM = r"""
#define _GNU_SOURCE
#include <dlfcn.h>
#include <errno.h>
#include <sys/stat.h>
#include <unistd.h>

ssize_t pread64(int descriptor, void *bytes, size_t count, off64_t at) {
  struct stat info;
  if (at < 8192 && at + count > 4096 && !access("bad", F_OK) && !fstat(descriptor, &info) && !info.st_nlink) {
    errno = EIO;
    return -1;
  }
  ssize_t (*real)(int, void *, size_t, off64_t) = dlsym(RTLD_NEXT, "pread64");
  return real(descriptor, bytes, count, at);
}
"""

TROUBLED = preloading(SHIM)


def test_a_writer_that_empties_its_file():
    contents = os.urandom(1_000_000)
    take = deleted("take.wav", contents)
    with Saving(ME, "out") as saving:
        saving.wait_for("waiting")
        os.ftruncate(take, 0)
        os.close(take)
        assert saving.finish() == [
            f"{take} complete out/take.wav take.wav",
            f"fd {take}: kept 1000000 bytes from before it was cut, in out/take.wav.before-cut.partial",
        ]
    assert read("out/take.wav") == b"" and read("out/take.wav.before-cut.partial") == contents


def test_a_cut_just_before_a_stop_with_an_awkward_name():
    take = deleted(b"\n\xff" + b"n" * 249 + b".wav", b"x" * 8000)
    with Saving(ME, "out") as saving:
        saving.wait_for("waiting")
        os.ftruncate(take, 44)
        saving.process.terminate()
        assert [line.split()[1] for line in saving.finish(code=-signal.SIGTERM)] == ["unfinished", f"{take}:"]
    assert read(b"out/\n\xff" + b"n" * 230 + b".wav.before-cut.partial") == b"x" * 8000
    assert read(b"out/\n\xff" + b"n" * 241 + b".wav.partial") == b"x" * 44


def test_a_writer_on_the_same_disk_is_mentioned_once():
    take = deleted("take.wav", b"sound")
    with Saving(ME, "out") as saving:
        saving.wait_for("same disk")
        os.close(take)
        saving.finish()
    lines = read(saving.log).splitlines()
    assert b"holding" in lines[0] and re.search(rb"same disk.* [0-9.]+ .iB free", lines[1]), lines
    assert read(saving.log).count(b"same disk") == 1


def test_a_block_that_cannot_be_read_for_a_while():
    contents = os.urandom(20_480)
    take = deleted("take.wav", contents)
    open("bad", "w").close()
    with Saving(ME, "out", env=TROUBLED) as saving:
        saving.wait_for("4096 bytes can't be read, from offset 4096")
        os.close(take)
        saving.wait_for("but for the skipped blocks")
        assert read("out/take.wav.partial") == contents[:4096] + bytes(4096) + contents[8192:]
        assert stored_zeros("out/take.wav.partial") == []
        os.unlink("bad")
        saving.finish()
    assert read("out/take.wav") == contents


run_all(globals())
