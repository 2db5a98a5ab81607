#!/usr/bin/env python3
"""What mustn't keep a file from being held and followed."""
import contextlib
import fcntl
import os
import pty
import random
import resource
import select
import signal
import subprocess
import sys
import time
from helpers import APPEND, ME, PROGRAM, Holder, Recovering, Saving
from helpers import deleted, files_in, heed_ctrl_c, pause, paused, preloading, read, run_all, sound, table, wait_until

SOUND = sound()
OTHER = sound()
MORE = sound(80_000)

resource.setrlimit(resource.RLIMIT_NOFILE, (resource.getrlimit(resource.RLIMIT_NOFILE)[1],) * 2)

# Takes a write lease, and gives it up or closes the file when it's asked to.
LEASER = """
import fcntl, os, signal, sys
file = int(sys.argv[1])
signal.signal(signal.SIGIO, lambda *_: os.close(file) if sys.argv[2] == "close" else fcntl.fcntl(file, fcntl.F_SETLEASE, fcntl.F_UNLCK))
fcntl.fcntl(file, fcntl.F_SETLEASE, fcntl.F_WRLCK)
print(flush=True)
sys.stdin.read()
"""

# With this preloaded, a file of 8 MiB takes as long to read, sync and free as a far larger one.
SHIM = r"""
#define _GNU_SOURCE
#include <dlfcn.h>
#include <fcntl.h>
#include <sys/stat.h>
#include <unistd.h>

static int is_large(int descriptor, int must_be_deleted) {
  struct stat info;
  if (fcntl(descriptor, F_GETFL) & O_PATH || fstat(descriptor, &info)) return 0;
  return info.st_size >= 8 << 20 && !(must_be_deleted && info.st_nlink);
}

ssize_t pread64(int descriptor, void *bytes, size_t count, off64_t at) {
  if (is_large(descriptor, 1)) usleep(40000);
  return ((ssize_t (*)(int, void *, size_t, off64_t))dlsym(RTLD_NEXT, "pread64"))(descriptor, bytes, count, at);
}

int fsync(int descriptor) {
  if (is_large(descriptor, 0)) usleep(2500000);
  return ((int (*)(int))dlsym(RTLD_NEXT, "fsync"))(descriptor);
}

int close(int descriptor) {
  if (is_large(descriptor, 1)) usleep(2500000);
  return ((int (*)(int))dlsym(RTLD_NEXT, "close"))(descriptor);
}
"""

SLOWED = preloading(SHIM)
IMAGE = random.randbytes(8 << 20)


@contextlib.contextmanager
def leasing(descriptor, when_asked="unlock"):
    command = [sys.executable, "-c", LEASER, str(descriptor), when_asked]
    with subprocess.Popen(command, stdin=subprocess.PIPE, stdout=subprocess.PIPE, pass_fds=[descriptor]) as leaser:
        try:
            os.close(descriptor)
            leaser.stdout.readline()
            yield leaser
        finally:
            leaser.kill()


def test_a_paused_lease_delays_no_other_file():
    document, log = deleted("site/a.doc", SOUND), deleted("site/c.log", OTHER)
    with leasing(document) as leaser, Holder(log) as writer:
        pause(leaser)
        with Recovering("site", "out") as recovering:
            wait_until(lambda: read(recovering.log).count(b"holding") == 2, "both are held", seconds=10)
            writer.exit()
            wait_until(lambda: read("out/c.log") == OTHER, "the log is complete", seconds=10)
            leaser.send_signal(signal.SIGCONT)
            recovering.wait_for(f"waiting for process {leaser.pid} ")
            leaser.stdin.close()
            assert recovering.finish() == [f"{leaser.pid}:{document} complete out/a.doc site/a.doc", f"{writer.pid}:{log} complete out/c.log site/c.log"]
    assert files_in("out") == {"out/a.doc": SOUND, "out/c.log": OTHER}


def test_a_leased_file_is_held_while_it_is_waited_for():
    document = deleted("a.doc", SOUND)
    with leasing(document) as leaser:
        pause(leaser)
        with Saving(leaser.pid, "killed") as saving:
            wait_until(lambda: b"holding" in read(saving.log), "it's held", seconds=10)
            leaser.kill()
            saving.finish()
    with leasing(deleted("a.doc", SOUND), when_asked="close") as leaser, Saving(leaser.pid, "closed") as saving:
        saving.finish()
    assert read("killed/a.doc") == read("closed/a.doc") == SOUND


def test_a_stop_does_not_wait_for_a_paused_lease():
    document, log = deleted("site/a.doc", SOUND), deleted("site/c.log", OTHER, os.O_RDONLY)
    with leasing(document) as leaser, Holder(log) as reader, paused(leaser), Recovering("site", "out") as recovering:
        recovering.wait_for("complete")
        time.sleep(2)
        recovering.process.terminate()
        recovering.process.wait(10)
        assert recovering.finish(code=-signal.SIGTERM) == [
            f"{leaser.pid}:{document} not rescued - site/a.doc",
            f"{reader.pid}:{log} complete out/c.log site/c.log",
        ]
    assert f"pid {leaser.pid} fd {document}: the last pass failed: another program still has a lease" in read(recovering.log).decode()
    assert files_in("out") == {"out/c.log": OTHER}


@contextlib.contextmanager
def recovering_into_full_pipe(is_blocking=True):
    """Gives the tool, and a function that at last reads its standard error to the end."""
    reader, writer = os.pipe()
    filler = os.write(writer, b"." * fcntl.fcntl(writer, fcntl.F_GETPIPE_SZ))
    os.set_blocking(writer, is_blocking)
    with subprocess.Popen([PROGRAM, "recover", "site", "out"], stdout=subprocess.PIPE, stderr=writer, text=True, preexec_fn=heed_ctrl_c) as tool, open(reader) as pipe:
        try:
            os.close(writer)
            yield tool, lambda: [line for line in pipe.read()[filler:].splitlines() if "look at" not in line]
        finally:
            tool.kill()


def test_nothing_waits_for_a_pager():
    logs = [deleted(f"site/{number:04}.log", SOUND, APPEND) for number in range(1000)]
    with recovering_into_full_pipe() as (tool, read_lines):
        wait_until(lambda: read("out/0999.log.partial") == SOUND, "all are copied", seconds=30)
        os.ftruncate(logs[0], 0)
        for log in logs:
            os.close(log)
        wait_until(lambda: read("out/0999.log") == SOUND, "all are complete")
        lines = read_lines()
        assert [row.split()[1] for row in table(tool.stdout.read())[:1000]] == ["complete"] * 1000 and tool.wait() == 0
    assert read("out/0000.log.before-cut.partial") == SOUND
    assert lines[:1000] == [f"rescue: pid {ME} fd {log}: holding {os.getcwd()}/site/{number:04}.log" for number, log in enumerate(logs)]
    assert sorted(lines[-1000:]) == sorted(f"rescue: pid {ME} fd {log}: complete, in out/{number:04}.log" for number, log in enumerate(logs))


def test_the_last_pass_does_not_wait_for_a_pager():
    log = deleted("site/a.log", SOUND, APPEND)
    for is_blocking in [True, False]:
        os.ftruncate(log, 8000)
        with recovering_into_full_pipe(is_blocking) as (tool, read_lines):
            wait_until(lambda: read("out/a.log.partial") == SOUND, "it's copied", seconds=10)
            with paused(tool):
                os.write(log, MORE)
                tool.terminate()
            wait_until(lambda: read("out/a.log.partial") == SOUND + MORE, "the last pass is made", seconds=10)
            lines = read_lines()
            assert "holding" in lines[0] and "stopping" in lines[-1], lines
            assert table(tool.stdout.read()) == [f"{ME}:{log} unfinished out/a.log.partial site/a.log"] and tool.wait() == -signal.SIGTERM
        os.unlink("out/a.log.partial")


def test_a_second_ctrl_c_ends_the_wait_for_a_pager():
    log = deleted("site/a.log", SOUND, APPEND)
    with recovering_into_full_pipe() as (tool, _):
        wait_until(lambda: read("out/a.log.partial") == SOUND, "it's copied", seconds=10)
        os.write(log, MORE[:100])
        tool.send_signal(signal.SIGINT)
        wait_until(lambda: read("out/a.log.partial") == SOUND + MORE[:100], "the last pass is made", seconds=10)
        time.sleep(1.5)
        assert tool.poll() is None
        tool.send_signal(signal.SIGINT)
        assert tool.wait(10) == -signal.SIGINT and tool.stdout.read() == ""
    assert files_in("out") == {"out/a.log.partial": SOUND + MORE[:100]}


def test_nothing_waits_for_a_paused_terminal():
    first, second = deleted("site/a.log", SOUND, APPEND), deleted("site/b.log", SOUND, APPEND)
    keyboard, terminal = pty.openpty()
    with subprocess.Popen([PROGRAM, "recover", "site", "out"], stdout=terminal, stderr=terminal) as tool:
        try:
            shown = b""
            while shown.count(b"holding") < 2:
                shown += os.read(keyboard, 4096)
            os.write(keyboard, b"\x13")
            wait_until(lambda: not select.select([], [terminal], [], 0)[1], "the terminal is paused")
            os.close(first)
            wait_until(lambda: read("out/a.log") == SOUND, "the first is complete", seconds=10)
            os.write(second, MORE)
            wait_until(lambda: read("out/b.log.partial") == SOUND + MORE, "the second is followed", seconds=10)
            os.ftruncate(second, 0)
            os.close(second)
            os.write(keyboard, b"\x11")
            assert tool.wait(60) == 0
        finally:
            tool.kill()
    assert files_in("out") == {"out/a.log": SOUND, "out/b.log": b"", "out/b.log.before-cut.partial": SOUND + MORE}


def test_a_log_is_kept_if_it_is_cut_beside_a_large_file():
    deleted("site/b.img", IMAGE, os.O_RDONLY)
    logs = [deleted(f"site/{name}.log", SOUND, APPEND) for name in "ac"]
    with Recovering("site", "out", env=SLOWED) as recovering:
        wait_until(lambda: read(recovering.log).count(b"holding") == 3, "all are held")
        time.sleep(0.3)
        for log in logs:
            os.write(log, MORE)
        time.sleep(2)
        for log in logs:
            os.ftruncate(log, 0)
            os.close(log)
        assert [row.split()[1] for row in recovering.finish()[:3]] == ["complete"] * 3
    kept = {f"out/{name}.log.before-cut.partial": SOUND + MORE for name in "ac"}
    assert files_in("out") == {"out/a.log": b"", "out/b.img": IMAGE, "out/c.log": b"", **kept}


def test_a_log_is_followed_at_every_stage_of_a_large_file():
    deleted("site/b.img", IMAGE, os.O_RDONLY)
    for news in [b"complete, in out/b.img", b"already there, in out/b.img"]:
        log = deleted("site/c.log", SOUND, APPEND)
        with Recovering("site", "out", env=SLOWED) as recovering:
            recovering.wait_for("holding")

            # The last two are for the time when the large file is let go.
            lines_to_go = 2
            while lines_to_go:
                lines_to_go -= news in read(recovering.log)
                os.write(log, b"line\n")
                wait_until(lambda: len(read("out/c.log.partial") or b"") == os.fstat(log).st_size, "the log is followed", seconds=2)
            os.close(log)
            recovering.finish()
        assert read("out/b.img") == IMAGE
        os.unlink("out/c.log")


run_all(globals(), alone=True)
