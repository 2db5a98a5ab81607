#!/usr/bin/env python3
"""What mustn't keep a file from being held and followed."""
import contextlib
import os
import random
import signal
import subprocess
import sys
from helpers import Holder, Recovering, Saving, deleted, files_in, read, run_all, wait_until

SOUND = bytes(random.choices(range(1, 256), k=8000))
OTHER = bytes(random.choices(range(1, 256), k=8000))

# Takes a write lease, and gives it up or closes the file when it's asked to.
LEASER = """
import fcntl, os, signal, sys
file = int(sys.argv[1])
signal.signal(signal.SIGIO, lambda *_: os.close(file) if sys.argv[2] == "close" else fcntl.fcntl(file, fcntl.F_SETLEASE, fcntl.F_UNLCK))
fcntl.fcntl(file, fcntl.F_SETLEASE, fcntl.F_WRLCK)
print(flush=True)
sys.stdin.read()
"""


@contextlib.contextmanager
def leasing(descriptor, when_asked="unlock"):
    command = [sys.executable, "-c", LEASER, str(descriptor), when_asked]
    with subprocess.Popen(command, stdin=subprocess.PIPE, stdout=subprocess.PIPE, pass_fds=[descriptor]) as leaser:
        try:
            os.close(descriptor)
            leaser.stdout.readline()
            yield leaser
        finally:
            leaser.kill()


def pause(process):
    process.send_signal(signal.SIGSTOP)
    os.waitpid(process.pid, os.WUNTRACED)


def test_a_paused_lease_delays_no_other_file():
    document, log = deleted("site/a.doc", SOUND), deleted("site/c.log", OTHER)
    with leasing(document) as leaser, Holder(log) as writer:
        pause(leaser)
        with Recovering("site", "out") as saving:
            wait_until(lambda: read(saving.log).count(b"holding") == 2, "both are held", seconds=10)
            writer.exit()
            wait_until(lambda: read("out/c.log") == OTHER, "the log is complete", seconds=10)
            leaser.send_signal(signal.SIGCONT)
            saving.wait_for(f"waiting for process {leaser.pid} ")
            leaser.stdin.close()
            assert saving.finish() == [f"{leaser.pid}:{document} complete out/a.doc site/a.doc", f"{writer.pid}:{log} complete out/c.log site/c.log"]
    assert files_in("out") == {"out/a.doc": SOUND, "out/c.log": OTHER}


def test_a_leased_file_is_held_while_it_is_waited_for():
    document = deleted("a.doc", SOUND)
    with leasing(document) as leaser:
        pause(leaser)
        with Saving(leaser.pid, "killed") as saving:
            wait_until(lambda: b"holding" in read(saving.log), "it's held", seconds=10)
            leaser.kill()
            saving.finish()
    with leasing(deleted("a.doc", SOUND), when_asked="close") as leaser, Saving(leaser.pid, "closed") as saving:
        saving.finish()
    assert read("killed/a.doc") == read("closed/a.doc") == SOUND


run_all(globals(), alone=True)
