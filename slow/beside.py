#!/usr/bin/env python3
"""How far a log falls behind beside a real file of 4 GiB. Run it in an empty folder on a disk with
13 GiB free, with the built program's path in PROGRAM."""
import os
import sys
import threading
import time

sys.path.insert(0, os.path.join(os.path.dirname(os.path.abspath(__file__)), "../test"))
from helpers import APPEND, Recovering, deleted, read, run_all, wait_until

GIB = 1 << 30


def large(name):
    image, noise = deleted(name), os.urandom(1 << 20)
    for _ in range(4 * GIB >> 20):
        os.write(image, noise)
    return image


def follow_log_during(what, work):
    """Runs `recover` and `work`, and adds to a log whenever its copy has caught up."""
    log, worst = deleted("site/c.log", b"", APPEND), 0
    with Recovering("site", "out") as recovering:
        recovering.wait_for("holding")
        worker = threading.Thread(target=work, args=[recovering])
        worker.start()
        lines_to_go = 4
        while lines_to_go:
            lines_to_go -= not worker.is_alive()
            start = time.monotonic()
            os.write(log, b"line\n")
            wait_until(lambda: len(read("out/c.log.partial") or b"") == os.fstat(log).st_size, "the log is followed")
            worst = max(worst, time.monotonic() - start)
        os.close(log)
        assert recovering.finish()[0].split()[1:3] == ["complete", "out/b.img"]
    os.unlink("out/c.log")
    print(f"{what}: at most {worst:.2f} s behind")
    assert worst < 1


def test_a_log_is_followed_beside_a_file_that_is_copied_and_then_already_there():
    image = large("site/b.img")
    reader = os.open(f"/proc/self/fd/{image}", os.O_RDONLY)
    os.close(image)
    follow_log_during("copied", lambda recovering: recovering.wait_for("complete"))
    follow_log_during("already there", lambda recovering: (os.close(reader), recovering.wait_for("already there")))
    os.unlink("out/b.img")


def test_a_log_is_followed_beside_a_file_that_is_followed_and_cut():
    image = large("site/b.img")

    def work(recovering):
        for size in [4 * GIB, 2 * GIB, GIB - 1]:
            os.ftruncate(image, size)
            wait_until(lambda: [each.stat().st_size for each in os.scandir("out") if each.name == "b.img.partial"] == [size], "it's followed")
        os.close(image)
        recovering.wait_for("complete")

    follow_log_during("followed and cut", work)
    for name in ["out/b.img", "out/b.img.before-cut.partial"]:
        os.unlink(name)


run_all(globals(), alone=True)
