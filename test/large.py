#!/usr/bin/env python3
"""Large files, many files, and a writer that never rests."""
import hashlib
import os
import random
import resource
import time
from helpers import ME, Saving, deleted, read, run, run_all, stored_zeros, table, wait_until


def digest(descriptor):
    total = hashlib.sha256()
    for at in range(0, os.fstat(descriptor).st_size, 1 << 20):
        total.update(os.pread(descriptor, 1 << 20, at))
    return total.digest()


def test_a_large_file_that_changes_all_over():
    chance = random.Random(1)
    noise = chance.randbytes(1 << 20)
    recording = deleted("video")
    for _ in range(256):
        os.write(recording, noise)

    with Saving(ME, "out") as saving:
        saving.wait_for("holding")
        end = time.monotonic() + 3
        while time.monotonic() < end:
            size = os.fstat(recording).st_size
            os.pwrite(recording, noise[: chance.randrange(20_000)], size + chance.choice([0, 0, 50_000]))
            os.pwrite(recording, chance.choice([noise[:9000], bytes(9000)]), chance.randrange(size))
            if chance.randrange(100) == 0:
                os.ftruncate(recording, size - chance.randrange(1 << 20))
            time.sleep(0.001)
        expected = digest(recording)
        os.close(recording)
        saving.finish()
    assert digest(os.open("out/video", os.O_RDONLY)) == expected
    assert stored_zeros("out/video") == []
    assert resource.getrusage(resource.RUSAGE_CHILDREN).ru_maxrss < 100_000, "it took over 100 MB"
    os.unlink("out/video")


def test_many_files_of_one_name():
    for number in range(300):
        deleted("log", b"%d" % number, os.O_RDONLY)
    rows = table(run("save", ME, "out").stdout)
    assert [read(row.split()[2]) for row in rows] == [b"%d" % number for number in range(300)]


def test_more_files_than_there_are_descriptors_for():
    logs = [deleted("log", b"text") for _ in range(70)]
    with Saving(ME, "out", preexec_fn=lambda: resource.setrlimit(resource.RLIMIT_NOFILE, (62, 62))) as saving:
        saving.wait_for(f"fd {logs[9]}: copied so far")
        for log in logs:
            os.close(log)
        assert [row.split()[1] for row in saving.finish(code=1)] == ["complete"] * 10 + ["not"] * 60


def test_whatever_it_is_started_with_it_can_finish_all_that_it_holds():
    for _ in range(40):
        deleted("log", b"text", os.O_RDONLY)
    spare = [os.open("/dev/null", os.O_RDONLY) for _ in range(100)]
    limit = lambda: resource.setrlimit(resource.RLIMIT_NOFILE, (150, 150))
    for count in range(0, 101, 5):
        with Saving(ME, count, pass_fds=spare[:count], preexec_fn=limit) as saving:
            wait_until(lambda: saving.process.poll() is not None or b"trying again" in read(saving.log), "it ends")
            assert b"trying again" not in read(saving.log), f"it ran out, with {count} inherited"
            copies = [row.split()[2] for row in saving.finish(code=1) if row.split()[1] == "complete"]
        assert len(copies) >= (150 - 32 - count) // 3
        assert sorted(copies) == sorted(f"{count}/{name}" for name in os.listdir(str(count)))


def test_inherited_descriptors_leave_room_for_fewer_holds():
    for _ in range(40):
        deleted("log", b"text", os.O_RDONLY)
    inherited = [os.open("/dev/null", os.O_RDONLY) for _ in range(100)]
    limit = lambda: resource.setrlimit(resource.RLIMIT_NOFILE, (135, 135))
    with Saving(ME, "out", pass_fds=inherited, preexec_fn=limit) as saving:
        saving.wait_for("complete")
        saving.finish(code=1)


run_all(globals())
