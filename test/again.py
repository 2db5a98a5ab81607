#!/usr/bin/env python3
"""Rescues real deleted files that may be in the folder already."""
import fcntl
import itertools
import mmap
import os
import random
import resource
import signal
import subprocess
import time
from helpers import APPEND, CAP_DAC_OVERRIDE, CAP_DAC_READ_SEARCH, CAP_LEASE, ME, PROGRAM, Holder, Mapping, Recovering, Saving
from helpers import deleted, drop_capabilities, files_in, paused, read, run, run_all, sound, table

SOUND = sound()
OTHER = SOUND[:-1] + bytes([SOUND[-1] % 255 + 1])


def put(files):
    for name, contents in files.items():
        os.makedirs(os.path.dirname(name), exist_ok=True)
        with open(name, "wb") as file:
            file.write(contents)


def expect_saved(take, news, copy, **options):
    """Runs `save`, which has to say just this of take.wav."""
    with Saving(ME, os.path.dirname(copy), take, **options) as saving:
        assert saving.finish() == [f"{take} complete {copy} take.wav"]
    assert read(saving.log).decode().splitlines()[1:] == [f"rescue: fd {take}: {news}, in {copy}"]


def test_a_second_recover_makes_nothing():
    database = deleted("site/db/app.db", SOUND, os.O_RDONLY)
    for news in ["complete", "already there"]:
        done = run("recover", "site", "out")
        assert table(done.stdout) == [f"{ME}:{database} complete out/db/app.db site/db/app.db"]
        assert done.stderr.endswith(f"pid {ME} fd {database}: {news}, in out/db/app.db\n")
        assert files_in("out") == {"out/db/app.db": SOUND}


def test_a_match_is_left_as_it_is():
    take = deleted("take.wav", SOUND, os.O_RDONLY)
    put({"out/take.wav": SOUND})
    os.chmod("out/take.wav", 0o444)
    os.utime("out/take.wav", (time.time() - 365 * 24 * 3600,) * 2)
    before = os.stat("out/take.wav")
    expect_saved(take, "already there", "out/take.wav")
    assert os.stat("out/take.wav") == before and os.listdir("out") == ["take.wav"]


def test_a_file_that_differs_by_a_byte_is_just_a_taken_name():
    take = deleted("take.wav", SOUND, os.O_RDONLY)
    for out, theirs in enumerate([OTHER, SOUND + b"x", SOUND + b"\0", SOUND[:-1]]):
        put({f"{out}/take.wav": theirs})
        expect_saved(take, "complete", f"{out}/take-2.wav")
        expect_saved(take, "already there", f"{out}/take-2.wav")
        assert files_in(str(out)) == {f"{out}/take.wav": theirs, f"{out}/take-2.wav": SOUND}


def test_no_name_is_tried_after_the_one_that_is_free():
    take = deleted("take.wav", SOUND, os.O_RDONLY)
    there = {"out/take.wav": OTHER, "out/take-3.wav": SOUND}
    put(there)
    expect_saved(take, "complete", "out/take-2.wav")
    assert files_in("out") == {**there, "out/take-2.wav": SOUND}

    put({"out/take-2.wav": OTHER})
    expect_saved(take, "already there", "out/take-3.wav")
    assert files_in("out") == {**there, "out/take-2.wav": OTHER}


def test_a_link_or_a_pipe_is_just_a_taken_name():
    take = deleted("take.wav", SOUND, os.O_RDONLY)
    put({"linked/target": SOUND})
    os.symlink("target", "linked/take.wav")
    os.mkdir("piped")
    os.mkfifo("piped/take.wav")
    for out in ["linked", "piped"]:
        expect_saved(take, "complete", f"{out}/take-2.wav")
        assert read(f"{out}/take-2.wav") == SOUND


def obey_modes():
    """Makes root as bound by a file's mode as anyone else."""
    drop_capabilities(CAP_DAC_OVERRIDE, CAP_DAC_READ_SEARCH)


def test_a_file_that_cannot_be_read_is_just_a_taken_name():
    take = deleted("take.wav", SOUND, os.O_RDONLY)
    put({"out/take.wav": SOUND})
    os.chmod("out/take.wav", 0)
    expect_saved(take, "complete", "out/take-2.wav", preexec_fn=obey_modes)


def test_a_leased_file_is_just_a_taken_name():
    take = deleted("take.wav", SOUND, os.O_RDONLY)
    put({"out/take.wav": SOUND})
    signal.signal(signal.SIGIO, signal.SIG_IGN)
    fcntl.fcntl(os.open("out/take.wav", os.O_RDWR), fcntl.F_SETLEASE, fcntl.F_WRLCK)
    expect_saved(take, "complete", "out/take-2.wav")


def test_a_match_is_only_sought_under_the_files_own_names_in_its_own_folder():
    first, second = deleted("site/a/x.log", SOUND, os.O_RDONLY), deleted("site/b/y.log", OTHER, os.O_RDONLY)
    there = {"out/a/x.log": SOUND, "out/b/z.log": OTHER, "out/y.log": OTHER}
    put(there)
    done = run("recover", "site", "out")
    assert table(done.stdout) == [f"{ME}:{first} complete out/a/x.log site/a/x.log", f"{ME}:{second} complete out/b/y.log site/b/y.log"]
    assert f"fd {first}: already there, in out/a/x.log\n" in done.stderr and done.stderr.count("already there") == 1
    assert files_in("out") == {**there, "out/b/y.log": OTHER}


def test_a_large_file_that_was_put_back_needs_no_room():
    image = random.randbytes(64 << 20)
    base = deleted("vm/base.img", image, os.O_RDONLY)
    put({"vm/base.img": image})

    # A limit on what it may write stands in for a disk with 1 MiB free.
    with Recovering("vm", "vm", preexec_fn=lambda: resource.setrlimit(resource.RLIMIT_FSIZE, (1 << 20,) * 2)) as recovering:
        assert recovering.finish() == [f"{ME}:{base} complete vm/base.img vm/base.img"]
    assert b"already there" in read(recovering.log) and os.listdir("vm") == ["base.img"]
    os.unlink("vm/base.img")


def test_a_run_that_ends_after_another_removes_its_draft():
    take = deleted("take.wav", SOUND)
    with Saving(ME, "out") as first:
        first.wait_for("waiting")
        with Saving(ME, "out") as second:
            second.wait_for("waiting")
            with paused(second.process):
                os.close(take)
                assert first.finish() == [f"{take} complete out/take.wav take.wav"]
                assert sorted(os.listdir("out")) == ["take-2.wav.partial", "take.wav"]
            assert second.finish() == [f"{take} complete out/take.wav take.wav"]
    assert files_in("out") == {"out/take.wav": SOUND}


def test_a_stop_does_not_look_for_a_match():
    log = deleted("site/a.log", SOUND, APPEND)
    put({"out/a.log": SOUND})
    before = os.stat("out/a.log")
    with Recovering("site", "out") as recovering:
        recovering.wait_for("copied so far")
        recovering.process.terminate()
        assert recovering.finish(code=-signal.SIGTERM) == [f"{ME}:{log} unfinished out/a-2.log.partial site/a.log"]
    assert os.stat("out/a.log") == before
    assert files_in("out") == {"out/a.log": SOUND, "out/a-2.log.partial": SOUND}


def test_a_draft_is_not_taken_for_a_file_whose_name_ends_in_partial():
    take, _ = deleted("take", SOUND), deleted("take.partial", SOUND, os.O_RDONLY)
    with Saving(ME, "out") as saving:
        saving.wait_for("complete")
        os.close(take)
        saving.finish()
    assert files_in("out") == {"out/take": SOUND, "out/take-2.partial": SOUND}

    put({"again/take.partial": SOUND})
    assert "already there, in again/take.partial" in run("save", ME, "again").stderr


def test_a_numbered_copy_leaves_another_file_its_own_name():
    for site, second in [("site", OTHER), ("twins", SOUND)]:
        data, data_2 = deleted(f"{site}/data", SOUND, os.O_RDONLY), deleted(f"{site}/data-2", second, os.O_RDONLY)
        put({f"{site}/data": b"new"})
        for matches in [0, 2]:
            done = run("recover", site, site)
            assert table(done.stdout) == [f"{ME}:{data} complete {site}/data-3 {site}/data", f"{ME}:{data_2} complete {site}/data-2 {site}/data-2"]
            assert done.stderr.count("already there") == matches
            assert files_in(site) == {f"{site}/data": b"new", f"{site}/data-2": second, f"{site}/data-3": SOUND}


def test_a_name_is_only_kept_for_a_file_that_is_being_rescued():
    first, second, third = [deleted(name, SOUND[at:], os.O_RDONLY) for at, name in enumerate(["log", "log", "log-2"])]
    run("save", ME, "all")
    assert files_in("all") == {"all/log": SOUND, "all/log-3": SOUND[1:], "all/log-2": SOUND[2:]}
    run("save", ME, "two", first, second)
    assert files_in("two") == {"two/log": SOUND, "two/log-2": SOUND[1:]}


def without_leases():
    """Keeps the kernel from telling root of the writers of someone else's file."""
    drop_capabilities(CAP_LEASE)


def expect_recovered(site, database, copy, can_ask_kernel):
    """Runs `recover` on a site whose app.db has been put back, which has to end with this copy."""
    if not can_ask_kernel and os.geteuid() == 0:
        os.chown(f"{site}/app.db", 12345, -1)
    with Recovering(site, site, preexec_fn=None if can_ask_kernel else without_leases) as recovering:
        assert recovering.finish() == [f"{ME}:{database} complete {site}/{copy} {site}/app.db"]
    assert (b"already there" in read(recovering.log)) == (copy == "app.db")
    assert files_in(site) == {f"{site}/app.db": SOUND, f"{site}/{copy}": SOUND}


def test_a_file_that_is_open_for_writing_is_just_a_taken_name():
    for site, (can_ask_kernel, flags) in enumerate(itertools.product([True, False], [os.O_WRONLY, os.O_RDWR, os.O_RDONLY])):
        database = deleted(f"{site}/app.db", SOUND, os.O_RDONLY)
        put({f"{site}/app.db": SOUND})
        os.link(f"{site}/app.db", f"other-name-{site}")
        with Holder(os.open(f"other-name-{site}", flags)):
            expect_recovered(str(site), database, "app.db" if flags == os.O_RDONLY else "app-2.db", can_ask_kernel)


def test_a_file_is_a_match_again_once_its_writer_has_closed_it():
    deleted("site/app.db", SOUND, os.O_RDONLY)
    put({"site/app.db": SOUND})
    with Holder(os.open("site/app.db", os.O_WRONLY)):
        for news in ["complete", "already there"]:
            assert run("recover", "site", "site").stderr.endswith(f"{news}, in site/app-2.db\n")
    assert run("recover", "site", "site").stderr.endswith("already there, in site/app.db\n")
    assert files_in("site") == {"site/app.db": SOUND, "site/app-2.db": SOUND}


def test_a_file_with_a_mapping_that_can_write_is_just_a_taken_name():
    kinds = [(os.O_RDWR, mmap.PROT_READ | mmap.PROT_WRITE), (os.O_RDWR, mmap.PROT_READ), (os.O_RDONLY, mmap.PROT_READ)]
    mappings = []
    for site, (can_ask_kernel, (flags, rights)) in enumerate(itertools.product([True, False], kinds)):
        database = deleted(f"{site}/app.db", SOUND, os.O_RDONLY)
        put({f"{site}/app.db": SOUND})
        mappings.append(Mapping(os.open(f"{site}/app.db", flags), 8000, rights))
        expect_recovered(str(site), database, "app.db" if flags == os.O_RDONLY else "app-2.db", can_ask_kernel)

    # Not sooner, since /proc/PID/map_files can go on showing an earlier mapping's mode at one address.
    for mapping in mappings:
        mapping.close()


def test_the_file_that_the_tools_output_goes_to_is_just_a_taken_name():
    for site, limit in [("site", None), ("theirs", without_leases)]:
        log = deleted(f"{site}/run.log", b"", os.O_RDONLY)
        put({f"{site}/run.log": b""})
        if limit and os.geteuid() == 0:
            os.chown(f"{site}/run.log", 12345, -1)
        subprocess.run(["sh", "-c", f'exec "$0" recover {site} {site} > {site}/run.log', PROGRAM], preexec_fn=limit, check=True, timeout=60)
        assert table(read(f"{site}/run.log").decode()) == [f"{ME}:{log} complete {site}/run-2.log {site}/run.log"]
        assert read(f"{site}/run-2.log") == b""


run_all(globals(), alone=True)
