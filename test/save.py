#!/usr/bin/env python3
"""Rescues real deleted files from real writers."""
import ctypes
import mmap
import os
import socket
import subprocess
from helpers import APPEND, LIBC, ME, PROGRAM, Mapping, Saving, deleted, paused, read, run, run_all, stored_zeros, table, wait_until


def test_a_recording_is_followed_to_its_end():
    recording = deleted("take.wav", b"....first")
    with Saving(ME, "out") as saving:
        saving.wait_for(f"waiting for process {ME}")
        os.pwrite(recording, b" second", 9)
        os.pwrite(recording, b"head", 0)
        wait_until(lambda: read("out/take.wav.partial") == b"headfirst second", "it catches up")

        os.pwrite(recording, b"HEAD", 0)
        os.pwrite(recording, b" last", 16)
        os.close(recording)
        assert saving.finish() == [f"{recording} complete out/take.wav take.wav"]
    assert os.listdir("out") == ["take.wav"] and read("out/take.wav") == b"HEADfirst second last"
    assert os.stat("out/take.wav").st_mode & 0o777 == 0o600


def test_namesakes_stay_apart_and_nothing_is_overwritten():
    os.mkdir("out")
    with open("out/log", "wb") as file:
        file.write(b"mine")
    first = deleted("log", b"first", os.O_RDONLY)
    second = deleted("log", b"second", os.O_RDONLY)
    again = os.open(f"/proc/self/fd/{first}", os.O_RDONLY)
    assert table(run("save", ME, "out").stdout) == [f"{first},{again} complete out/log-2 log", f"{second} complete out/log-3 log"]
    assert [read(f"out/{name}") for name in sorted(os.listdir("out"))] == [b"mine", b"first", b"second"]


def test_only_the_chosen_files_are_rescued():
    deleted("busy")
    chosen = deleted("chosen", b"", os.O_RDONLY)
    done = run("save", ME, "out", 999, chosen, chosen, code=1)
    assert table(done.stdout) == [f"{chosen} complete out/chosen chosen", "999 not rescued - -"]
    assert "fd 999: can't be rescued: it isn't an open, deleted file" in done.stderr
    assert os.listdir("out") == ["chosen"]


def test_awkward_names():
    names = [b"-\n\xff (deleted)", b"n" * 251 + b".wav"]
    for name in names:
        deleted(name, name, os.O_RDONLY)
    run("save", ME, os.fsdecode(b"out\xfe"))
    assert read(b"out\xfe/" + names[0]) == names[0] and read(b"out\xfe/" + b"n" * 243 + b".wav") == names[1]


def test_holes_stay_empty():
    image = deleted("image", b"x" * (4 << 20))
    os.pwrite(image, b"middle", 1 << 39)
    os.ftruncate(image, 1 << 40)
    with Saving(ME, "out") as saving:
        saving.wait_for("waiting")
        punch_and_keep_size = 3
        assert LIBC.fallocate(image, punch_and_keep_size, ctypes.c_int64(4096), ctypes.c_int64(4 << 20)) == 0
        os.close(image)
        saving.finish()
    with open("out/image", "rb") as copy:
        status = os.fstat(copy.fileno())
        assert status.st_size == 1 << 40 and status.st_blocks * 512 <= 64 << 10, status
        assert copy.read(4 << 20) == b"x" * 4096 + bytes((4 << 20) - 4096)
        assert os.pread(copy.fileno(), 8, (1 << 39) - 1) == b"\0middle\0"
    os.unlink("out/image")


def test_a_file_that_is_cut_and_becomes_all_hole():
    for number, contents in enumerate([b"x" * 8192, bytes(6000) + b"x"]):
        image = deleted("image", contents)
        with Saving(ME, number) as saving:
            saving.wait_for("waiting")

            # The tool sees just the new size, and not the empty file in between.
            with paused(saving.process):
                os.ftruncate(image, 0)
                os.ftruncate(image, 5000)
                os.close(image)
            saving.finish()
        assert read(f"{number}/image") == bytes(5000) and stored_zeros(f"{number}/image") == []


def test_a_child_that_goes_on_writing():
    log = deleted("log", b"parent ", APPEND)
    with Saving(ME, "out") as saving:
        saving.wait_for(f"waiting for process {ME}")
        with subprocess.Popen(["cat"], stdin=subprocess.PIPE, stdout=log) as child:
            os.close(log)
            saving.wait_for(f"waiting for process {child.pid} ")
            child.stdin.write(b"child")
            child.stdin.close()

            # The child isn't reaped yet, and a zombie is no writer.
            saving.finish()
    assert read("out/log") == b"parent child"


def test_a_writer_that_only_has_a_mapping():
    descriptor = deleted("table", b"." * 8192)
    reader = os.open(f"/proc/self/fd/{descriptor}", os.O_RDONLY)
    mapping = Mapping(descriptor, 8192, mmap.PROT_READ | mmap.PROT_WRITE)
    with Saving(ME, "out", reader) as saving:
        saving.wait_for(f"waiting for process {ME}")
        mapping.write(8188, b"last")
        mapping.close()
        saving.finish()
    assert read("out/table") == b"." * 8188 + b"last"


def test_a_mapping_that_is_read_only_between_writes():
    descriptor = deleted("table", b"." * 4096)
    reader = os.open(f"/proc/self/fd/{descriptor}", os.O_RDONLY)
    mapping = Mapping(descriptor, 4096, mmap.PROT_READ)

    # A reader's mapping looks just the same in /proc/PID/maps, and isn't waited for.
    with mmap.mmap(reader, 4096, prot=mmap.PROT_READ), Saving(ME, "out", reader) as saving:
        saving.wait_for(f"waiting for process {ME}")
        mapping.protect(mmap.PROT_READ | mmap.PROT_WRITE)
        mapping.write(0, b"last")
        mapping.close()
        saving.finish()
    assert read("out/table") == b"last" + b"." * 4092


def test_a_writer_that_is_in_no_process():
    descriptor = deleted("log", b"sent ", APPEND)
    sender, receiver = socket.socketpair()
    with sender, receiver, Saving(ME, "out") as saving:
        saving.wait_for(f"waiting for process {ME}")
        socket.send_fds(sender, [b"."], [descriptor])
        os.close(descriptor)
        saving.wait_for("a writer that can't be seen")
        _, [descriptor], _, _ = socket.recv_fds(receiver, 1, 1)
        os.write(descriptor, b"received")
        os.close(descriptor)
        saving.finish()
    assert read("out/log") == b"sent received"


def test_a_rescue_that_is_started_by_the_writer():
    log = deleted("log", b"text")
    with Saving(ME, "out", pass_fds=[log]) as saving:
        saving.wait_for("waiting")
        os.close(log)
        wait_until(lambda: read("out/log") == b"text", "it's complete")
        saving.finish()


def test_a_rescue_whose_own_output_is_the_deleted_file():
    log = deleted("log", b"text", os.O_RDWR | os.O_APPEND)
    with subprocess.Popen([PROGRAM, "save", str(ME), "out"], stdout=log, stderr=log) as tool:
        try:
            wait_until(lambda: read("out/log.partial"), "it has been copied")
            reader = os.open(f"/proc/self/fd/{log}", os.O_RDONLY)
            os.close(log)
            assert tool.wait(60) == 3, "the report had nowhere to go"
        finally:
            tool.kill()
    assert read("out/log") == os.read(reader, 1000) == b"text"


def test_two_rescues_at_once_into_one_folder():
    log = deleted("log", b"text")
    with Saving(ME, "out", log) as first, Saving(ME, "out", log) as second:
        first.wait_for("waiting")
        second.wait_for("waiting")
        os.close(log)
        rows = sorted(first.finish() + second.finish())

    # The one that's to make out/log-2 doesn't, if the other has finished by the time that it looks.
    was_there = b"already there, in out/log\n" in read(first.log) + read(second.log)
    names = ["log", "log"] if was_there else ["log", "log-2"]
    assert rows == [f"{log} complete out/{name} log" for name in names]
    assert {name: read(f"out/{name}") for name in os.listdir("out")} == dict.fromkeys(names, b"text")


def test_what_is_refused_at_the_start():
    assert run("save", ME, "out", code=2).stderr == f"rescue: found no deleted files open in process {ME}\n"
    assert os.listdir(".") == []

    deleted("log")
    open("file", "w").close()
    assert run("save", ME, "file/out", code=2).stderr.startswith("rescue: can't save in file/out")


def test_a_folder_that_seems_writable_but_takes_no_file():
    deleted("log", b"text", os.O_RDONLY)
    no_room_for_a_name = "/".join(["d" * 200] * 20 + ["d" * 70])
    for folder in ["/proc", no_room_for_a_name]:
        with Saving(ME, folder) as saving:
            wait_until(lambda: read(saving.log), "it says something")
            assert read(saving.log).startswith(b"rescue: can't save in "), read(saving.log)
            saving.finish(code=2)


def test_a_folder_that_was_deleted_along_with_the_file():
    os.mkdir("project")
    os.chdir("project")
    deleted("log", b"text", os.O_RDONLY)
    os.rmdir("../project")
    for folder in [".", "./", "out", "out/more"]:
        tool = subprocess.run([PROGRAM, "save", str(ME), folder], capture_output=True, text=True, timeout=30)
        assert tool.returncode == 2 and tool.stderr.startswith("rescue: can't save in "), tool


run_all(globals())
