#!/usr/bin/env python3
"""Lists the deleted files of real processes."""
import os
import subprocess
import sys
from helpers import ME, deleted, run, run_all, table, wait_until


def rows(pid):
    return table(run("list", pid).stdout)


def test_one_row_for_each_file():
    first = deleted("take.wav")
    second = deleted("take.wav")
    again = os.dup(first)
    os.ftruncate(second, 3 << 30)
    assert rows(ME) == [f"{first},{again} 0 B 0 B take.wav", f"{second} 3.0 GiB 0 B take.wav"]
    assert run("list", ME).stdout.split()[:5] == ["FD", "SIZE", "ON", "DISK", "WAS"]


def test_lookalikes_are_left_out():
    os.open("kept (deleted)", os.O_CREAT | os.O_RDWR)
    os.open("first", os.O_CREAT | os.O_RDWR)
    os.link("first", "second")
    os.unlink("first")
    os.mkfifo("pipe")
    os.open("pipe", os.O_RDWR)
    os.unlink("pipe")
    os.mkdir("folder")
    os.open("folder", os.O_RDONLY)
    os.rmdir("folder")
    os.memfd_create("memory")
    done = run("list", ME)
    assert (done.stdout, done.stderr) == ("", f"rescue: found no deleted files open in process {ME}\n")


def test_names_are_safe_to_print():
    descriptor = deleted(b"a\n\x1b[2J\xff (deleted)")
    assert rows(ME) == [f"{descriptor} 0 B 0 B a\ufffd\ufffd[2J\ufffd (deleted)"]


def test_a_path_too_long_to_show():
    for _ in range(20):
        os.mkdir("d" * 250)
        os.chdir("d" * 250)
    descriptor = deleted("deep")
    for _ in range(20):
        os.chdir("..")
        os.rmdir("d" * 250)
    assert rows(ME) == [f"{descriptor} 0 B 0 B (unknown name)"]


def test_a_process_whose_first_thread_has_ended():
    descriptor = deleted("log")
    script = "import ctypes, os, threading; threading.Thread(target=os.read, args=(0, 1)).start(); ctypes.CDLL(None).pthread_exit(0)"
    with subprocess.Popen([sys.executable, "-c", script], stdin=subprocess.PIPE, pass_fds=[descriptor]) as child:
        wait_until(lambda: ") Z" in open(f"/proc/{child.pid}/stat").read(), "the thread ends")
        assert rows(child.pid) == [f"{descriptor} 0 B 0 B log"]
        child.kill()


def test_wrong_arguments():
    assert run("list", 99999999, code=2).stderr == "rescue: there's no process 99999999\n"
    run("list", 0, code=2)
    run("list", "self", code=2)
    assert "usage" in run("--help").stdout


run_all(globals())
