#!/usr/bin/env python3
"""Rescues real deleted files by where they were."""
import os
from helpers import Holder, Recovering, deleted, read, run, run_all


def test_a_file_with_many_holders_is_rescued_once():
    take = deleted("site/take.wav", b"first")
    again, appending = os.dup(take), os.dup(take)
    readers = [os.open(f"/proc/self/fd/{take}", os.O_RDONLY) for _ in range(3)]
    with Holder(take, again) as a, Holder(appending) as b, Holder(readers[0]) as c, Holder(readers[1]) as d, Holder(readers[2]) as e:
        holders = sorted(zip([each.pid for each in (a, b, c, d, e)], [take, appending, *readers]))
        with Recovering("site", "out") as saving:
            saving.wait_for("holding")
            a.exit()
            saving.wait_for(f"waiting for process {b.pid} ")
            assert os.listdir("out") == ["take.wav.partial"]
            with open(f"/proc/{b.pid}/fd/{appending}", "ab") as file:
                file.write(b" last")
            b.exit()
            shown = ",".join(f"{pid}:{number}" for pid, number in holders[:3])
            assert saving.finish() == [f"{shown},+2 complete out/take.wav site/take.wav"]
    assert read("out/take.wav") == b"first last"
    assert read(saving.log).count(b"holding") == 1 and b"pid %d fd %d: holding" % holders[0] in read(saving.log)


def test_nothing_is_made_if_nothing_matches():
    deleted("site/log")
    assert run("recover", "sit", "none", code=2).stderr.endswith(f"found no deleted files open at or below {os.getcwd()}/sit\n")
    assert os.listdir(".") == ["site"]


def test_a_folder_that_is_reached_by_a_link_inside_the_path():
    deleted("site/log", b"text", os.O_RDONLY)
    os.mkdir("disk")
    os.symlink("../disk", "site/link")
    for folder in ["site/link", "site/link/out"]:
        run("recover", "site", folder)
        assert read(f"{folder}/log") == b"text"


run_all(globals(), alone=True)
