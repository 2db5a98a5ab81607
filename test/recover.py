#!/usr/bin/env python3
"""Rescues real deleted files by where they were."""
import contextlib
import os
import resource
import shutil
import subprocess
from helpers import CAP_SYS_PTRACE, PROGRAM, Holder, Recovering, deleted, drop_capabilities, files_in, paused, read, run, run_all, sound


def test_a_removed_tree_is_laid_out_as_it_was():
    log, database, other = deleted("site/logs/app.log", b"log"), deleted("site/db/app.log", b"db"), deleted("site2/x")
    shutil.rmtree("site")
    shutil.rmtree("site2")
    with Holder(log) as first, Holder(database) as second, Holder(other), Recovering("site", "out") as recovering:
        recovering.wait_for("holding")
        first.exit()
        second.exit()
        assert recovering.finish() == [
            f"{second.pid}:{database} complete out/db/app.log site/db/app.log",
            f"{first.pid}:{log} complete out/logs/app.log site/logs/app.log",
        ]
    assert files_in("out") == {"out/db/app.log": b"db", "out/logs/app.log": b"log"}


def test_a_tree_is_put_back_where_it_was():
    tree = {name: name.encode() for name in ["data/a/app.db", "data/b/app.db", "data/b/app.db-wal"]}
    for name, contents in tree.items():
        deleted(name, contents, os.O_RDONLY)
    shutil.rmtree("data")
    run("recover", "data/b/app.db", "one")
    assert files_in("one") == {"one/app.db": b"data/b/app.db"}
    run("recover", "data", "data")
    assert files_in("data") == tree
    assert {os.stat(folder).st_mode & 0o777 for folder, _, _ in os.walk("data")} == {0o700}


def test_a_dangling_link_will_do_for_the_path_but_not_for_the_folder():
    deleted("releases/7/db/app.db", b"rows", os.O_RDONLY)
    shutil.rmtree("releases")
    os.symlink("releases/7", "current")
    assert "can't save in current" in run("recover", "current", "current", code=2).stderr
    assert os.listdir(".") == ["current"]
    run("recover", "current", "releases/7")
    assert files_in("current") == {"current/db/app.db": b"rows"}


def test_a_link_is_not_followed_whenever_it_is_planted():
    odd = os.fsdecode(b"\n\xff" + b"n" * 253)
    logs = [deleted("site/logs/a.log", b"a"), deleted(f"site/{odd}/b.log", b"b")]
    os.mkdir("out")
    os.mkdir("elsewhere")
    os.symlink("../elsewhere", f"out/{odd}")
    with Recovering("site", "out") as recovering:
        recovering.wait_for(f"fd {logs[0]}: copied so far")
        with paused(recovering.process):
            shutil.rmtree("out/logs")
            os.symlink("../elsewhere", "out/logs")
        for log in logs:
            os.close(log)
        recovering.finish()
    assert files_in("out") == {"out/logs-2/a.log": b"a", f"out/{odd[:-2]}-2/b.log": b"b"}
    assert os.listdir("elsewhere") == []


def test_a_file_with_many_holders_is_rescued_once():
    take = deleted("site/take.wav", b"first")
    again, appending = os.dup(take), os.dup(take)
    readers = [os.open(f"/proc/self/fd/{take}", os.O_RDONLY) for _ in range(3)]
    with Holder(take, again) as a, Holder(appending) as b, Holder(readers[0]) as c, Holder(readers[1]) as d, Holder(readers[2]) as e:
        holders = sorted(zip([each.pid for each in (a, b, c, d, e)], [take, appending, *readers]))
        with Recovering("site", "out") as recovering:
            recovering.wait_for("holding")
            a.exit()
            recovering.wait_for(f"waiting for process {b.pid} ")
            assert os.listdir("out") == ["take.wav.partial"]
            with open(f"/proc/{b.pid}/fd/{appending}", "ab") as file:
                file.write(b" last")
            b.exit()
            shown = ",".join(f"{pid}:{number}" for pid, number in holders[:3])
            assert recovering.finish() == [f"{shown},+2 complete out/take.wav site/take.wav"]
    assert read("out/take.wav") == b"first last"
    assert read(recovering.log).count(b"holding") == 1 and b"pid %d fd %d: holding" % holders[0] in read(recovering.log)


def test_paths_near_the_limit():
    top = "/".join(["o" * 200] * 19)
    for size in range(200, 256):
        deleted(f"site/{'d' * size}/{size}-recording.wav", b"%d" % size, os.O_RDONLY)
    assert "trying again" not in run("recover", "site", top).stderr
    folders = {size: f"{top}/{'d' * size}" if size <= 235 else top for size in range(200, 256)}
    assert files_in(top) == {f"{folder}/{size}-recording.wav": b"%d" % size for size, folder in folders.items()}


def test_nothing_is_made_if_nothing_matches():
    deleted("site/log")
    assert run("recover", "sit", "none", code=2).stderr.endswith(f"found no deleted files open at or below {os.getcwd()}/sit\n")
    assert os.listdir(".") == ["site"]


def test_a_lost_report_leaves_the_copy_complete():
    contents = sound()
    deleted("site/a.log", contents, os.O_RDONLY)
    with open("/dev/full", "w") as full:
        done = subprocess.run([PROGRAM, "recover", "site", "out"], stdout=full, stderr=subprocess.PIPE, text=True, timeout=60)
    assert done.returncode == 3 and "complete, in out/a.log" in done.stderr and "the output was lost" in done.stderr, done
    assert files_in("out") == {"out/a.log": contents}


def test_a_folder_that_is_reached_by_a_link_inside_the_path():
    deleted("site/log", b"text", os.O_RDONLY)
    os.mkdir("disk")
    os.symlink("../disk", "site/link")
    for folder in ["site/link", "site/link/out"]:
        run("recover", "site", folder)
        assert read(f"{folder}/log") == b"text"


def test_two_at_once_into_one_folder():
    logs = [deleted(f"site/{number}/deep/log", b"%d" % number) for number in range(20)]
    with Recovering("site", "out") as first, Recovering("site", "out") as second:
        first.wait_for("waiting")
        second.wait_for("waiting")
        for log in logs:
            os.close(log)
        assert len(first.finish()) == len(second.finish()) == 20

    # The one that's to make log-2 doesn't, if the other has finished log by the time that it looks.
    news = read(first.log) + read(second.log)
    names = lambda number: ["log"] if b"already there, in out/%d/deep/log\n" % number in news else ["log", "log-2"]
    assert files_in("out") == {f"out/{number}/deep/{name}": b"%d" % number for number in range(20) for name in names(number)}


def limit_like_an_ordinary_user():
    """Without CAP_SYS_PTRACE, even root can't look at a process that has it, as we then do."""
    drop_capabilities(CAP_SYS_PTRACE)
    resource.setrlimit(resource.RLIMIT_NOFILE, (1024, 1024))


def test_many_processes_and_some_that_are_hidden():
    names = [[f"{process}/{number}/log" for number in range(10)] for process in range(30)]
    with contextlib.ExitStack() as stack:
        holders = []
        for own in names:
            descriptors = [deleted(f"site/{name}", name.encode()) for name in own]
            holders.append(stack.enter_context(Holder(*descriptors, preexec_fn=limit_like_an_ordinary_user)))
        with Recovering("site", "out", preexec_fn=limit_like_an_ordinary_user) as recovering:
            recovering.wait_for("holding")
            for holder in holders:
                holder.exit()
            assert [row.split()[1] for row in recovering.finish()] == ["complete"] * 300
    assert read(recovering.log).count(b"couldn't look at") == 1
    assert files_in("out") == {f"out/{name}": name.encode() for own in names for name in own}


def test_no_message_gets_into_an_original():
    log = deleted("site/log", b"text", os.O_RDWR | os.O_APPEND)
    with Holder(os.open(f"/proc/self/fd/{log}", os.O_RDONLY), preexec_fn=limit_like_an_ordinary_user):
        command = [PROGRAM, "recover", "site", "out"]
        with subprocess.Popen(command, stdout=subprocess.DEVNULL, stderr=log, preexec_fn=limit_like_an_ordinary_user) as tool:
            try:
                os.close(log)
                assert tool.wait(60) == 0
            finally:
                tool.kill()
    assert read("out/log") == b"text"


run_all(globals(), alone=True)
