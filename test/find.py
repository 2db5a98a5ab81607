#!/usr/bin/env python3
"""Finds the deleted files of real processes by where they were."""
import os
import shutil
from helpers import ME, Holder, deleted, run, run_all, table


def rows(path):
    return table(run("find", path).stdout)


def test_files_are_found_however_the_path_is_spelled():
    top = os.getcwd()
    log, database, other = deleted("site/logs/app.log"), deleted("site/db/app.log"), deleted("site2/x")
    shutil.rmtree("site")
    shutil.rmtree("site2")
    os.symlink(f"{top}/site", "link")
    with Holder(log) as first, Holder(database) as second, Holder(other):
        expected = [f"{second.pid}:{database} 0 B 0 B site/db/app.log", f"{first.pid}:{log} 0 B 0 B site/logs/app.log"]
        assert run("find", "site").stdout.split()[:5] == ["HOLDERS", "SIZE", "ON", "DISK", "WAS"]
        for path in ["site", "site/", f"{top}//site", "./site/db/..", "link"]:
            assert rows(path) == expected, path

        done = run("find", "sit")
        assert done.stdout == "" and done.stderr.endswith(f"found no deleted files open at or below {top}/sit\n")

        os.mkdir("removed")
        os.chdir("removed")
        os.rmdir("../removed")
        assert "full path" in run("find", ".", code=2).stderr
        found = run("find", f"{top}/site").stdout
        os.chdir(top)
        assert table(found) == expected


def test_a_current_folder_that_only_looks_removed():
    descriptor = deleted("site (deleted)/log")
    os.chdir("site (deleted)")
    assert rows(".") == [f"{ME}:{descriptor} 0 B 0 B log"]


def test_a_folder_whose_name_has_gone_to_a_file():
    descriptor = deleted("site/db/log")
    shutil.rmtree("site")
    open("site", "w").close()
    assert rows("site/db") == [f"{ME}:{descriptor} 0 B 0 B site/db/log"]


def test_a_path_is_taken_byte_for_byte():
    # The first is how Stet would escape a zero byte, and the second how it escapes the third.
    names = ["\U0010fe00", "\U0010feff", os.fsdecode(b"\xff")]
    descriptors = [deleted(f"{name}/log") for name in names]
    for name, descriptor in zip(names, descriptors):
        assert [row.split()[0] for row in rows(name)] == [f"{ME}:{descriptor}"]


def test_wrong_arguments():
    os.symlink("circle", "circle")
    assert "too many symbolic links" in run("find", "circle", code=2).stderr
    run("find", "", code=2)


run_all(globals(), alone=True)
