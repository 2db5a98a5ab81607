#!/usr/bin/env python3
"""Shells that move their descriptors about while the tool looks at them.

For a redirected command such as `: 4<&5`, a shell puts descriptor 4 aside as 10, and then back.
"""
from helpers import busy_shell, read, run, run_all, table


def test_files_that_take_turns_at_a_descriptor_keep_their_names():
    with busy_shell("printf 1 > one; printf 22 > two; exec 4<one 5<two; rm one two", ": 4<&5") as shell:
        for _ in range(100):
            for row in table(run("list", shell).stdout):
                assert (row.split()[1], row.split()[-1]) in [("1", "one"), ("2", "two")], row


def test_a_file_whose_descriptor_keeps_moving_is_rescued():
    with busy_shell("printf text > log; exec 4<log; rm log", ": 4</dev/null") as shell:
        for attempt in range(50):
            run("save", shell, attempt)
            assert read(f"{attempt}/log") == b"text"


run_all(globals())
