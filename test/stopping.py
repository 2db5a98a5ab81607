#!/usr/bin/env python3
"""What ends a rescue, and what mustn't."""
import os
import resource
import signal
import subprocess
from helpers import APPEND, ME, PROGRAM, Saving, deleted, files_in, heed_ctrl_c, read, run, run_all, sound, table, wait_until


def test_a_stop_keeps_all_that_was_written_but_does_not_call_it_complete():
    for stop in [signal.SIGINT, signal.SIGTERM]:
        done = deleted("done", b"whole", os.O_RDONLY)
        log = deleted("log", b"first")
        with Saving(ME, stop.name, done, log, preexec_fn=heed_ctrl_c) as saving:
            saving.wait_for("waiting")
            os.pwrite(log, b"First and last", 0)
            saving.process.send_signal(stop)
            assert saving.finish(code=-stop) == [
                f"{done} complete {stop.name}/done done",
                f"{log} unfinished {stop.name}/log.partial log",
            ]
        assert read(f"{stop.name}/log.partial") == b"First and last"


def test_unfinished_namesakes_leave_another_file_its_own_name():
    copies = {f"out/{name}.partial": sound() for name in ["log", "log-3", "log-2"]}
    names = ["log", "log", "log-2"]
    logs = [deleted(name, contents, APPEND) for name, contents in zip(names, copies.values())]
    with Saving(ME, "out") as saving:
        saving.wait_for(f"fd {logs[2]}: copied so far")
        saving.process.terminate()
        assert saving.finish(code=-signal.SIGTERM) == [f"{log} unfinished {copy} {name}" for log, copy, name in zip(logs, copies, names)]
    assert files_in("out") == copies


def test_a_lost_terminal_does_not_end_it():
    log = deleted("log", b"first")
    with subprocess.Popen([PROGRAM, "save", str(ME), "out"], stdout=subprocess.PIPE, stderr=subprocess.PIPE, text=True) as tool:
        try:
            assert "holding" in tool.stderr.readline()
            tool.stderr.close()
            tool.send_signal(signal.SIGHUP)

            # A new writer gives it something to say, to nobody.
            with subprocess.Popen(["sh", "-c", "sleep 2; printf FIRST; sleep 1"], stdout=log):
                os.close(log)
            assert table(tool.stdout.read()) == [f"{log} complete out/log log"] and tool.wait() == 0
        finally:
            tool.kill()
    assert read("out/log") == b"FIRST"


def test_the_hold_outlasts_the_writer_while_there_is_no_room():
    contents = os.urandom(300_000)
    log = deleted("log", contents)
    unlimited = resource.RLIM_INFINITY
    with Saving(ME, "out", preexec_fn=lambda: resource.setrlimit(resource.RLIMIT_FSIZE, (100_000, unlimited))) as saving:
        saving.wait_for("trying again")
        os.close(log)
        assert os.listdir("out") == ["log.partial"]

        # Root can read it there, or have a second rescue take it to another disk.
        if os.geteuid() == 0:
            assert read(read(saving.log).split()[-1]) == contents
            run("save", saving.process.pid, "elsewhere")
            assert read("elsewhere/log") == contents

        resource.prlimit(saving.process.pid, resource.RLIMIT_FSIZE, (unlimited, unlimited))
        saving.finish()
    assert read("out/log") == contents


def test_a_finished_file_is_let_go_while_others_go_on():
    if os.geteuid() != 0:
        return  # Only root can see the tool's descriptors. session.tests has this case too.
    deleted("done", b"whole", os.O_RDONLY)
    deleted("log")
    with Saving(ME, "out") as saving:
        saving.wait_for("waiting")
        wait_until(lambda: [row.split()[-1] for row in table(run("list", saving.process.pid).stdout)] == ["log"], "it lets go")


run_all(globals())
