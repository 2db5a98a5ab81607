"""What the scripts share. Each runs in an empty folder, and plays the writing program itself."""
import os
import subprocess
import time

PROGRAM = os.environ["PROGRAM"]
ME = os.getpid()


def run(*arguments, code=0):
    """Runs the tool to its end, and checks its exit code."""
    done = subprocess.run([PROGRAM, *map(str, arguments)], capture_output=True, text=True, timeout=120)
    assert done.returncode == code, done
    return done


def deleted(name, contents=b"", flags=os.O_RDWR):
    """Makes a file, deletes it, and returns a descriptor for it."""
    with open(name, "xb") as file:
        file.write(contents)
    descriptor = os.open(name, flags)
    os.unlink(name)
    return descriptor


def wait_until(condition, what):
    deadline = time.monotonic() + 60
    while not condition():
        assert time.monotonic() < deadline, f"gave up waiting until {what}"
        time.sleep(0.02)


def run_all(namespace):
    """Runs each function named test_…, in a folder of its own, and closes what it left open."""
    top = os.getcwd()
    for name, test in list(namespace.items()):
        if name.startswith("test_"):
            os.mkdir(f"{top}/{name}")
            os.chdir(f"{top}/{name}")
            test()
            os.closerange(3, 4096)
