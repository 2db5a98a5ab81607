"""What the scripts share. Each runs in an empty folder, and plays the writing program itself."""
import contextlib
import ctypes
import fcntl
import mmap
import os
import random
import signal
import subprocess
import tempfile
import time

PROGRAM = os.environ["PROGRAM"]
ME = os.getpid()
APPEND = os.O_WRONLY | os.O_APPEND
LIBC = ctypes.CDLL(None)
LIBC.mmap.restype = ctypes.c_void_p

CAP_DAC_OVERRIDE, CAP_DAC_READ_SEARCH, CAP_SYS_PTRACE, CAP_LEASE = 1, 2, 19, 28


def run(*arguments, code=0):
    """Runs the tool to its end, and checks its exit code."""
    done = subprocess.run([PROGRAM, *map(str, arguments)], capture_output=True, text=True, timeout=120)
    assert done.returncode == code, done
    return done


def deleted(name, contents=b"", flags=os.O_RDWR):
    """Makes a file, deletes it, and returns a descriptor for it."""
    os.makedirs(os.path.dirname(name) or ".", exist_ok=True)
    with open(name, "xb") as file:
        file.write(contents)
    descriptor = os.open(name, flags)
    os.unlink(name)
    return descriptor


def sound(size=8000):
    """Returns random bytes that aren't zeros."""
    return bytes(random.choices(range(1, 256), k=size))


def wait_until(condition, what, seconds=60):
    deadline = time.monotonic() + seconds
    while not condition():
        assert time.monotonic() < deadline, f"gave up waiting until {what}"
        time.sleep(0.02)


def read(name):
    """Returns a file's bytes, or None if it isn't there."""
    try:
        with open(name, "rb") as file:
            return file.read()
    except FileNotFoundError:
        return None


def files_in(top):
    return {f"{folder}/{name}": read(f"{folder}/{name}") for folder, _, names in os.walk(top) for name in names}


def stored_zeros(name):
    """Returns where a file has a 4 KiB block of zeros that isn't a hole."""
    with open(name, "rb") as file:
        descriptor = file.fileno()
        blocks = range(0, os.fstat(descriptor).st_size, 4096)
        zeros = [at for at in blocks if not any(os.pread(descriptor, 4096, at))]
        return [at for at in zeros if os.lseek(descriptor, at, os.SEEK_HOLE) != at]


def table(text):
    """Returns each line below the heading, with single spaces and without this folder's path."""
    return [" ".join(line.split()) for line in text.replace(os.getcwd() + "/", "").splitlines()[1:]]


def preloading(source):
    """Builds a library from C source, and returns an environment that preloads it."""
    subprocess.run(["cc", "-shared", "-fPIC", "-o", "shim.so", "-xc", "-", "-ldl"], input=source, text=True, check=True)
    return {**os.environ, "LD_PRELOAD": os.path.abspath("shim.so")}


def drop_capabilities(*capabilities):
    """Takes these from the program that this process is about to run, for use in a `preexec_fn`."""
    drop_from_bounding_set = 24
    for capability in capabilities:
        LIBC.prctl(drop_from_bounding_set, capability, 0, 0, 0)


def heed_ctrl_c():
    """For a `preexec_fn`, since a script that's run in the background passes on an ignored SIGINT."""
    signal.signal(signal.SIGINT, signal.SIG_DFL)


def pause(process):
    """Returns once a child process has stopped."""
    process.send_signal(signal.SIGSTOP)
    os.waitpid(process.pid, os.WUNTRACED)


@contextlib.contextmanager
def paused(process):
    pause(process)
    yield
    process.send_signal(signal.SIGCONT)


class Mapping:
    """A shared mapping that takes the place of a descriptor. Python's own mmap would keep one."""

    def __init__(self, descriptor, size, rights):
        self.size = ctypes.c_size_t(size)
        self.address = ctypes.c_void_p(LIBC.mmap(None, self.size, rights, mmap.MAP_SHARED, descriptor, ctypes.c_int64(0)))
        os.close(descriptor)

    def protect(self, rights):
        assert LIBC.mprotect(self.address, self.size, rights) == 0

    def write(self, at, contents):
        ctypes.memmove(self.address.value + at, contents, len(contents))

    def close(self):
        LIBC.munmap(self.address, self.size)


@contextlib.contextmanager
def busy_shell(setup, command):
    """Gives the process number of a shell that has run `setup`, and now repeats `command`."""
    script = f"{setup}; : > ready; while [ -e /proc/{ME} ]; do {command}; {command}; {command}; done"
    with subprocess.Popen(["sh", "-c", script]) as shell:
        try:
            wait_until(lambda: os.path.exists("ready"), "the shell is ready")
            yield shell.pid
        finally:
            shell.kill()


class Holder(subprocess.Popen):
    """A process that takes over some of our descriptors, for use in a `with`."""

    def __init__(self, *descriptors, **options):
        super().__init__(["cat"], stdin=subprocess.PIPE, stdout=subprocess.PIPE, pass_fds=descriptors, **options)
        for descriptor in descriptors:
            os.close(descriptor)

        # Until it's running, it may still have our other descriptors too.
        os.write(self.stdin.fileno(), b".")
        self.stdout.read(1)

    def exit(self):
        self.stdin.close()
        self.wait()


class Running:
    """A run of a subclass's `subcommand` in the background, for use in a `with`."""

    def __init__(self, *arguments, **options):
        with tempfile.NamedTemporaryFile(dir=".", delete=False) as log:
            self.log = log.name
            command = [PROGRAM, self.subcommand, *map(str, arguments)]
            self.process = subprocess.Popen(command, stdout=subprocess.PIPE, stderr=log, text=True, **options)

    def __enter__(self):
        return self

    def __exit__(self, *_):
        self.process.kill()
        self.process.communicate()

    def wait_for(self, news):
        wait_until(lambda: news.encode() in read(self.log), f"it says {news!r}")

    def finish(self, code=0):
        """Waits for the end, checks the exit code, and returns the report's rows."""
        report, _ = self.process.communicate(timeout=120)
        assert self.process.returncode == code, (self.process.returncode, report, read(self.log))
        return table(report)


class Saving(Running):
    subcommand = "save"


class Recovering(Running):
    subcommand = "recover"


def run_all(namespace, alone=False):
    """Runs each function named test_…, in a folder of its own and with no files left open.

    A rescue that looks for writers pins every deleted file for a moment, and root's search would
    rightly count it as a holder. So tests that expect exact holders have to run `alone`.
    """
    top = os.getcwd()
    for name, test in list(namespace.items()):
        if name.startswith("test_"):
            os.mkdir(f"{top}/{name}")
            os.chdir(f"{top}/{name}")
            os.closerange(3, 4096)
            fcntl.flock(os.open(PROGRAM, os.O_RDONLY), fcntl.LOCK_EX if alone else fcntl.LOCK_SH)
            test()
