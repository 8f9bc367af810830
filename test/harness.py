"""What the Python scripts here share, to run the built program, $PROGRAM, on real processes.

A script ends by calling main(), which runs each of its functions whose name begins with test_.
"""
import collections
import itertools
import json
import os
import subprocess
import sys
import tempfile
import time
from concurrent.futures import ThreadPoolExecutor

# Pieces of shell scripts.

STAY = "echo up; exec sleep 30"
CLASH = "echo 'bind: Address already in use'; exit 1"


def until_written(*files):
    return "; ".join(f"until test -s {file}; do sleep 0.01; done" for file in files) or ":"


def clash_once(*files, ending=CLASH):
    """The first launch clashes, once these files have been written. Any later one carries on."""
    return f"if mkdir clashed 2>/dev/null; then {until_written(*files)}; {ending}; fi"


# Pieces of stack files.


def shell(script, **settings):
    """A job or a test."""
    return {"run": ["sh", "-c", script], **settings}


def service(script=STAY, ready=({"log": "up"},), **settings):
    return shell(script, ready=ready, **settings)


def role(function, *words):
    """A command that runs this function of the script, with these arguments."""
    script = os.path.abspath(sys.modules["__main__"].__file__)
    return [sys.executable, script, function.__name__, *words]


# Files and processes.


def wait_until(condition, what):
    deadline = time.monotonic() + 30
    while not condition():
        assert time.monotonic() < deadline, f"still not true: {what}"
        time.sleep(0.01)


def read(path):
    with open(path) as file:
        return file.read()


def write(path, text="\n"):
    """The file appears whole."""
    with open(path + ".new", "w") as file:
        file.write(text)
    os.rename(path + ".new", path)


def wait_for(path):
    """Returns what's in the file, once something is."""
    wait_until(lambda: os.path.exists(path) and os.path.getsize(path), f"{path} is written")
    return read(path).strip()


def has_gone(pid):
    return not os.path.exists(f"/proc/{pid}")


def has_exited(pid):
    """This is also true of one that hasn't been reaped."""
    try:
        return read(f"/proc/{pid}/stat").rpartition(")")[2].split()[0] == "Z"
    except (FileNotFoundError, ProcessLookupError):
        return True


def hold_output_of(pid, is_held=True):
    """The program didn't start this script, so nothing will make it let go."""
    return open(f"/proc/{pid}/fd/1" if is_held else os.devnull, "w")


# Running the program.


class Run:
    """Starts the program in a new folder, which is also its TMPDIR, on a stack with one test.

    The test needs every service and job, unless it has `needs` of its own. `wrapper` comes before
    the program in the command line. Reading a pipe waits for any process that still holds it, so a
    run that isn't `piped` prints to files.
    """

    def __init__(self, test, services={}, jobs={}, options=(), wrapper=(), piped=True, name="t"):
        self.folder, self.piped = os.path.abspath(tempfile.mkdtemp(dir=".")), piped
        tests = {name: {"needs": [*jobs, *services], **test}}
        self.write("stack.json", json.dumps({"services": services, "jobs": jobs, "tests": tests}))
        output, errors = [
            subprocess.PIPE if piped else open(self.path(file), "w") for file in ["out", "err"]
        ]
        self.program = subprocess.Popen(
            [*wrapper, os.environ["PROGRAM"], name, *options],
            cwd=self.folder,
            env={**os.environ, "TMPDIR": self.folder},
            stdout=output,
            stderr=errors,
            text=True,
        )

    def path(self, name):
        return f"{self.folder}/{name}"

    def has(self, name):
        return os.path.exists(self.path(name))

    def read(self, name):
        return read(self.path(name))

    def write(self, name, text="\n"):
        write(self.path(name), text)

    def wait_for(self, name):
        return wait_for(self.path(name))

    def count_lines(self, name):
        return len(self.read(name).splitlines())

    def signal(self, kind):
        self.program.send_signal(kind)

    def finish(self, code=0, seconds=120, kills_leftovers=False):
        """Returns the standard output. There must be nothing on standard error.

        But the build that's tested without --thorough says there when it has killed leftovers.
        """
        output, errors = self._wait(code, seconds)
        for line in errors.splitlines():
            assert kills_leftovers and line.startswith("Exec: a child "), output[-4000:] + errors
        return output

    def refusal(self):
        """Returns what the program said is wrong with the stack file."""
        output, errors = self._wait(2, seconds=120)
        assert output == "", output
        return errors

    def _wait(self, code, seconds):
        try:
            output, errors = self.program.communicate(timeout=seconds)
        finally:
            self.program.kill()
        if not self.piped:
            output, errors = self.read("out"), self.read("err")
        assert self.program.returncode == code, (self.program.returncode, output[-4000:], errors)
        return output, errors


# Reading its report.

# `kind` is the first word of `text`.
Event = collections.namedtuple("Event", "seconds subject kind text")


def timeline(report):
    lines = report.split("Timeline\n")[1].split("\n\n")[0].splitlines()
    rows = [line.split(maxsplit=2) for line in lines]
    return [Event(float(stamp[:-1]), name, text.split()[0], text) for stamp, name, text in rows]


def events(report):
    """The subject and text of each event."""
    return [f"{event.subject} {event.text}" for event in timeline(report)]


# Running tests.


def check_each(check, *choices):
    """Calls `check` with each combination of the choices, many at once."""
    with ThreadPoolExecutor(18) as pool:
        list(pool.map(lambda case: check(*case), itertools.product(*choices)))


def main():
    """Runs the script's tests in the order that they're written, or else plays a role."""
    script = vars(sys.modules["__main__"])
    if len(sys.argv) > 1:
        return script[sys.argv[1]](*sys.argv[2:])
    tests = [test for name, test in script.items() if name.startswith("test_")]
    assert tests, "the script has no tests"
    for test in tests:
        test()
