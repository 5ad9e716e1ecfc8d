"""Runs the built program, $PROGRAM, and follows its output through a pipe, as a user might.

Every Python script starts the program by `Run`, except recount.py, which shares nothing.
"""
import os
import re
import select
import subprocess
import tempfile
import time
from pathlib import Path

ABOUT_3_GB = 3.2e9


class Run:
    """A run on the network that has these lines. It fails as soon as its peak memory is seen to
    pass `max_bytes`, or to be well past 1 GB with no warning, or past twice what its last warning
    said."""

    def __init__(self, lines, *options, max_bytes=ABOUT_3_GB):
        self.output, self.peak, self.max_bytes = "", 0, max_bytes
        self.network_file = tempfile.NamedTemporaryFile("w")
        self.network_file.writelines(lines)
        self.network_file.flush()
        self.error_file = tempfile.NamedTemporaryFile()
        self.started = time.monotonic()
        self.process = subprocess.Popen(
            [os.environ["PROGRAM"], self.network_file.name, *map(str, options)],
            stdout=subprocess.PIPE,
            stderr=self.error_file,
        )

    def __enter__(self):
        return self

    def __exit__(self, *_):
        self.process.kill()
        self.process.wait()
        print(self.errors(), end="", flush=True)

    def errors(self):
        """What it has written to standard error so far."""
        return Path(self.error_file.name).read_text()

    def warnings(self):
        """The gigabytes that each warning so far has named."""
        return list(map(int, re.findall(r"need over (\d+) GB of memory", self.errors())))

    def note_peak(self, kilobytes):
        self.peak = kilobytes * 1024
        assert self.peak <= self.max_bytes, f"it took over {self.max_bytes / 1e9:.2f} GB"
        due = 2 * max(self.warnings(), default=0.5)
        taken = self.peak / 1e9
        assert taken <= 1.15 * due, f"it took {taken:.2f} GB with no word of {due:.0f}"

    def check_memory(self):
        # A process that has ended has no such line.
        status = Path(f"/proc/{self.process.pid}/status").read_text()
        for kilobytes in re.findall(r"VmHWM:\s*(\d+)", status):
            self.note_peak(int(kilobytes))

    def read_more(self):
        """Waits a moment for more output, and returns whether there can still be any."""
        self.check_memory()
        if not select.select([self.process.stdout], [], [], 0.02)[0]:
            return True
        piece = os.read(self.process.stdout.fileno(), 1 << 16)
        self.output += piece.decode()
        return bool(piece)

    def read_until(self, text, seconds=300):
        """Reads until the output has this text, which has to be so soon after the run's start."""
        while text not in self.output:
            assert time.monotonic() - self.started < seconds, f"{text[:30]!r} took {seconds:.0f} s"
            assert self.read_more(), f"the output ended with no {text[:30]!r}"
        self.check_memory()

    def finish(self, seconds=300, exit_code=0):
        """Reads the rest of the output, which has to end so soon after the run's start."""
        while self.read_more():
            assert time.monotonic() - self.started < seconds, f"the run took {seconds:.0f} s"
        _, status, usage = os.wait4(self.process.pid, 0)
        self.process.returncode = os.waitstatus_to_exitcode(status)
        assert self.process.returncode == exit_code, f"it exited with {self.process.returncode}"
        self.note_peak(usage.ru_maxrss)


def finished(lines, *options, max_bytes=ABOUT_3_GB, seconds=300, exit_code=0):
    """Returns a `Run` that has been followed to its end."""
    with Run(lines, *options, max_bytes=max_bytes) as run:
        run.finish(seconds, exit_code)
    return run
