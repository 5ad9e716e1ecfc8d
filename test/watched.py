"""Runs the built program, $PROGRAM, and follows its output through a pipe, as a user might."""
import os
import select
import subprocess
import time
from pathlib import Path

EXAMPLES = Path(__file__).resolve().parent.parent / "examples"


class Run:
    def __init__(self, *arguments):
        self.output = ""
        self.started = time.monotonic()
        self.process = subprocess.Popen(
            [os.environ["PROGRAM"], *map(str, arguments)], stdout=subprocess.PIPE
        )

    def __enter__(self):
        return self

    def __exit__(self, *_):
        self.process.kill()
        self.process.wait()

    def read_until(self, text, seconds=300):
        """Reads until the output has this text, which has to be so soon after the run's start."""
        while text not in self.output:
            assert time.monotonic() - self.started < seconds, f"no {text!r} after {seconds:.0f} s"
            if select.select([self.process.stdout], [], [], 0.02)[0]:
                piece = os.read(self.process.stdout.fileno(), 1 << 16)
                assert piece, f"the output ended with no {text!r}"
                self.output += piece.decode()
