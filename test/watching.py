"""Starts real jobs and watches them, for real_watches.py and the scripts in slow/."""
import os
import signal
import subprocess
import tempfile
import time
from subprocess import DEVNULL, PIPE

from support import C, EN, PROGRAM, TABLE, findings_in

# Two bodies for `running_total`. The first has a mismatch, and the second is sound.
TOTAL = f"{EN} sort - a | {C} join - total"
MERGED = "sort -m - b$i total | grep -v x | head"


def folder_with(*files):
    """Makes a folder in which each of the files has three sorted lines."""
    folder = tempfile.mkdtemp(dir=".")
    for name in files:
        with open(f"{folder}/{name}", "w") as file:
            file.write("a 1\nb 2\nc 3\n")
    return folder


class Job(subprocess.Popen):
    """A script that bash runs after half a second, by default in a new folder with a and f."""

    def __init__(self, script, folder=None, variables=None):
        self.script, self.folder = script, folder or folder_with("a", "f")
        super().__init__(
            ["bash", "-c", f"sleep 0.5; {script}"], cwd=self.folder, stdin=DEVNULL, stdout=DEVNULL,
            stderr=DEVNULL, env={"PATH": os.environ["PATH"], **(variables or {})},
            start_new_session=True)

    def stop(self):
        if self.poll() is None:
            os.killpg(self.pid, signal.SIGKILL)
        self.wait()


class Watch:
    """The program, started on a job. If `pids` are given, they stand in for the job's own."""

    def __init__(self, job, options, table=TABLE, pids=None):
        self.job = job
        self.watcher = subprocess.Popen(
            [PROGRAM, *options, "-t", table, *map(str, pids or [job.pid])], stdin=DEVNULL,
            stdout=PIPE, stderr=PIPE, text=True)

    def append_after(self, seconds, name):
        """Writes to one of the job's files from outside the job."""
        time.sleep(seconds)
        with open(f"{self.job.folder}/{name}", "a") as file:
            file.write("a 1\n")

    def signal_after(self, seconds, number):
        time.sleep(seconds)
        self.watcher.send_signal(number)

    def ends_with(self, code, *findings):
        """Checks the exit code and the headings of the findings, and returns the report."""
        try:
            report, errors = self.watcher.communicate(timeout=60)
            self.job_was_running = self.job.poll() is None
        finally:
            self.watcher.kill()
            self.job.stop()
        assert (self.watcher.returncode, findings_in(report), errors) == (
            code, list(findings), ""), f"{self.job.script}\n{errors}{report}"
        return report


def full(script):
    return Watch(Job(script), ["--watch"])


def brief(script, folder=None, variables=None, table=TABLE):
    return Watch(Job(script, folder, variables), ["--watch", "--brief"], table)


def running_total(rounds, body):
    script = f"for ((i=1;i<={rounds};i++)); do sleep 0.15 | {body} > new; mv new total; done"
    return brief(script, folder_with("a", "total", *(f"b{i + 1}" for i in range(rounds))))
