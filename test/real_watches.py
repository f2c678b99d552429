#!/usr/bin/env python3
"""Watches real jobs with the built program, $PROGRAM. They mostly sleep, so several run at once."""
import os
import re
import signal
import subprocess
import tempfile
import time
from concurrent.futures import ThreadPoolExecutor
from subprocess import DEVNULL, PIPE

PROGRAM = os.environ["PROGRAM"]
TABLE = os.path.join(os.path.dirname(os.path.abspath(__file__)), "..", "commands.table")
EN, C = "LC_ALL=en_US.UTF-8", "LC_ALL=C"
EN_SORT, C_SORT = (f"sleep 0.5 | {locale} sort - a" for locale in [EN, C])
EN_JOIN, C_JOIN = (f"sleep 0.5 | {locale} join -" for locale in [EN, C])
MISMATCH = "MISMATCH in sort order: sort to join"
POSSIBLE = f"POSSIBLE {MISMATCH}"
UNSEEN = "UNCERTAIN sort order: join depends on a writer that can't be seen"
STOPPED = "UNCERTAIN watch: it was stopped before the job ended"


class Watch:
    """A job in a folder of its own, and the watch that's started straight after it."""

    def __init__(self, script):
        self.script, self.folder = script, tempfile.mkdtemp(dir=".")
        for name in ["a", "f"]:
            self.append(name)
        self.job = subprocess.Popen(
            ["bash", "-c", f"sleep 0.5; {script}"], cwd=self.folder, stdin=DEVNULL, stdout=DEVNULL,
            stderr=DEVNULL, env={"PATH": os.environ["PATH"]}, start_new_session=True)
        self.watcher = subprocess.Popen(
            [PROGRAM, "--watch", "-t", TABLE, str(self.job.pid)], stdin=DEVNULL, stdout=PIPE,
            stderr=PIPE, text=True)

    def append(self, name):
        with open(f"{self.folder}/{name}", "a") as file:
            file.write("a 1\n")

    def ends_with(self, code, *findings):
        """Checks the exit code and the headings of the findings, and returns the report."""
        try:
            report, errors = self.watcher.communicate(timeout=60)
            self.job_was_running = self.job.poll() is None
        finally:
            self.watcher.kill()
            if self.job.poll() is None:
                os.killpg(self.job.pid, signal.SIGKILL)
            self.job.wait()
        found = re.findall(r"^(?:MISMATCH|POSSIBLE|UNCERTAIN).*", without_pids(report), re.M)
        assert (self.watcher.returncode, found, errors) == (code, list(findings), ""), (
            f"{self.script}\n{errors}{report}")
        return report


def without_pids(report):
    return re.sub(r"\[\d+\]", "", report)


def not_checked(report):
    return re.findall(r"/(\w+): join\[", report.partition("\nNot checked")[2])


def first_sort(report):
    return re.search(r"sort\[\d+\]", report)[0]


def test_steps_that_run_in_turn():
    watch = Watch(f"{EN_SORT} > f; {C_JOIN} f")
    assert re.search(r"fd 1 -> \S+/f -> fd 3\n", watch.ends_with(1, MISMATCH))
    assert not watch.job_was_running


def test_a_renamed_file():
    Watch(f"{EN_SORT} > f; mv f g; {C_JOIN} g").ends_with(1, MISMATCH)


def test_a_copy():
    watch = Watch(f"{EN_SORT} > f; cat - <(sleep 0.5) < f > g; {C_JOIN} g")
    assert "\n  cat preserves it\n" in without_pids(watch.ends_with(1, MISMATCH))


def test_steps_that_agree():
    report = Watch(f"{EN_SORT} > f; {EN_JOIN} f").ends_with(0)
    assert "f" not in not_checked(report)
    assert report.endswith("\nResult: no mismatch among the steps that were seen\n")


def test_a_file_that_is_read_before_it_is_written():
    assert "f" in not_checked(Watch(f"{C_JOIN} f; {EN_SORT} > f").ends_with(0))


def test_a_file_that_is_emptied():
    Watch(f"{EN_SORT} > f; {EN_JOIN} f; {C_SORT} > f; {C_JOIN} f").ends_with(0)


def test_a_file_that_is_appended_to():
    report = Watch(f"{EN_SORT} > f; {C_SORT} >> f; {C_JOIN} f").ends_with(1, MISMATCH)
    assert f"sort order: {first_sort(report)} to join" in report


def test_a_file_that_is_sorted_in_place():
    watch = Watch(f"{EN_SORT} > f; sleep 0.5 | {C} sort -o f - f; {C_JOIN} f")
    report = watch.ends_with(3, POSSIBLE)
    assert f"sort order: {first_sort(report)} to join" in report


def appended_to(after, script):
    watch = Watch(script)
    time.sleep(after)
    watch.append("f")
    return watch


def test_a_writer_outside_the_job():
    report = appended_to(1.5, f"sleep 2; {C_JOIN} f").ends_with(3, UNSEEN)
    assert re.search(r"\? -> \S+/f -> fd 3\n", report) and "f" not in not_checked(report)


def test_a_writer_outside_the_job_that_nothing_depends_on():
    appended_to(1.5, "sleep 2; sleep 0.5 | cat - f").ends_with(0)


def test_a_writer_outside_the_job_after_one_inside():
    appended_to(2, f"{EN_SORT} > f; sleep 2; {C_JOIN} f").ends_with(3, POSSIBLE, UNSEEN)


def test_a_pipe_whose_writer_finishes_first():
    Watch(f"({EN_SORT}; sleep 1) | {C} join - a").ends_with(1, MISMATCH)


def test_a_pipe_whose_reader_comes_late():
    watch = Watch(f"{EN_SORT} | (sleep 1; {C} join - <(sleep 0.5))")
    assert re.search(r"\? -> pipe:\[\d+\] -> fd 0\n  join", watch.ends_with(3, POSSIBLE, UNSEEN))


def test_a_job_that_outlives_its_first_process():
    Watch(f"(sleep 1; {EN_SORT} > f; {C_JOIN} f) & sleep 0.5").ends_with(1, MISMATCH)


def test_an_exec():
    watch = Watch(f"{EN_SORT} > f; sleep 1 | (sleep 0.5; exec env {C} join - f)")
    report = watch.ends_with(1, MISMATCH)
    pid = re.search(r"join\[(\d+)\]", report)[1]
    assert re.findall(rf"^  (\w+)\[{pid}\]  ", report, re.M) == ["bash", "join"], report


def stopped(after, script, code, *findings, by=signal.SIGTERM):
    watch = Watch(script)
    time.sleep(after)
    watch.watcher.send_signal(by)
    watch.ends_with(code, *findings, STOPPED)
    assert watch.job_was_running


def test_a_watch_that_is_terminated():
    stopped(1, "sleep 6", 3)


def test_a_watch_that_is_interrupted():
    stopped(1, "sleep 6", 3, by=signal.SIGINT)


def test_a_mismatch_before_the_watch_is_stopped():
    stopped(3, f"{EN_SORT} > f; {C_JOIN} f; sleep 6", 1, MISMATCH)


def test_an_unknown_step_that_has_finished():
    report = Watch("sleep 0.5 | tac; sleep 1").ends_with(3, "UNCERTAIN steps")
    assert "\n  tac isn't in the table\n" in without_pids(report)


def test_short_steps():
    for _ in range(5):
        Watch("for i in {1..1000}; do cat a; done").ends_with(0)


tests = [test for name, test in list(globals().items()) if name.startswith("test_")]
with ThreadPoolExecutor(6) as pool:
    for result in [pool.submit(test) for test in tests]:
        result.result()
