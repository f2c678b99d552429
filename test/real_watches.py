#!/usr/bin/env python3
"""Watches real jobs with the built program, $PROGRAM. Run it in an empty folder. To run some tests
alone, name them, as in `real_watches.py Steps.test_an_exec` or `real_watches.py -k loop`."""
import os
import random
import re
import shlex
import signal
import subprocess
import sys
import time
import unittest
from concurrent.futures import ThreadPoolExecutor
from subprocess import DEVNULL, PIPE

from support import (C, EN, MISMATCH, POSSIBLE, PROGRAM, SIGNAL_COUNTER, TABLE, UNSEEN,
                     edited_table, file_events, findings_in, not_checked, table_with, without_pids)
from watching import MERGED, TOTAL, Job, Watch, brief, folder_with, full, running_total

EN_SORT, C_SORT = (f"sleep 0.5 | {locale} sort - a" for locale in [EN, C])
EN_JOIN, C_JOIN = (f"sleep 0.5 | {locale} join -" for locale in [EN, C])
STOPPED = "UNCERTAIN watch: it was stopped before the job ended"
GAP = "UNCERTAIN watch: it didn't look at the job for more than 2 seconds"
ONE_MISMATCH = "\nResult: 1 mismatch\n"


def first_sort(report):
    return re.search(r"sort\[\d+\]", report)[0]


def appended_to(after, script):
    watch = full(script)
    watch.append_after(after, "f")
    return watch


def stopped(after, script, code, *findings, by=signal.SIGTERM):
    watch = full(script)
    watch.signal_after(after, by)
    watch.ends_with(code, *findings, STOPPED)
    assert watch.job_was_running


def thrice(script):
    return f"for i in 1 2 3; do {script}; done"


def repeats_in(report):
    return [int(count) for count in re.findall(r"^  and (\d+) more like it$", report, re.M)]


def suspended(after, seconds, script):
    watch = brief(script)
    watch.signal_after(after, signal.SIGSTOP)
    watch.signal_after(seconds, signal.SIGCONT)
    return watch


def python_step(code, name="sleep"):
    """Runs Python under a command's name, by default one that cares about nothing."""
    code = f"import ctypes, mmap, os, threading, time\n{code}"
    return f"(PYTHONHOME={sys.base_prefix} exec -a {name} {sys.executable} -c {shlex.quote(code)})"


def splitting_bash(seconds):
    """Acts as a bash that's held up as it starts, with a NUL in place of one variable's `=`."""
    return python_step(f"""
libc = ctypes.CDLL(None)
libc.getenv.restype = ctypes.c_void_p
sign = ctypes.c_char.from_address(libc.getenv(b"PATH") - 1)
time.sleep(0.2)
sign.value = 0
time.sleep({seconds})
sign.value = b"="
time.sleep(0.2)""", name="bash")


class FilesAndPipes(unittest.TestCase):
    def test_steps_that_run_in_turn(self):
        watch = full(f"{EN_SORT} > f; {C_JOIN} f")
        assert re.search(r"fd 1 -> \S+/f -> fd 3\n", watch.ends_with(1, MISMATCH))
        assert not watch.job_was_running

    def test_a_renamed_file(self):
        full(f"{EN_SORT} > f; mv f g; {C_JOIN} g").ends_with(1, MISMATCH)

    def test_a_copy(self):
        watch = full(f"{EN_SORT} > f; cat - <(sleep 0.5) < f > g; {C_JOIN} g")
        assert "\n  cat preserves it\n" in without_pids(watch.ends_with(1, MISMATCH))

    def test_steps_that_agree(self):
        report = full(f"{EN_SORT} > f; {EN_JOIN} f").ends_with(0)
        assert "f" not in not_checked(report)
        assert report.endswith("\nResult: no mismatch among the steps that were seen\n")

    def test_a_file_that_is_read_before_it_is_written(self):
        assert "f" in not_checked(full(f"{C_JOIN} f; {EN_SORT} > f").ends_with(0))

    def test_a_file_that_is_emptied(self):
        full(f"{EN_SORT} > f; {EN_JOIN} f; {C_SORT} > f; {C_JOIN} f").ends_with(0)

    def test_a_file_that_is_appended_to(self):
        report = full(f"{EN_SORT} > f; {C_SORT} >> f; {C_JOIN} f").ends_with(1, MISMATCH)
        assert f"sort order: {first_sort(report)} to join" in report

    def test_a_file_that_is_sorted_in_place(self):
        watch = full(f"{EN_SORT} > f; sleep 0.5 | {C} sort -o f - f; {C_JOIN} f")
        report = watch.ends_with(3, POSSIBLE)
        assert f"sort order: {first_sort(report)} to join" in report

    def test_a_writer_outside_the_job(self):
        report = appended_to(1.5, f"sleep 2; {C_JOIN} f").ends_with(3, UNSEEN)
        assert re.search(r"\? -> \S+/f -> fd 3\n", report) and "f" not in not_checked(report)

    def test_a_writer_outside_the_job_that_nothing_depends_on(self):
        appended_to(1.5, "sleep 2; sleep 0.5 | cat - f").ends_with(0)

    def test_a_writer_outside_the_job_after_one_inside(self):
        appended_to(2, f"{EN_SORT} > f; sleep 2; {C_JOIN} f").ends_with(3, POSSIBLE, UNSEEN)

    def test_a_pipe_whose_writer_finishes_first(self):
        full(f"({EN_SORT}; sleep 1) | {C} join - a").ends_with(1, MISMATCH)

    def test_a_pipe_whose_reader_comes_late(self):
        watch = full(f"{EN_SORT} | (sleep 1; {C} join - <(sleep 0.5))")
        report = watch.ends_with(3, POSSIBLE, UNSEEN)
        assert re.search(r"\? -> pipe:\[\d+\] -> fd 0\n  join", report), report

    def test_a_named_pipe(self):
        folder = folder_with("a")
        os.mkfifo(f"{folder}/p")
        report = brief(f"{EN_SORT} > p & {C} join p a; wait", folder).ends_with(1, MISMATCH)
        assert re.search(r"fd 1 -> \S+/p -> fd 3\n", report), report
        assert report.endswith(ONE_MISMATCH), report

    def test_a_file_that_is_read_by_a_hard_link(self):
        folder = folder_with("a", "f")
        os.link(f"{folder}/f", f"{folder}/g")
        report = brief(f"{EN_SORT} > f; {C_JOIN} g", folder).ends_with(1, MISMATCH)
        assert re.search(r"fd 1 -> \S+/f -> fd 3\n", report), report
        assert not re.search(r"/g\b", report) and report.endswith(ONE_MISMATCH), report

    def test_a_file_in_proc(self):
        assert not_checked(brief("sleep 1 | join - /proc/self/maps").ends_with(0)) == ["maps"]

    def test_a_file_in_proc_whose_process_has_gone(self):
        script = "sleep 0.3 & exec 3< /proc/$!/maps; wait; join <(sleep 1) - <&3"
        assert not_checked(brief(script).ends_with(0)) == ["maps"]


class Conventions(unittest.TestCase):
    def test_a_time_zone_that_is_passed_on_by_a_file(self):
        script = "sleep 0.5 | TZ=Asia/Tokyo date -f - > f; cat - <(sleep 0.5) < f | {} date -f -"
        watch = brief(script.format("TZ=UTC"), folder_with())
        report = watch.ends_with(1, "MISMATCH in time zone: date -f to date -f")
        assert "\n  cat preserves it\n" in without_pids(report), report
        assert report.endswith(ONE_MISMATCH), report
        brief(script.format("TZ=JST-9"), folder_with()).ends_with(0)

    def test_an_encoding_that_is_passed_on_by_a_file(self):
        script = f"sleep 0.5 | {EN} date -f - > f; cat - <(sleep 0.5) < f | {C} wc -m"
        watch = brief(script, folder_with())
        report = watch.ends_with(1, "MISMATCH in text encoding: date -f to wc -m")
        assert report.endswith(ONE_MISMATCH), report


class TwoJobs(unittest.TestCase):
    def start(self):
        folder = folder_with("a")
        writer = Job(f"{EN_SORT} > f", folder)
        self.addCleanup(writer.stop)
        return writer, Job(f"sleep 1; {C_JOIN} f", folder)

    def test_a_watch_of_both_in_any_order(self):
        for order in [(0, 1), (1, 0, 1)]:
            jobs = self.start()
            watch = Watch(jobs[1], ["--watch", "--brief"], pids=[jobs[at].pid for at in order])
            report = watch.ends_with(1, MISMATCH)
            assert report.endswith(ONE_MISMATCH), report

    def test_a_watch_of_the_reader_alone(self):
        _, reader = self.start()
        report = Watch(reader, ["--watch", "--brief"]).ends_with(3, UNSEEN)
        assert re.search(r"\? -> \S+/f -> fd 3\n", report), report


class Steps(unittest.TestCase):
    def test_a_job_that_outlives_its_first_process(self):
        full(f"(sleep 1; {EN_SORT} > f; {C_JOIN} f) & sleep 0.5").ends_with(1, MISMATCH)

    def test_an_exec(self):
        watch = full(f"{EN_SORT} > f; sleep 1 | (sleep 0.5; exec env {C} join - f)")
        report = watch.ends_with(1, MISMATCH)
        pid = re.search(r"join\[(\d+)\]", report)[1]
        assert re.findall(rf"^  (\w+)\[{pid}\]  ", report, re.M) == ["bash", "join"], report

    def test_an_unknown_step_that_has_finished(self):
        report = full("sleep 0.5 | tac; sleep 1").ends_with(3, "UNCERTAIN steps")
        assert "\n  tac isn't in the table\n" in without_pids(report)

    def test_short_steps(self):
        for _ in range(5):
            full("for i in {1..1000}; do cat a; done").ends_with(0)

    def test_a_step_that_is_slow_to_exit_or_exec(self):
        fill = """
memory = mmap.mmap(-1, 1 << 30)
memory[::4096] = bytes(1 << 18)
time.sleep(0.2)
"""
        for ending in ["os._exit(0)", "os.execvp('sleep', ['sleep', '0.2'])",
                       "threading.Thread(target=os._exit, args=[0]).start(); time.sleep(9)",
                       "threading.Thread(target=time.sleep, args=[9]).start(); os._exit(0)"]:
            full(python_step(fill + ending)).ends_with(0)

    def test_a_step_that_carries_on_without_its_main_thread(self):
        step = python_step("threading.Thread(target=lambda: (time.sleep(1), os._exit(0))).start()\n"
                           "ctypes.CDLL(None).pthread_exit(0)")
        assert " can't be read: " in full(step).ends_with(3, "UNCERTAIN steps")

    def test_a_bash_that_is_held_up_as_it_starts(self):
        brief(splitting_bash(0.12)).ends_with(0)

    def test_an_environment_that_stays_overwritten(self):
        table = table_with("perl - - -")
        for name, script in [("perl", "perl -e '$0 = q(perl); sleep 2'; true"),
                             ("bash", splitting_bash(0.5))]:
            report = brief(script, table=table).ends_with(3, "UNCERTAIN steps")
            reason = "can't be read: it has overwritten its starting environment"
            assert f"\n  {name} {reason}\n" in without_pids(report), report


class Interruptions(unittest.TestCase):
    def test_a_watch_that_is_terminated(self):
        stopped(1, "sleep 6", 3)

    def test_a_watch_that_is_interrupted(self):
        stopped(1, "sleep 6", 3, by=signal.SIGINT)

    def test_a_mismatch_before_the_watch_is_stopped(self):
        stopped(3, f"{EN_SORT} > f; {C_JOIN} f; sleep 6", 1, MISMATCH)

    def test_a_brief_watch_that_is_terminated(self):
        watch = brief("sleep 6")
        watch.signal_after(1, signal.SIGTERM)
        watch.ends_with(3, STOPPED)

    def test_a_watch_that_is_suspended_until_the_job_has_ended(self):
        watch = suspended(0.3, 5, f"sleep 2 | {EN} sort - a > f; sleep 2 | {C} join - f")
        assert watch.ends_with(3, GAP) == f"{GAP}\n\nResult: uncertain\n"

    def test_a_mismatch_before_the_watch_is_suspended(self):
        suspended(2.5, 3, f"{EN_SORT} > f; {C_JOIN} f; sleep 6").ends_with(1, MISMATCH, GAP)

    def test_a_watch_that_is_suspended_for_a_moment(self):
        suspended(1, 0.5, "sleep 3").ends_with(0)


class Reports(unittest.TestCase):
    def test_a_brief_report_of_a_loop(self):
        for name, first in [("f", "f"), ("f$i", "f1")]:
            watch = brief(thrice(f"{EN_SORT} > {name}; {C_JOIN} {name}"))
            assert without_pids(watch.ends_with(1, MISMATCH)) == f"""{MISMATCH}
  sort produces it with {EN}
    fd 1 -> {os.path.realpath(watch.job.folder)}/{first} -> fd 3
  join depends on it with {C}
  and 2 more like it

Result: 3 mismatches
"""

    def test_a_full_report_of_a_loop(self):
        report = full(thrice(f"{EN_SORT} > f; {C_JOIN} f")).ends_with(1, *[MISMATCH] * 3)
        assert report.startswith("Steps\n") and "\nConnections\n" in report, report
        assert "more like it" not in report and report.endswith("\nResult: 3 mismatches\n"), report

    def test_a_loop_that_appends(self):
        report = brief(thrice(f"{EN_SORT} >> f; {C_JOIN} f")).ends_with(1, MISMATCH)
        assert report.endswith("\n  and 5 more like it\n\nResult: 6 mismatches\n"), report

    def test_a_running_total(self):
        report = running_total(30, TOTAL).ends_with(1, MISMATCH)
        assert repeats_in(report) == [464] and report.endswith("\nResult: 465 mismatches\n"), report

    def test_a_sound_running_total(self):
        running_total(30, MERGED).ends_with(0)

    def test_a_loop_over_a_file_that_is_not_checked(self):
        report = brief(thrice(f"{EN_SORT} | {C} join - a")).ends_with(1, MISMATCH)
        assert (repeats_in(report), not_checked(report)) == ([2], ["a"]), report
        assert "depends on its sort order (and 2 more like it)\n\nResult" in report, report

    def test_mismatches_that_are_not_repeats(self):
        watch = brief(f"{EN_SORT} > f; {C_JOIN} f; sleep 0.5 | {C} comm f -")
        report = watch.ends_with(1, MISMATCH, "MISMATCH in sort order: sort to comm")
        assert report.count(f" depends on it with {C}\n") == 2, report
        assert "more like it" not in report, report

    def test_a_loop_with_an_unknown_step(self):
        report = brief(thrice("sleep 0.5 | tac")).ends_with(3, "UNCERTAIN steps")
        assert without_pids(report) == (
            "UNCERTAIN steps\n  tac isn't in the table (and 2 more like it)\n\nResult: uncertain\n")

    def test_a_loop_whose_reader_comes_late(self):
        watch = brief(thrice(f"{EN_SORT} | (sleep 1; {C} join - <(sleep 0.5))"))
        assert repeats_in(watch.ends_with(3, POSSIBLE, UNSEEN)) == [2, 2]

    def test_a_brief_report_of_steps_that_agree(self):
        report = brief(f"{EN_SORT} > f; {EN_JOIN} f").ends_with(0)
        assert report == "Result: no mismatch among the steps that were seen\n", report

    def test_a_brief_report_of_one_look(self):
        script = f"for i in 1 2; do sleep 3 | {EN} sort | {C} join - a & done; wait"
        job = Job(script)
        time.sleep(1.5)
        report = Watch(job, ["--brief"]).ends_with(1, MISMATCH)
        assert repeats_in(report) == [1] and report.endswith("\nResult: 2 mismatches\n"), report


class ScratchFiles(unittest.TestCase):
    def test_a_scratch_file_that_is_deleted_while_it_is_open(self):
        # With Python's -c, it gets the row for sort -c, which depends on what it reads.
        step = python_step("""
with open("sortAb12Cd", "w") as file:
    file.write("a")
file = open("sortAb12Cd")
time.sleep(0.5)
os.remove("sortAb12Cd")
time.sleep(0.5)""", name="sort")
        report = brief(step).ends_with(0)
        assert "sortAb12Cd" not in report and "file:[" not in report, report

    def test_an_input_whose_name_is_like_a_scratch_files(self):
        watch = brief(f"sleep 1; sleep 0.5 | {C} sort -m - sortedfile")
        watch.append_after(0.7, "sortedfile")
        report = watch.ends_with(3, UNSEEN.replace("join", "sort -m"))
        assert re.search(r"\? -> \S+/sortedfile -> fd 3\n", report), report

    def test_a_scratch_file_whose_writer_is_seen(self):
        watch = brief(f"{EN_SORT} > sortedfile; sleep 0.5 | {C} sort -m - link")
        os.symlink("sortedfile", f"{watch.job.folder}/link")
        watch.ends_with(1, MISMATCH.replace("join", "sort -m"))

    def test_a_linked_input_passes_for_a_scratch_file_in_a_watch_but_not_at_one_look(self):
        folder = folder_with("sortedfile")
        os.symlink("sortedfile", f"{folder}/f")
        script = f"sleep 2 | {C} sort -m - f"
        assert "sortedfile" not in brief(script, folder).ends_with(0)
        job = Job(script, folder)
        time.sleep(1.5)
        report = Watch(job, ["--brief"]).ends_with(0)
        assert "/sortedfile: " in report.partition("Not checked, since")[2], report


class TheWatchItself(unittest.TestCase):
    def test_a_table_with_tabs_and_carriage_returns(self):
        table = edited_table(lambda text: re.sub(" +", "\t", text).replace("\n", "\r\n"))
        report = brief(f"{EN_SORT} | {C} join - a", table=table).ends_with(1, MISMATCH)
        assert report.endswith(ONE_MISMATCH), report

    def test_a_report_that_is_lost_gives_no_verdict(self):
        job = Job(f"{EN_SORT} | {C} join - a")
        self.addCleanup(job.stop)
        with open("/dev/full", "w") as output:
            run = subprocess.run([PROGRAM, "--watch", "--brief", "-t", TABLE, str(job.pid)],
                                 stdin=DEVNULL, stdout=output, stderr=PIPE, text=True, timeout=60)
        assert run.returncode == 2
        assert run.stderr.startswith("neighbors: the report is incomplete: "), run.stderr

    def test_a_job_can_start_its_own_watch(self):
        script = '"$0" --watch -t "$1" $$ & exec >/dev/null; sleep 0.5'
        report = subprocess.run(["bash", "-c", script, PROGRAM, TABLE], stdin=DEVNULL, stdout=PIPE,
                                text=True, timeout=60).stdout
        assert report.endswith("\nResult: no mismatch among the steps that were seen\n"), report

    def test_watches_that_come_and_go_leave_the_job_alone(self):
        folder = folder_with()
        os.mkfifo(f"{folder}/fifo")
        with open(f"{folder}/fifo", "r+b", buffering=0) as fifo, open(f"{folder}/out", "w") as out:
            fifo.write(b"waiting in the pipe\n")
            step = subprocess.Popen(SIGNAL_COUNTER, stdin=PIPE, stdout=PIPE,
                                    pass_fds=[fifo.fileno(), out.fileno()])
            step.stdout.readline()
            with file_events(folder) as events:
                watchers = [subprocess.Popen([PROGRAM, "--watch", "-t", TABLE, str(step.pid)],
                                             stdin=DEVNULL, stdout=PIPE) for _ in range(2)]
                time.sleep(1)
                for watcher, by in zip(watchers, [signal.SIGINT, signal.SIGTERM]):
                    watcher.send_signal(by)
                    assert STOPPED.encode() in watcher.communicate(timeout=60)[0]
                assert events.read(4096) is None
            assert step.communicate(timeout=60)[0] == b"0\n"
            assert fifo.read(4096) == b"waiting in the pipe\n"

    def test_memory_does_not_grow_with_the_looks(self):
        watch = full(python_step("""
end = time.monotonic() + 8
while time.monotonic() < end:
    for mode in "wra":
        files = [open(f"file{number}", mode) for number in range(200)]
        time.sleep(0.06)
        files.clear()"""))
        sizes = []
        for _ in range(2):
            time.sleep(3.5)
            with open(f"/proc/{watch.watcher.pid}/status") as status:
                sizes.append(int(re.search(r"VmHWM:\s*(\d+) kB", status.read())[1]))
        watch.ends_with(0)
        assert sizes[1] - sizes[0] < 500, sizes


class LargeSorts(unittest.TestCase):
    def test_large_sorts(self):
        with open("big", "w") as big:
            big.writelines(f"{number}\n" for number in random.sample(range(3_000_000), 3_000_000))

        # The last job's files may get the inodes that sort's scratch files had.
        reuse = "for i in 1 2 3; do sleep 0.3 | cat a - > g$i; done; sleep 0.3 | join - g1"
        for script, code, *findings in [
                (f"cat ../big | {C} sort | {C} grep x", 0),
                (f"{C} sort -S 10M ../big | {C} grep x", 0),
                (f"cat ../big | {EN} sort -S 10M | {C} join - a", 1, MISMATCH),
                (f"{EN} sort -T . -S 10M ../big | wc -l; {reuse}", 0)]:
            report = brief(script).ends_with(code, *findings)
            assert not re.search(r"/sort\w{6}\b", report) and "more like it" not in report, report


class SideBySide(unittest.TestSuite):
    """Runs eight tests at a time, since their jobs mostly sleep."""

    def run(self, result):
        with ThreadPoolExecutor(8) as pool:
            list(pool.map(lambda test: test.run(result), self))
        return result


def load_tests(loader, classes, pattern):
    """Tells unittest how to run the tests, unless the command line names some."""
    tests = [test for each in classes for test in each]

    # These take all of the cores, which could make the others miss a short step.
    alone = [test for test in tests if isinstance(test, LargeSorts)]
    return unittest.TestSuite([SideBySide(test for test in tests if test not in alone), *alone])


unittest.main()
