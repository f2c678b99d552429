#!/usr/bin/env python3
"""Takes one look at real processes, pipes and files with the built program, $PROGRAM."""
import glob
import itertools
import os
import re
import socket
import subprocess
import sys
import time
import unittest
from concurrent.futures import ThreadPoolExecutor
from subprocess import DEVNULL, PIPE

from support import (C, EN, MISMATCH, POSSIBLE, PROGRAM, SIGNAL_COUNTER, TABLE, UNSEEN, file_events,
                     findings_in, not_checked, table_with)

SWEDISH = "sv_SE.UTF-8"
LOOP = 'while read l; do echo "$l"; sleep 100; done'


def check(*processes, table=TABLE):
    pids = [str(process.pid) for process in processes]
    run = subprocess.run(
        [PROGRAM, "--table", table, *pids], capture_output=True, text=True, timeout=60)
    assert run.stderr == "", run.stderr
    return run.returncode, run.stdout


def check_until(process, is_ready):
    """Checks a job again and again, while its shell is starting the steps."""
    deadline = time.monotonic() + 30
    while True:
        code, report = check(process)
        if is_ready(report):
            return code, report
        assert time.monotonic() < deadline, report
        time.sleep(0.05)


def states_in(session):
    states = {}
    for path in glob.glob("/proc/[0-9]*/stat"):
        try:
            with open(path, "rb") as stat:
                fields = stat.read().rpartition(b")")[2].split()
        except (FileNotFoundError, ProcessLookupError):
            continue
        if int(fields[3]) == session:
            states[path] = fields[0]
    return states


def wait_until_idle(job):
    """Waits until a shell has started all of its steps, and they're all waiting."""
    deadline, before = time.monotonic() + 30, None
    while True:
        now = states_in(job.pid)
        if now == before and set(now.values()) == {b"S"}:
            return
        assert time.monotonic() < deadline, now
        before = now
        time.sleep(0.05)


class RealJobs(unittest.TestCase):
    def start(self, command, stdin=DEVNULL, stdout=PIPE, executable=None, **variables):
        words = command.split() if isinstance(command, str) else command
        process = subprocess.Popen(
            words, stdin=stdin, stdout=stdout, stderr=DEVNULL, executable=executable,
            env={"PATH": os.environ["PATH"], **variables}, start_new_session=True)
        self.addCleanup(self.stop, process)
        return process

    def stop(self, process):
        if process.returncode is None:
            os.killpg(process.pid, 9)
        process.__exit__(None, None, None)

    def stand_in(self, name, **options):
        """Starts a process that holds its descriptors open, under another command's name."""
        return self.start([name, "100"], executable="sleep", **options)

    def idle_source(self):
        return self.start("sleep 100")

    def check_script(self, shell, script, stdin=DEVNULL, table=TABLE):
        for name in ["f", "ref"]:
            with open(name, "w") as file:
                file.write("a\nb\n")
        job = self.start([shell, "-c", script], stdin=stdin)
        wait_until_idle(job)
        return check(job, table=table)

    def test_a_mismatch_is_traced_through_a_pipeline(self):
        source = self.idle_source()
        sort = self.start("sort", stdin=source.stdout, LANG=SWEDISH)
        cat = self.start("cat", stdin=sort.stdout, LANG="de_DE.UTF-8")
        join = self.start("join - /dev/null", stdin=cat.stdout, LANG=SWEDISH, LC_COLLATE="C")
        code, report = check(source, sort, cat, join)
        self.assertEqual(code, 1)
        self.assertIn(
            f"MISMATCH in sort order: sort[{sort.pid}] to join[{join.pid}]\n"
            f"  sort[{sort.pid}] produces it with LANG={SWEDISH}\n"
            f"    fd 1 -> pipe:[{os.fstat(sort.stdout.fileno()).st_ino}] -> fd 0\n"
            f"  cat[{cat.pid}] preserves it\n"
            f"    fd 1 -> pipe:[{os.fstat(cat.stdout.fileno()).st_ino}] -> fd 0\n"
            f"  join[{join.pid}] depends on it with LC_COLLATE=C\n\nResult: 1 mismatch\n", report)

    def test_a_shells_pid_stands_for_its_pipeline_which_runs_on_to_its_end(self):
        job = self.start(["sh", "-c", f"{EN} sort | {C} join - /dev/null"], stdin=PIPE)
        wait_until_idle(job)
        code, report = check(job, table=table_with("sh -c - - -"))
        self.assertEqual((code, findings_in(report)), (1, [MISMATCH]))
        job.communicate(timeout=60)
        self.assertEqual(job.returncode, 0)

    def test_each_verdict(self):
        for consumer, variables, expected in [
            ("join", {"LC_ALL": "", "LC_COLLATE": "", "LANG": "sv_SE.utf8"}, 0),
            ("join", {"LC_ALL": "C", "LC_COLLATE": SWEDISH}, 1),
            ("shuf", {"LC_ALL": "C"}, 0),
            ("mystery", {"LANG": SWEDISH}, 3),
        ]:
            sort = self.stand_in("sort", LANG=SWEDISH)
            code, report = check(sort, self.stand_in(consumer, stdin=sort.stdout, **variables))
            self.assertEqual(code, expected, report)

    def test_a_report_that_is_lost_gives_no_verdict(self):
        with open("/dev/full", "w") as full:
            run = subprocess.run([PROGRAM, "-t", TABLE, str(self.idle_source().pid)],
                                 stdout=full, stderr=PIPE, text=True, timeout=60)
        self.assertEqual(run.returncode, 2)
        self.assertIn("neighbors: the report is incomplete: ", run.stderr)

    def test_a_named_pipe(self):
        os.mkfifo("fifo")
        with open("fifo", "r+b", buffering=0) as fifo:
            code, report = check(
                self.stand_in("sort", stdout=fifo, LANG=SWEDISH), self.stand_in("join", stdin=fifo))
        self.assertEqual(code, 1)
        self.assertIn(f"fd 1 -> {os.path.realpath('fifo')} -> fd 0", report)

    def test_a_file_is_shared_under_any_name_or_none(self):
        with open("names", "w") as output:
            sort = self.stand_in("sort", stdout=output, LANG=SWEDISH)
        os.link("names", "alias")
        with open("alias") as alias:
            join = self.stand_in("join", stdin=alias)
        self.assertEqual(check(sort, join)[0], 1)
        os.remove("names")
        os.remove("alias")
        self.assertEqual(check(sort, join)[0], 1)
        with open("names", "w+") as unrelated:
            code, report = check(sort, self.stand_in("join", stdin=unrelated))
        self.assertEqual(code, 0)
        self.assertIn("Not checked", report)

    def test_time_zones(self):
        for produced, expected, code in [
            ("JST-9", "UTC", 1), ("", "UTC0", 0), ("Nowhere/Else", "UTC", 3),
            (":/etc/localtime", None, 0),
        ]:
            ls = self.stand_in("ls", TZ=produced)
            variables = {} if expected is None else {"TZ": expected}
            date = self.start("date -f -", stdin=ls.stdout, **variables)
            self.assertEqual(check(ls, date)[0], code, produced)

    def test_date_writes_utc_if_it_is_told_to(self):
        for options in ["-u -f -", "--utc --file=-", "-f - --universal"]:
            steps = f"sleep 100 | TZ=Asia/Tokyo date {options}"
            code, report = self.check_script("bash", f"{steps} | TZ=Asia/Tokyo date -f -")
            self.assertEqual(code, 1, report)
            self.assertRegex(report, r"\nMISMATCH in time zone: .*\n"
                             r"  date .* produces it with UTC \(by the table\)\n"
                             r"(.*\n)+Result: 1 mismatch\n")
            code, report = self.check_script("bash", f"{steps} | TZ=UTC date -f -")
            self.assertEqual(code, 0, report)

    def test_date_reads_utc_if_it_is_told_to(self):
        code, report = self.check_script(
            "bash", "sleep 100 | TZ=Asia/Tokyo date -f - | TZ=Asia/Tokyo date -u -f -")
        self.assertEqual(
            (code, findings_in(report)), (1, ["MISMATCH in time zone: date -f to date -u -f"]))

    def test_two_dates_are_a_mismatch_just_if_a_time_changes_between_them(self):
        dates = itertools.product(
            ["JST-9", "UTC"], ["", "-u", "--utc", "--universal"], ["-f -", "--file=-"])
        source = self.idle_source()
        for pair in itertools.product(dates, repeat=2):
            text, job = b"@1000000000\n", [source]
            for (zone, utc, file), form in zip(pair, ["+%FT%T", "+%s"]):
                command = f"date {utc} {file} {form}"
                text = self.start(command, stdin=PIPE, TZ=zone).communicate(text)[0]
                job.append(self.start(command, stdin=job[-1].stdout, TZ=zone))
            self.assertEqual(check(*job)[0], 0 if int(text) == 1000000000 else 1, pair)
            for step in job[1:]:
                self.stop(step)

    def test_process_substitution(self):
        job = self.start(["bash", "-c", f"""
            join <(sleep 100 | LC_ALL={SWEDISH} sort) <(sleep 100 | LC_ALL=C sort); true"""])
        code, report = check_until(
            job, lambda text: " LC_ALL=C " in text and "\nMISMATCH" in text)
        self.assertEqual(code, 1)
        self.assertIn("Result: 1 mismatch\n", report)

    def test_a_shell_that_only_starts_a_step_may_still_pass_a_difference_on(self):
        sort = self.stand_in("sort", LANG=SWEDISH)
        shell = self.start(["sh", "-c", "sort; true"], stdin=sort.stdout)
        join = self.stand_in("join", stdin=shell.stdout)
        check_until(shell, lambda text: "sort[" in text)
        code, report = check(sort, shell, join)
        self.assertEqual((code, findings_in(report)), (3, [POSSIBLE]))

    def test_a_row_for_a_script_has_the_last_word(self):
        with open("loop.sh", "w") as script:
            script.write('while read l; do echo "$l"; done')
        for cell, expected in [("-", 0), ("preserves", 1)]:
            code, report = self.check_script(
                "sh", f"sleep 100 | {EN} sort | sh ./loop.sh | {C} join - ref",
                table=table_with(f"sh loop.sh {cell} - -"))
            self.assertEqual(code, expected, report)

    def test_a_shell_whose_command_ends_with_a_script_is_not_taken_for_that_script(self):
        with open("last.sh", "w") as last:
            last.write(f"{C} join - ref")
        script = f'sleep 100 | {EN} sort | while read l; do echo "$l"; done | sh ./last.sh'
        code, report = self.check_script("sh", script, table=table_with("sh last.sh - - -"))
        self.assertEqual(code, 3)
        self.assertIn(POSSIBLE, findings_in(report))
        self.assertRegex(report, r"\n  sh\[\d+\] may match sh last.sh,")
        code, report = self.check_script(
            "sh", script, table=table_with("sh -c relays relays relays\nsh last.sh - - -"))
        self.assertEqual((code, findings_in(report)), (3, [POSSIBLE]))

    def test_a_shell_loop_may_pass_a_difference_on(self):
        steps = f'sleep 100 | {EN} sort | while read l; do echo "$l"; done'
        for shell in ["sh", "bash"]:
            code, report = self.check_script(shell, f"{steps} | {C} join - ref")
            self.assertEqual((code, findings_in(report)), (3, [POSSIBLE]))
            self.assertRegex(report, rf"-> fd 0\n  {shell}\[\d+\] may preserve it\n    fd 1 ->")
            code, report = self.check_script(shell, f"{steps} | {EN} join - ref")
            self.assertEqual(code, 0, report)

    def test_a_shell_loop_may_pass_on_what_its_own_children_write(self):
        code, report = self.check_script("bash", f"""
            while read l; do echo "$l"; sleep 100; done < <(echo a; sleep 100 | {EN} sort) |
              {C} join - ref""")
        self.assertEqual((code, findings_in(report)), (3, [POSSIBLE]))

    def test_a_shell_passes_nothing_on_from_its_other_inputs(self):
        for first, expected in [(EN, (1, [MISMATCH])), (C, (0, []))]:
            code, report = self.check_script(
                "bash", f"{C} join <(sleep 100 | {first} sort) <(sleep 100 | {C} sort); true")
            self.assertEqual((code, findings_in(report)), expected)

    def test_a_shell_may_pass_on_what_comes_from_outside_the_job(self):
        code, report = self.check_script(
            "sh", f"(sleep 100 | {C} sort; true) | {C} join - ref", stdin=PIPE)
        self.assertEqual((code, findings_in(report)), (3, [UNSEEN]))

    def test_a_shell_loop_may_pass_on_what_a_finished_step_wrote(self):
        code, report = self.check_script("bash", f"{EN} sort f | {LOOP} | {C} join - ref")
        self.assertEqual((code, findings_in(report)), (3, [UNSEEN]))
        self.assertRegex(report, r"\? -> pipe:\[\d+\] -> fd 0\n  bash\[\d+\] may preserve it\n")
        code, report = self.check_script("bash", f"{EN} sort f | {LOOP} | wc -l")
        self.assertEqual(code, 0, report)

    def test_a_file_that_a_shell_loop_reads_is_listed(self):
        code, report = self.check_script("bash", f"{LOOP} < f | {C} join - ref")
        self.assertEqual(code, 0, report)
        self.assertCountEqual(not_checked(report), ["f", "ref"])

    def test_an_inherited_pipe_is_doubted_only_if_a_shell_may_pass_it_on(self):
        for script, expected in [
            (f"sleep 100 | {EN} sort | {LOOP} | {EN} join - ref", (0, [])),
            (f"(sleep 100; true) | {C} join - ref", (3, [UNSEEN])),
            (f"(sleep 100; true) </dev/null | {C} join - ref", (0, [])),
        ]:
            code, report = self.check_script("bash", script, stdin=PIPE)
            self.assertEqual((code, findings_in(report)), expected, report)

    def test_an_option_counts_however_it_is_written(self):
        for step in ["sort -m -u - ref", "sort -mu - ref", "sort -cu", "sort -C",
                     "sort --check=quiet"]:
            code, report = self.check_script("sh", f"sleep 100 | {EN} sort | {C} {step}")
            self.assertEqual(code, 1, report)
            self.assertRegex(report, r"\nMISMATCH in sort order: (.*\n)+Result: 1 mismatch\n")
        for step in ["date --file=-", "date -f-"]:
            code, report = self.check_script(
                "sh", f"sleep 100 | TZ=Asia/Tokyo date -f - | TZ=UTC {step}")
            self.assertEqual(code, 1, report)
            self.assertRegex(report, r"\nMISMATCH in time zone: (.*\n)+Result: 1 mismatch\n")

    def test_counting_characters_depends_on_the_encoding(self):
        code, report = self.check_script("sh", f"sleep 100 | {EN} date -f - | {C} wc -l --chars")
        self.assertEqual(
            (code, findings_in(report)), (1, ["MISMATCH in text encoding: date -f to wc --chars"]))

    def test_no_count_that_the_encoding_changes_is_called_clean(self):
        text, utf8 = "\u00e5 \u00f6 a\u2003b\n".encode(), "C.UTF-8"
        options = "-l -c -m -w -L --lines --bytes --chars --words --max-line-length".split()
        for pair in itertools.combinations_with_replacement(options, 2):
            command = ["wc", *pair]
            counts = {self.start(command, stdin=PIPE, LC_ALL=locale).communicate(text)[0]
                      for locale in ["C", utf8]}
            if len(counts) > 1:
                ls = self.stand_in("ls", LC_ALL=utf8)
                code, _ = check(ls, self.start(command, stdin=ls.stdout, LC_ALL="C"))
                self.assertEqual(code, 1, command)

    def test_a_letter_that_may_be_an_option_is_uncertain_until_a_row_settles_it(self):
        script = f"sleep 100 | {EN} sort | {C} sort -um - ref"
        code, report = self.check_script("sh", script)
        self.assertEqual(
            (code, findings_in(report)),
            (3, ["POSSIBLE MISMATCH in sort order: sort to sort", "UNCERTAIN steps"]))
        self.assertRegex(report, r"\n  sort\[\d+\] may match sort -m,")
        code, report = self.check_script(
            "sh", script, table=table_with("sort -um depends,produces preserves preserves"))
        self.assertEqual(
            (code, findings_in(report)), (1, ["MISMATCH in sort order: sort to sort -um"]))

    def test_a_letter_in_a_number_is_no_option(self):
        code, report = self.check_script(
            "sh", f"sleep 100 | {EN} sort | {C} sort -S512m | {C} join - ref")
        self.assertEqual(code, 0, report)

    def test_a_title_picks_no_row(self):
        script = (f"sleep 100 | {EN} sort | (exec -a 'loader --then /bin/sleep' cat) |"
                  f" {C} join - ref")
        for table in [TABLE, table_with("loader - - -")]:
            code, report = self.check_script("bash", script, table=table)
            self.assertEqual(code, 3, report)
            self.assertRegex(report, r"\nPOSSIBLE MISMATCH in sort order: sort\S+ to join.*\n"
                             r".*\n.*\n  loader\[\d+\] is unknown, and may preserve it\n")
            self.assertRegex(report, r"\n  loader\[\d+\] .* may be a title\n")

    def test_a_title_keeps_its_secrets(self):
        for step, name in [
            ("(exec -a 'sync postgres://db/acct?password=abc' sleep 100)", "sync"),
            ("""perl -e '$0 = "worker --key=abc"; sleep 100'""", "worker"),
        ]:
            code, report = self.check_script("bash", f"{step} | cat")
            self.assertEqual(code, 3, report)
            self.assertRegex(report, rf"\n  {name}\[\d+\] .* may be a title\n")
            self.assertNotRegex(report, "acct|password|--key")

    def test_a_socket_hides_its_writer(self):
        left, right = socket.socketpair()
        with left, right:
            code, report = check(
                self.stand_in("sort", stdout=left), self.stand_in("join", stdin=right))
        self.assertEqual(code, 3)
        self.assertIn("depends on a writer that can't be seen", report)

    def test_event_descriptors_are_no_connection(self):
        script = "import select, time; e = select.epoll(); print(flush=True); time.sleep(100)"
        pair = [self.start([sys.executable, "-c", script]) for _ in range(2)]
        for process in pair:
            process.stdout.readline()
        self.assertNotIn("Connections", check(*pair)[1])

    def test_checks_at_the_same_time_leave_the_data_alone(self):
        cat = self.start("cat", stdin=PIPE)
        cat.stdin.write(b"waiting in the pipe\n")
        cat.stdin.flush()
        sleeper = self.stand_in("join", stdin=cat.stdout)
        with ThreadPoolExecutor(4) as pool:
            self.assertEqual(len(set(pool.map(lambda _: check(cat, sleeper), range(8)))), 1)
        cat.stdin.close()
        self.assertEqual(cat.stdout.read(), b"waiting in the pipe\n")

    def test_a_check_opens_none_of_the_jobs_files(self):
        os.mkdir("watched")
        os.mkfifo("watched/fifo")
        with open("watched/fifo", "r+b", buffering=0) as fifo, open("watched/out", "w") as out:
            fifo.write(b"waiting in the pipe\n")
            print("a row", file=out, flush=True)
            job = [self.stand_in("sort", stdout=fifo, LANG=SWEDISH, TZ="/proc/self/fd/0"),
                   self.stand_in("join", stdin=fifo, stdout=out, TZ=os.path.abspath(fifo.name))]
            with file_events("watched") as events:
                run = subprocess.run([PROGRAM, "-t", TABLE, *(str(step.pid) for step in job)],
                                     stdin=fifo, stdout=DEVNULL, timeout=60)
                self.assertEqual(run.returncode, 1)
                self.assertIsNone(events.read(4096))

                # Inotify would have seen it.
                open(f"/proc/{job[1].pid}/fd/0", "rb").close()
                self.assertIn(b"fifo", events.read(4096))
            self.assertEqual(fifo.read(4096), b"waiting in the pipe\n")

    def test_a_zone_file_that_is_swapped_for_a_pipe_loses_no_data(self):
        with open("zone.file", "w") as zone:
            zone.write("TZif")
        os.mkfifo("zone.pipe")
        self.start([sys.executable, "-c", """if True:
            import os, time
            end = time.monotonic() + 100
            while time.monotonic() < end:
                for name in ["zone.file", "zone.pipe"]:
                    os.link(name, "zone.next")
                    os.rename("zone.next", "zone")"""])
        step = self.stand_in("date", TZ=os.path.abspath("zone"))
        with open(os.open("zone.pipe", os.O_RDWR | os.O_NONBLOCK), "r+b", buffering=0) as pipe:
            pipe.write(b"waiting in the pipe\n")
            for _ in range(200):
                self.assertEqual(check(step)[0], 0)
            self.assertEqual(pipe.read(4096), b"waiting in the pipe\n")

    def test_a_check_sends_no_signal(self):
        step = self.start(SIGNAL_COUNTER, stdin=PIPE)
        step.stdout.readline()
        self.assertIn(f"[{step.pid}]", check(step)[1])
        self.assertEqual(step.communicate(timeout=60)[0], b"0\n")

    def test_a_job_can_check_itself(self):
        job = self.start(["sh", "-c", '"$0" -t "$1" $$; echo "exit $?"', PROGRAM, TABLE])
        self.assertTrue(job.stdout.read().endswith(b"exit 0\n"))

    def test_steps_may_come_and_go(self):
        job = self.start(["sh", "-c", "for i in $(seq 20000); do echo a | sort | cat; done"],
                         stdout=DEVNULL)
        for _ in range(100):
            code, report = check(job)
            # Every step has the same settings, but a writer may be gone or still starting.
            self.assertNotEqual(code, 1, report)
            self.assertIn("\nResult: ", report)

    def test_a_long_pipeline(self):
        job = [self.stand_in("sort", LANG=SWEDISH)]
        for name in ["cat"] * 500 + ["join"]:
            job.append(self.stand_in(name, stdin=job[-1].stdout))
            job[-2].stdout.close()
        code, report = check(*job)
        self.assertEqual(code, 1)
        self.assertEqual(report.count(" preserves it\n"), 500)


unittest.main()
