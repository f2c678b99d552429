"""What the scripts share, whether they take one look at a job or watch it."""
import ctypes
import os
import re
import sys
import tempfile

PROGRAM = os.environ["PROGRAM"]
TABLE = os.path.join(os.path.dirname(os.path.abspath(__file__)), "..", "commands.table")
EN, C = "LC_ALL=en_US.UTF-8", "LC_ALL=C"

# Headings, as `findings_in` gives them.
MISMATCH = "MISMATCH in sort order: sort to join"
POSSIBLE = f"POSSIBLE {MISMATCH}"
UNSEEN = "UNCERTAIN sort order: join depends on a writer that can't be seen"

# A step that prints an empty line once it's ready. When its input ends, it prints how many kinds of
# signal it was sent.
SIGNAL_COUNTER = [sys.executable, "-c", """
import signal, sys
signal.pthread_sigmask(signal.SIG_BLOCK, signal.valid_signals())
print(flush=True)
sys.stdin.read()
print(len(signal.sigpending()))"""]


def without_pids(report):
    return re.sub(r"\[\d+\]", "", report)


def findings_in(report):
    """The headings of the mismatches and doubts, without their pids."""
    return re.findall(r"^(?:MISMATCH|POSSIBLE|UNCERTAIN).*", without_pids(report), re.M)


def not_checked(report):
    """The files that join depends on and that weren't checked, without their folders."""
    return re.findall(r"/(\w+): join\[", report.partition("Not checked, since")[2])


def edited_table(edit):
    """Writes what `edit` makes of the supplied table's text to a new file, and returns its path."""
    descriptor, path = tempfile.mkstemp(dir=".")
    with open(TABLE) as supplied, open(descriptor, "w") as table:
        table.write(edit(supplied.read()))
    return path


def table_with(first_row):
    return edited_table(lambda text: re.sub(r"(?m)^command .*", rf"\g<0>\n{first_row}", text))


def file_events(folder):
    """Returns a file from which to read what inotify sees of the folder's files from now on."""
    libc, all_events = ctypes.CDLL(None), 0xfff
    events = open(libc.inotify_init1(os.O_NONBLOCK | os.O_CLOEXEC), "rb", buffering=0)
    assert libc.inotify_add_watch(events.fileno(), folder.encode(), all_events) >= 0
    return events
