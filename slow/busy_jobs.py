#!/usr/bin/env python3
"""Watches jobs that keep the machine busy with the built program, $PROGRAM, ten times each. It
takes minutes, and leaves its files in the working folder."""
import os
import sys

sys.path.append(os.path.join(os.path.dirname(os.path.abspath(__file__)), "..", "test"))
from watching import brief


def check(rounds, command, variables=None):
    script = f"for k in {{1..8}}; do for i in {{1..{rounds}}}; do {command}; done & done; wait"
    for _ in range(10):
        brief(script, variables=variables).ends_with(0)
    print(f"{command}: clean")


check(2000, "bash -c :", {f"VAR{number}": f"value{number}" for number in range(40)})
check(1000, "grep x a")
