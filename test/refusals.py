#!/usr/bin/env python3
"""The built server refuses to start with a faulty list or option, and says why."""
import subprocess

from harness import command_for


def expect_refusal(complaint, subjects, *options):
    with command_for(subjects, *options) as command:
        ending = subprocess.run(command, capture_output=True, timeout=30)
    assert ending.returncode == 2 and complaint.encode() in ending.stderr, ending


expect_refusal("line 2 of the subjects has a comma with no name beside it", "cat\ndog,,pup\n")
expect_refusal(
    "line 2 of the subjects has the same subject as an earlier line", "bird's nest\nbird’s nest\n"
)
expect_refusal("larger than 4 MiB", "cat\n#".ljust(4 * 1024 * 1024 + 1))
for time in ["500ms", "999ms"]:
    expect_refusal("must be 0s or at least 1s", "house\n", "--plan-time", time)
