#!/usr/bin/env python3
"""Gives the built program, $PROGRAM, each kind of output that fails, whatever it's asked to print."""
import os
import subprocess

CUSTOM = "custom --tiles 5 --checks 1 --knots 5 --erasures 1"
COMMAND_LINES = ["", CUSTOM, "--help", "-h", "help", "custom --help", "help custom", f"{CUSTOM} -h"]

reader, unread_pipe = os.pipe()
os.close(reader)

# Each is a shell's redirection of an output that starts as a pipe with no reader.
OUTPUTS = {"": "it's closed", "> /dev/full": "the disk is full", ">&-": "the system reported an error"}

for arguments in COMMAND_LINES:
    for redirection, reason in OUTPUTS.items():
        ended = subprocess.run(
            ["sh", "-c", f'exec "$PROGRAM" {arguments} {redirection}'],
            stdin=subprocess.DEVNULL, stdout=unread_pipe, stderr=subprocess.PIPE, text=True,
        )
        expected = (1, f'parity: "standard output": {reason}\n')
        assert (ended.returncode, ended.stderr) == expected, (arguments, redirection, ended)
