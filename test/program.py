"""Runs the built program, $PROGRAM."""
import os
import subprocess


def try_program(*arguments):
    """Returns the finished run, whatever it printed."""
    return subprocess.run([os.environ["PROGRAM"], *arguments], capture_output=True, encoding="utf-8")


def run_program(*arguments):
    """Returns the exit code and the output of a run that mustn't print an error."""
    run = try_program(*arguments)
    assert run.stderr == "", run.stderr
    return run.returncode, run.stdout
