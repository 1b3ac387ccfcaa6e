"""Runs the built program."""
import os
import subprocess


def run(*arguments, under=()):
    """Returns the result, whatever it is. `under` is a command that starts the program."""
    command = [*under, os.environ["PROGRAM"], *arguments]
    return subprocess.run(command, capture_output=True, text=True)


def survey(*arguments, exit_codes=(0, 1)):
    """Returns the result of a run that has to give a report and no error."""
    result = run(*arguments)
    assert result.returncode in exit_codes and not result.stderr, (result.returncode, result.stderr)
    return result
