"""Runs the built program, $PROGRAM, for the scripts."""
import collections
import os
import subprocess

Ending = collections.namedtuple("Ending", "exit_code output errors")


def run(*arguments, cores=None, meanwhile=lambda: None):
    """Calls `meanwhile` once the program has started. By default it has all the machine's cores."""
    settings = {"STET_CORES": str(cores)} if cores else {}
    child = subprocess.Popen([os.environ["PROGRAM"], *arguments], env={**os.environ, **settings},
                             stdout=subprocess.PIPE, stderr=subprocess.PIPE)
    meanwhile()
    output, errors = child.communicate()
    return Ending(child.returncode, output.decode(), errors.decode())


def output_of(*arguments, exit_code=0):
    """Returns what the program prints, and fails if it ends with another exit code."""
    ending = run(*arguments)
    assert ending.exit_code == exit_code, (arguments, ending)
    return ending.output
