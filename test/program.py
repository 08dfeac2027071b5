"""Runs the built program, which is named by $PROGRAM."""
import subprocess


def run(lines, exit_code=None, seconds=None):
    """Returns the report on these lines, once it has checked that the exit code agrees with it.

    `seconds` limits processor time, so that it doesn't matter what else the machine is doing.
    """
    limit = f"ulimit -t {seconds}; " if seconds else ""
    done = subprocess.run(f'{limit}exec "$PROGRAM"', shell=True, input="\n".join(lines), capture_output=True, text=True)
    assert done.returncode >= 0, f"killed by signal {-done.returncode}, with a limit of {seconds} s"
    reported_code = 0 if done.stdout.endswith("\nNo conflicts.\n") else 1
    assert (done.returncode, done.stderr) == (reported_code, ""), (done.returncode, done.stderr)
    assert exit_code in (None, done.returncode), f"expected exit code {exit_code}, but got {done.returncode}"
    return done.stdout
