# Runs the built program, $PROGRAM.
import os
import subprocess


def command(options):
    return [os.environ["PROGRAM"], *options.split()]


def matrix_text(rows):
    return "".join(" ".join(map(str, row)) + "\n" for row in rows)


def run(options, text, cores=4):
    environment = {**os.environ, "STET_CORES": str(cores)}
    return subprocess.run(
        command(options), input=text, env=environment, capture_output=True, text=True
    )


def output_of(options, text, cores=4):
    """What a run prints, if it has to succeed."""
    ran = run(options, text, cores)
    assert ran.returncode == 0, ran.stderr
    return ran.stdout
