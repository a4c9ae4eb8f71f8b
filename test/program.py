"""Starts the built program, $PROGRAM, for the scripts."""
import os
import subprocess


def start(names, out, *options, stdout=subprocess.PIPE):
    command = [os.environ["PROGRAM"], *names, "-o", out, *options]
    return subprocess.Popen(command, stdout=stdout, stderr=subprocess.PIPE, text=True)


def finish(process):
    stdout, stderr = process.communicate()
    return subprocess.CompletedProcess(process.args, process.returncode, stdout, stderr)


def run(names, out, *options, stdout=subprocess.PIPE):
    return finish(start(names, out, *options, stdout=stdout))
