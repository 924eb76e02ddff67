"""Runs the built program, $PROGRAM, on a card."""
import json
import os
import subprocess


def finish(card, *options):
    done = subprocess.run([os.environ["PROGRAM"], "-", *options], input=json.dumps(card),
                          capture_output=True, text=True)
    assert done.returncode == 0, done.stderr
    return done


def run(card, *options):
    return finish(card, *options).stdout
