#!/usr/bin/env python3
# Runs the example in README.md with the built program, on a free port.
import os
import pathlib
import re
import subprocess

readme = (pathlib.Path(__file__).resolve().parent.parent / "README.md").read_text()
_build, example = re.findall(r"```sh\n(.*?)```", readme, re.DOTALL)
[printed] = re.findall(r"```text\n(.*?)```", readme, re.DOTALL)

# The server is stopped even if a step fails.
prelude = """blockfetch() { "$PROGRAM" "$@"; }; trap 'kill $! 2> /dev/null || true' EXIT\n"""
script = prelude + example.replace("8000", os.environ["PORT"])
environment = {**os.environ, "TMPDIR": os.getcwd()}
outcome = subprocess.run(["sh", "-ec", script], env=environment, capture_output=True, text=True, timeout=120)
assert (outcome.returncode, outcome.stdout) == (0, printed), outcome
