#!/usr/bin/env python3
# Has the built program wait for a busy server, by a real clock and with a real signal.
import email.utils
import random
import signal
import time

from harness import MB, URL, busy_turns, has_no_leftovers, publish, read, start_update, update

new = random.Random(1).randbytes(32 * MB)

# The list is busy until a date, and then a range of the largest blocks is for a second.
publish(b"old", new, "--block-size", str(16 * MB))
back_at = int(time.time()) + 2
busy_turns[:] = [(503, email.utils.formatdate(back_at, usegmt=True)), None, (429, "1")]
assert update("good", "--wait-if-busy") == len(new)
assert time.time() >= back_at + 1 and not busy_turns

# A year is too long, so the mirror is asked.
publish(b"old", new)
busy_turns[:] = [None, (503, "31536000")]
assert update("good", "--wait-if-busy", "--mirror", f"{URL}/mirror/data") == len(new)

# A signal ends a wait.
publish(b"old", new)
busy_turns[:] = [None, (503, "3600")]
process = start_update("good", "--wait-if-busy")
line = process.stderr.readline()
process.send_signal(signal.SIGTERM)
assert line == "blockfetch: the server is busy, waiting 3600 s\n"
assert process.communicate(timeout=60) == ("", "blockfetch: interrupted\n")
assert process.returncode == -signal.SIGTERM and read("office/data") == b"old" and has_no_leftovers()
