#!/usr/bin/env python3
# Fails a large first download near its end, with the built program, and carries on from there.
import os
import random
import resource
import subprocess

from harness import KEPT, MB, PROGRAM, URL, has_no_leftovers, publish, read, update, write

rng = random.Random(1)
new = rng.randbytes(64 * MB)


def fail_at(offset):
    publish(b"", new)
    write("site/data", new[:offset] + bytes(len(new) - offset))
    done = subprocess.run([PROGRAM, "update", f"{URL}/good/data", "office/data"], capture_output=True, text=True)
    assert done.returncode == 1, done
    assert done.stderr.endswith(f"blockfetch: kept {offset} downloaded bytes for the next update\n"), done


# Another edition's bytes are dropped on the way, and what's kept serves a shifted edition.
write(KEPT, rng.randbytes(100 * MB))
fail_at(60 * MB)
assert read(KEPT) == new[: 60 * MB]
publish(b"", b"inserted" + new, "--block-size", "4096")
assert update("good", kept=60 * MB - 4096) == 4 * MB + 4096 + 8

fail_at(MB)
publish(b"", new)
assert update("good", "--no-resume") == 64 * MB

# A write that fails is one warning. A development build's runtime adds a line of its own.
publish(b"", new)
write(KEPT, bytes(63 * MB))
done = subprocess.run(
    [PROGRAM, "update", f"{URL}/good/data", "office/data"],
    capture_output=True,
    text=True,
    preexec_fn=lambda: resource.setrlimit(resource.RLIMIT_FSIZE, (64 * MB, 64 * MB)),
)
stderr = done.stderr.removesuffix("Disk.write_at failed: too_large (said once an hour)\n")
assert stderr == f"blockfetch: warning: going on without the kept file: \"{KEPT}\": it's too large\n", done
assert done.returncode == 0
assert read("office/data") == new and has_no_leftovers()
