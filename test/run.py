#!/usr/bin/env python3
# Runs the built program, $PROGRAM, against real servers on a real disk.
import os
import random
import signal
import subprocess

from harness import KEPT, MB, PROGRAM, URL, connections, has_no_leftovers, publish, read, resume, serve, start_paused_update, start_update, update, wait_until_kept, write

MIRROR, LISTS = serve(1), serve(2)

rng = random.Random(1)
old = rng.randbytes(MB)
new = rng.randbytes(MB) + old

# A connection that breaks in mid-range is resumed at the mirror, and the file keeps its mode.
publish(old, new)
os.chmod("office/data", 0o640)
assert update("breaks", "--mirror", f"{MIRROR}/good/data", "--list", f"{LISTS}/good/data.blocks") == MB
assert os.stat("office/data").st_mode & 0o777 == 0o640

# A signal leaves the old file, and nothing beside it but the lock's and what's kept.
publish(old, new)
process = start_paused_update()
wait_until_kept(MB // 2)
process.send_signal(signal.SIGTERM)
assert process.communicate() == ("", f"blockfetch: interrupted\nblockfetch: kept {MB // 2} downloaded bytes for the next update\n")
assert process.returncode == -signal.SIGTERM
assert read(KEPT) == new[: MB // 2] and os.stat(KEPT).st_mode & 0o777 == 0o600
os.remove(KEPT)
assert read("office/data") == old and has_no_leftovers()
resume.set()

# After a kill, the next update carries on and clears up.
process = start_paused_update()
wait_until_kept(MB // 2)
process.kill()
process.communicate()
assert read("office/data") == old
resume.set()
assert update("good", kept=MB // 2) == MB // 2

# A second update is kept out, even through a link and before the file exists. The first goes on.
os.symlink("office/data", "link")
for exists in [True, False]:
    publish(old, new)
    if not exists:
        os.remove("office/data")
    process = start_paused_update()
    for path in ["office/data", "link", os.path.abspath("site") + "/../office/data"]:
        second = subprocess.run([PROGRAM, "update", f"{URL}/good/data", path], capture_output=True, text=True)
        assert second.returncode == 3 and "already being updated" in second.stderr, second
    resume.set()
    process.communicate()
    assert process.returncode == 0 and read("office/data") == new

# An update through a link replaces the file that it leads to.
publish(old, new)
subprocess.run([PROGRAM, "update", f"{URL}/good/data", "link"], check=True, capture_output=True)
assert os.path.islink("link") and read("office/data") == new

# An update stays with its file when the folder is rotated, and leaves the new folder's files alone.
publish(old, new)
process = start_paused_update()
os.rename("office", "prev")
os.mkdir("office")
write("office/data", b"another file")
write(KEPT, b"its kept bytes")
resume.set()
assert process.communicate()[1] == "" and process.returncode == 0 and read("prev/data") == new
assert read("office/data") == b"another file" and read(KEPT) == b"its kept bytes"
assert sorted(os.listdir("prev")) == ["data", "data.blockfetch-lock"]
os.remove(KEPT)

# A block that changes after it was found isn't used.
publish(old, new)
process = start_paused_update()
write("office/data", bytes(MB))
resume.set()
assert process.communicate() == (
    "",
    f"blockfetch: the old file changed during the update\nblockfetch: kept {MB} downloaded bytes for the next update\n",
)
assert process.returncode == 3 and read("office/data") == bytes(MB)
os.remove(KEPT)

# A forgotten index is noticed, even if the new file is far too large to fetch.
publish(old, old)
os.truncate("site/data", 1 << 40)
process = start_update("good")
out, err = process.communicate()
assert process.returncode == 1 and out == "" and f"{MB} bytes, and the publisher's has {1 << 40}" in err, err

# Many ranges share one connection.
changed = bytearray(old)
changed[::8192] = bytes(255 - byte for byte in changed[::8192])
publish(old, changed)
connections.clear()
assert update("good", "--join-gap", "0") == MB // 2
assert len(connections) == 1, connections

# A large file, in which everything after an insertion has shifted.
old = b"".join(rng.randbytes(MB) for _ in range(256))
new = old[:100] + b"inserted" + old[100 : 200 * MB] + old[200 * MB + 3 :]
publish(old, new)
assert update("good") == 2 * 32768

# The largest block, and the longest list.
publish(old, new, "--block-size", str(16 * MB))
assert update("good") == 2 * 16 * MB
publish(old[:MB], old[: 8 * MB], "--block-size", "1")
assert update("good") == 0
