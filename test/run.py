#!/usr/bin/env python3
# Runs the built program, $PROGRAM, against real servers on a real disk. It starts in an empty folder.
import filecmp
import http.server
import os
import random
import re
import signal
import subprocess
import threading

PROGRAM = os.environ["PROGRAM"]
MB = 1 << 20
connections = set()
paused, resume = threading.Event(), threading.Event()


class Server(http.server.BaseHTTPRequestHandler):
    """Serves /MANNER/FILE. Halfway through a range, "breaks" hangs up and "pauses" waits."""

    protocol_version = "HTTP/1.1"
    disable_nagle_algorithm = True

    def do_GET(self):
        connections.add(self.client_address)
        _, manner, name = self.path.split("/")
        length = os.path.getsize(f"site/{name}")
        span = re.fullmatch(r"bytes=(\d+)-(\d+)", self.headers.get("Range", ""))
        start, end = (int(span[1]), int(span[2]) + 1) if span else (0, length)
        self.send_response(206 if span else 200)
        if span:
            self.send_header("Content-Range", f"bytes {start}-{end - 1}/{length}")
        self.send_header("Content-Length", str(end - start))
        self.end_headers()

        middle = (start + end + 1) // 2
        with open(f"site/{name}", "rb") as file:
            self.connection.sendfile(file, start, middle - start)
            if span and manner == "breaks":
                self.close_connection = True
                return
            if span and manner == "pauses":
                paused.set()
                resume.wait(60)
            if middle < end:
                self.connection.sendfile(file, middle, end - middle)

    def log_message(self, *_):
        pass


def serve(port):
    server = http.server.ThreadingHTTPServer(("127.0.0.1", port), Server)
    server.handle_error = lambda *_: None  # Some of the tests stop the program in mid-response.
    threading.Thread(target=server.serve_forever, daemon=True).start()
    return f"http://127.0.0.1:{port}"


URL, MIRROR, LISTS = (serve(int(os.environ["PORT"]) + offset) for offset in range(3))
os.mkdir("site")
os.mkdir("office")


def write(path, data):
    with open(path, "wb") as file:
        file.write(data)


def read(path):
    with open(path, "rb") as file:
        return file.read()


def publish(old, new, *options):
    write("office/data", old)
    write("site/data", new)
    subprocess.run([PROGRAM, "index", "site/data", "site/data.blocks", *options], check=True)


def start_update(manner, *options):
    command = [PROGRAM, "update", f"{URL}/{manner}/data", "office/data", *options]
    return subprocess.Popen(command, stdout=subprocess.PIPE, stderr=subprocess.PIPE, text=True)


def update(manner, *options):
    """Checks that the update succeeds, and returns the number of bytes that it downloaded."""
    process = start_update(manner, *options)
    out, err = process.communicate()
    assert process.returncode == 0, err
    assert filecmp.cmp("site/data", "office/data", shallow=False)
    assert os.listdir("office") == ["data"]
    reused, downloaded = map(int, re.fullmatch(r"reused (\d+) bytes, downloaded (\d+) bytes\n", out).groups())
    assert reused + downloaded == os.path.getsize("site/data")
    return downloaded


def start_paused_update():
    paused.clear()
    resume.clear()
    process = start_update("pauses")
    assert paused.wait(60)
    return process


rng = random.Random(1)
old = rng.randbytes(MB)
new = rng.randbytes(MB) + old

# A connection that breaks in mid-range is resumed at the mirror, and the file keeps its mode.
publish(old, new)
os.chmod("office/data", 0o640)
assert update("breaks", "--mirror", f"{MIRROR}/good/data", "--list", f"{LISTS}/good/data.blocks") == MB
assert os.stat("office/data").st_mode & 0o777 == 0o640

# A signal leaves the old file, and nothing beside it.
publish(old, new)
process = start_paused_update()
process.send_signal(signal.SIGTERM)
assert process.communicate() == ("", "blockfetch: interrupted\n")
assert process.returncode == -signal.SIGTERM
assert read("office/data") == old and os.listdir("office") == ["data"]
resume.set()

# After a kill, the next update clears up.
process = start_paused_update()
process.kill()
process.communicate()
assert read("office/data") == old
resume.set()
assert update("good") == MB

# A block that changes after it was found isn't used.
publish(old, new)
process = start_paused_update()
write("office/data", bytes(MB))
resume.set()
assert process.communicate() == ("", "blockfetch: the old file changed during the update\n")
assert process.returncode == 3 and read("office/data") == bytes(MB)

# Many ranges share one connection.
changed = bytearray(old)
changed[::8192] = bytes(255 - byte for byte in changed[::8192])
publish(old, changed)
connections.clear()
assert update("good", "--join-gap", "0") == MB // 2
assert len(connections) == 1, connections

# A large file, in which everything after an insertion has shifted.
old = b"".join(rng.randbytes(MB) for _ in range(256))
new = old[:100] + b"inserted" + old[100 : 200 * MB] + old[200 * MB + 3 :]
publish(old, new)
assert update("good") == 2 * 32768

# The largest block, and the longest list.
publish(old, new, "--block-size", str(16 * MB))
assert update("good") == 2 * 16 * MB
publish(old[:MB], old[: 8 * MB], "--block-size", "1")
assert update("good") == 0
