# The web server and the steps that the scripts share. Each starts in an empty folder.
import filecmp
import http.server
import os
import re
import subprocess
import threading
import time

PROGRAM = os.environ["PROGRAM"]
MB = 1 << 20
KEPT = "office/data.blockfetch-kept"
connections = set()
busy_turns = []  # the status and Retry-After for each of the next GETs, or None to serve that one
paused, resume = threading.Event(), threading.Event()


class Server(http.server.BaseHTTPRequestHandler):
    """Serves /MANNER/FILE. Halfway through a range, "breaks" hangs up and "pauses" waits.
    "moves" redirects to the same file at URL."""

    protocol_version = "HTTP/1.1"
    disable_nagle_algorithm = True

    def do_HEAD(self):
        self.send_response(200)
        self.send_header("Content-Length", str(os.path.getsize(f"site/{self.path.split('/')[2]}")))
        self.end_headers()

    def do_GET(self):
        connections.add(self.client_address)
        _, manner, name = self.path.split("/")
        if busy_turns and (busy := busy_turns.pop(0)):
            self.send_response(busy[0])
            self.send_header("Retry-After", busy[1])
            self.send_header("Content-Length", "0")
            self.end_headers()
            return

        if manner == "moves":
            self.send_response(302)
            self.send_header("Location", f"{URL}/good/{name}")
            self.send_header("Content-Length", "0")
            self.end_headers()
            return

        length = os.path.getsize(f"site/{name}")
        span = re.fullmatch(r"bytes=(\d+)-(\d+)", self.headers.get("Range", ""))
        start, end = (int(span[1]), int(span[2]) + 1) if span else (0, length)
        self.send_response(206 if span else 200)
        if span:
            self.send_header("Content-Range", f"bytes {start}-{end - 1}/{length}")
        self.send_header("Content-Length", str(end - start))
        self.end_headers()

        middle = (start + end + 1) // 2
        with open(f"site/{name}", "rb") as file:
            self.connection.sendfile(file, start, middle - start)
            if span and manner == "breaks":
                self.close_connection = True
                return
            if span and manner == "pauses":
                paused.set()
                resume.wait(60)
            if middle < end:
                self.connection.sendfile(file, middle, end - middle)

    def log_message(self, *_):
        pass


def serve(port_offset, tls=None):
    port = int(os.environ["PORT"]) + port_offset
    server = http.server.ThreadingHTTPServer(("127.0.0.1", port), Server)
    if tls:
        server.socket = tls.wrap_socket(server.socket, server_side=True)
    server.handle_error = lambda *_: None  # Some of the tests stop the program in mid-response.
    threading.Thread(target=server.serve_forever, daemon=True).start()
    return f"{'https' if tls else 'http'}://127.0.0.1:{port}"


URL = serve(0)
os.mkdir("site")
os.mkdir("office")


def write(path, data):
    with open(path, "wb") as file:
        file.write(data)


def read(path):
    with open(path, "rb") as file:
        return file.read()


def has_no_leftovers():
    return sorted(os.listdir("office")) == ["data", "data.blockfetch-lock"]


def wait_until_kept(size):
    deadline = time.monotonic() + 60
    while not os.path.exists(KEPT) or os.path.getsize(KEPT) != size:
        assert time.monotonic() < deadline
        time.sleep(0.01)


def publish(old, new, *options):
    write("office/data", old)
    write("site/data", new)
    subprocess.run([PROGRAM, "index", "site/data", "site/data.blocks", *options], check=True)


def start_update(manner, *options, publisher=URL):
    command = [PROGRAM, "update", f"{publisher}/{manner}/data", "office/data", *options]
    return subprocess.Popen(command, stdout=subprocess.PIPE, stderr=subprocess.PIPE, text=True)


def start_paused_update():
    paused.clear()
    resume.clear()
    process = start_update("pauses")
    assert paused.wait(60)
    return process


def update(manner, *options, publisher=URL, kept=0):
    """Checks that the update succeeds, and returns the number of bytes that it downloaded."""
    process = start_update(manner, *options, publisher=publisher)
    out, err = process.communicate()
    assert process.returncode == 0, err
    assert filecmp.cmp("site/data", "office/data", shallow=False)
    assert has_no_leftovers()
    second_line = f"{kept} of the reused bytes were kept from an earlier update\n" if kept else ""
    reused, downloaded = map(int, re.fullmatch(r"reused (\d+) bytes, downloaded (\d+) bytes\n" + second_line, out).groups())
    assert reused + downloaded == os.path.getsize("site/data")
    return downloaded
