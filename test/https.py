#!/usr/bin/env python3
# Runs the built program against real https servers, whose authority it trusts through SSL_CERT_FILE.
import os
import random
import shutil
import ssl
import subprocess
import sys

from harness import MB, URL, connections, has_no_leftovers, publish, read, serve, start_update, update, write

if not shutil.which("openssl"):
    write(os.environ["SKIP_FILE"], b"it needs the openssl command to make certificates")
    sys.exit()


def make_certificate(name, *options):
    key = ["-newkey", "ec", "-pkeyopt", "ec_paramgen_curve:P-256", "-nodes", "-keyout", f"{name}.key"]
    command = ["openssl", "req", "-x509", *key, "-subj", f"/CN={name}", "-out", f"{name}.pem", *options]
    subprocess.run(command, check=True, capture_output=True)


def serve_https(port_offset, authority, host):
    name = f"server{port_offset}"
    signer = ["-CA", f"{authority}.pem", "-CAkey", f"{authority}.key"]
    make_certificate(name, *signer, "-addext", f"subjectAltName={host}", "-addext", "basicConstraints=CA:FALSE")
    tls = ssl.SSLContext(ssl.PROTOCOL_TLS_SERVER)
    tls.load_cert_chain(f"{name}.pem", f"{name}.key")
    return serve(port_offset, tls)


def expect_refusal(process, reason):
    out, err = process.communicate()
    assert process.returncode == 1 and out == "" and reason in err, err
    assert read("office/data") == old and has_no_leftovers()


make_certificate("trusted")
make_certificate("unknown")
os.environ["SSL_CERT_FILE"] = os.path.abspath("trusted.pem")
GOOD = serve_https(1, "trusted", "IP:127.0.0.1")
IMPOSTORS = [serve_https(2, "unknown", "IP:127.0.0.1"), serve_https(3, "trusted", "DNS:other.example")]

rng = random.Random(1)
old = rng.randbytes(4 * MB)
new = rng.randbytes(MB) + old[: 2 * MB] + rng.randbytes(MB) + old[2 * MB :] + b"short"
missing = 2 * MB + len(b"short")

# The list and three ranges come over one connection.
publish(old, new)
assert update("good", publisher=GOOD) == missing
assert len(connections) == 1, connections

# A connection that breaks in mid-range is resumed.
publish(old, new)
assert update("breaks", "--mirror", f"{GOOD}/good/data", publisher=GOOD) == missing

for impostor in IMPOSTORS:
    # A list isn't taken from a server with a bad certificate, even though a mirror is good.
    publish(old, new)
    connections.clear()
    process = start_update("good", "--mirror", f"{GOOD}/good/data", publisher=impostor)
    expect_refusal(process, "certificate")
    assert not connections

    # For a range, it's passed over like any other bad server.
    options = ["--list", f"{GOOD}/good/data.blocks", "--mirror", f"{GOOD}/good/data"]
    assert update("good", *options, publisher=impostor) == missing
    assert len(connections) == 1, connections

# A list that was asked for by https isn't fetched by plain http, even from a server that's named.
publish(old, new)
expect_refusal(start_update("moves", "--mirror", f"{URL}/good/data", publisher=GOOD), "redirect")
