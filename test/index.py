#!/usr/bin/env python3
# Runs the built program's index command with each kind of LIST that a simulated disk doesn't have.
import os
import subprocess

from harness import PROGRAM, read, write


def shell(arguments):
    return subprocess.run(["sh", "-c", f'"$0" index {arguments}', PROGRAM], capture_output=True, timeout=60)


def one_block_list(length, rolling, sha256, block_size=4096):
    """The list of a file that fits in a block, which therefore has the file's own SHA-256."""
    return f"blockfetch 1\nlength {length}\nblock-size {block_size}\nsha256 {sha256}\n{rolling} {sha256}\n".encode()


PRICES = b"id,price\n1,10\n2,25\n"
LIST = one_block_list(19, "d587adef18a793b5", "75502002f6b23adf311ebf37991d13915257ff9d67e6423e5e230c4298aa4813")
write("prices.csv", PRICES)

# Standard output may be a pipe.
outcome = shell("prices.csv /dev/stdout")
assert (outcome.returncode, outcome.stdout) == (0, LIST), outcome

assert shell("prices.csv prices.blocks --block-size 8").returncode == 0
assert shell("prices.blocks /dev/stdout").stdout == one_block_list(
    354, "2e0ec2fc15745aa8", "6be7c92f27f6807dd82ea56919fe66d464f249ca5a72d72b87a2d98e79e66127"
)

write("letters", b"AAAABBBBCC")
assert shell("letters /dev/stdout --block-size 4").stdout == (
    b"blockfetch 1\nlength 10\nblock-size 4\n"
    b"sha256 fa5154cd42c265c5b0566afd6a185368d6cb42e0078f06c451ac2c8a5081cc4b\n"
    b"796356d00bf160ac 63c1dd951ffedf6f7fd968ad4efa39b8ed584f162f46e715114ee184f8de9201\n"
    b"306cbe8c5ae55658 4a8d8134f29b0b7b60c126f5532bc9f5d9bb73037373cf6fb872d81f1dcefdfd\n"
    b"d75caba84d6df4ea a56362a10c816abf206d72cb914e2d5ca454eb9c7e744f88b1a1422c379e9942\n"
)

# An empty file has no blocks, and equal blocks each have their line.
write("empty.csv", b"")
outcome = shell("empty.csv /dev/stdout")
assert outcome.returncode == 0 and outcome.stdout == (
    b"blockfetch 1\nlength 0\nblock-size 4096\n"
    b"sha256 e3b0c44298fc1c149afbf4c8996fb92427ae41e4649b934ca495991b7852b855\n"
), outcome

ROWS_SHA256 = "7d47e2199aeea68f3b7e74f4fc13913914fdbf255f9d68a4084cf87d00d704ef"
write("rows", b"AAAABBBBAAAA")
outcome = shell("rows /dev/stdout --block-size 4")
assert outcome.returncode == 0 and outcome.stdout.decode() == (
    f"blockfetch 1\nlength 12\nblock-size 4\nsha256 {ROWS_SHA256}\n"
    "796356d00bf160ac 63c1dd951ffedf6f7fd968ad4efa39b8ed584f162f46e715114ee184f8de9201\n"
    "306cbe8c5ae55658 4a8d8134f29b0b7b60c126f5532bc9f5d9bb73037373cf6fb872d81f1dcefdfd\n"
    "796356d00bf160ac 63c1dd951ffedf6f7fd968ad4efa39b8ed584f162f46e715114ee184f8de9201\n"
), outcome

# The largest block size is accepted, and the next one isn't.
outcome = shell("rows /dev/stdout --block-size 16777216")
assert (outcome.returncode, outcome.stdout) == (0, one_block_list(12, "93c91068acf8fcb0", ROWS_SHA256, 16777216)), outcome
outcome = shell("rows /dev/stdout --block-size 16777217")
assert (outcome.returncode, outcome.stdout) == (2, b"") and b"--block-size" in outcome.stderr, outcome

os.makedirs("cur")
os.makedirs("prev")
write("prev/prices.csv", PRICES)
write("cur/prices.csv", b"id,price\n1,10\n2,26\n")
write("cur/prices.csv.blocks", shell("prev/prices.csv /dev/stdout --block-size 8").stdout)
NEW_LIST = (
    b"blockfetch 1\nlength 19\nblock-size 8\n"
    b"sha256 10ca9333ce253331f5b0ab38610e4053941fcae7f096f6d46dd502ecd72bacaa\n"
    b"15328a2d08060774 198d70605254c80a9e386d9f3df384dfb3ee8b36d06b3bcca7e72f799b472e2f\n"
    b"97b78ba0e5d40a88 0258ba697bc53c88819e7900e5acbb5605f82eadc561f12c2a29c48c9780fd85\n"
    b"15126b0e71b83ea2 20d2add851bf39edcc6b5e830930f962db7e19dffa2cab8610eed551eda6c302\n"
)
outcome = shell("cur/prices.csv cur/prices.csv.blocks --block-size 8")
assert (outcome.returncode, outcome.stdout) == (0, b""), outcome
outcome = shell("cur/gone.csv cur/prices.csv.blocks")
assert (outcome.returncode, outcome.stdout) == (3, b"") and b"gone.csv" in outcome.stderr, outcome
assert read("cur/prices.csv.blocks") == NEW_LIST
assert shell("cur/prices.csv.blocks /dev/stdout").stdout == one_block_list(
    354, "97cbdb04f9476d53", "26d44c94f2291f92c6892a8dd7c004c481f5619bf838c7ebdddb54ef7fd6b74d"
)
assert shell("prev/../cur/./prices.csv /dev/stdout --block-size 8").stdout == NEW_LIST
assert shell("prev/prices.csv /dev/stdout").stdout == LIST

# FILE may be named by a descriptor, and is still the file that was read.
assert shell("/dev/stdin /dev/stdout < prices.csv").stdout == LIST

# A standard stream may be added to a file, which keeps what it had.
for stream in ["/dev/stdout >>", "/dev/fd/1 >>", "/dev/.//stdout >>", "/dev/stderr 2>>", "/dev/fd/2 2>>"]:
    write("log", b"earlier\n")
    outcome = shell(f"prices.csv {stream} log")
    assert outcome.returncode == 0 and read("log") == b"earlier\n" + LIST, outcome

# By any other name, a file that isn't a list is left as it is.
os.symlink("log", "link")
os.mkdir("dev")
os.symlink("../log", "dev/stdout")
for name in ["link", "dev/stdout", "log >> log", "/dev/fd/3 3>> log", "/dev/stdin < log"]:
    write("log", b"earlier\n")
    outcome = shell(f"prices.csv {name}")
    assert outcome.returncode == 2 and b"won't overwrite" in outcome.stderr, outcome
    assert read("log") == b"earlier\n"

# A named pipe isn't read to see what it holds, which would wait for ever.
os.mkfifo("pipe")
outcome = shell("prices.csv pipe")
assert outcome.returncode == 3 and b"it's a pipe" in outcome.stderr, outcome
