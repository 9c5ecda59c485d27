#!/usr/bin/env python3
# Takes access away during an update by the built program, on a real disk.
import errno
import os
import random
import struct

from harness import MB, publish, read, resume, start_paused_update, update

FILE, ACL = "office/data", "system.posix_acl_access"
rng = random.Random(1)
old = rng.randbytes(MB)
new = rng.randbytes(MB) + old


def acl(rights):
    """An access list for mode 644 that also gives user 1000 these rights."""
    entries = [(1, 6, -1), (2, rights, 1000), (4, 4, -1), (16, 4, -1), (32, 4, -1)]
    return struct.pack("<i", 2) + b"".join(struct.pack("<HHi", *entry) for entry in entries)


def expect_refusal_after(change):
    """The update fails, and the next one carries on."""
    publish(old, new)
    process = start_paused_update()
    change()
    resume.set()
    assert "permissions" in process.communicate()[1] and process.returncode == 3 and read(FILE) == old
    assert update("good", kept=MB) == 0


publish(old, new)
os.chmod(FILE, 0o644)
expect_refusal_after(lambda: os.chmod(FILE, 0o600))
assert os.stat(FILE).st_mode & 0o777 == 0o600

try:
    os.setxattr(FILE, ACL, acl(4))
except OSError as error:
    assert error.errno in (errno.ENOTSUP, errno.EINVAL)
    print("skipped access lists, which this disk doesn't have")
else:
    expect_refusal_after(lambda: os.setxattr(FILE, ACL, acl(0)))
    assert os.getxattr(FILE, ACL) == acl(0) and os.stat(FILE).st_mode & 0o777 == 0o644
