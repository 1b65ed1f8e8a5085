#!/usr/bin/env python3
"""Takes images with drawn permissions and ACLs to a second real disk and back."""
import errno
import os
import random
import struct
import subprocess
import sys
import tempfile

ACL = "system.posix_acl_access"
rng = random.Random(1)
files = [f"m/{version}.bin" for version in range(40)]


def acl_for(mode, reader):
    """An ACL for a file of this mode that also lets one more user read, as Linux stores it."""
    entries = [(1, mode >> 6, -1), (2, 4, reader), (4, 0, -1), (16, mode >> 3, -1), (32, mode, -1)]
    return struct.pack("<I", 2) + b"".join(struct.pack("<HHi", t, r & 7, i) for t, r, i in entries)


def holds_acls(folder):
    with tempfile.NamedTemporaryFile(dir=folder) as file:
        try:
            os.setxattr(file.name, ACL, acl_for(0o644, os.getuid()))
        except OSError as error:
            if error.errno != errno.ENOTSUP:
                raise
        return ACL in os.listxattr(file.name)


def permissions_in(folder):
    found = {}
    for file in files:
        path = f"{folder}/{file}"
        stat = os.stat(path)
        acl = os.getxattr(path, ACL) if ACL in os.listxattr(path) else None
        found[file] = (oct(stat.st_mode), stat.st_uid, stat.st_gid, acl)
    return found


def run(status, option, cold):
    with open("routers.csv", "w") as table:
        table.write("router,model,version,target,status\n")
        table.writelines(f"r{v},m,{v},{v},{status}\n" for v in range(len(files)))
    command = [os.environ["PROGRAM"], "mirror", "routers.csv", "upgrades.csv", option, cold]
    subprocess.run(command, check=True, stdout=subprocess.DEVNULL, umask=0o077)


# Shared memory stands in for the second disk.
if not (os.path.isdir("/dev/shm") and holds_acls("/dev/shm") and holds_acls(".")):
    print("skipped, since this machine lacks two disks that hold ACLs")
    sys.exit()

os.makedirs("mirror/m")
with open("upgrades.csv", "w") as table:
    table.write("model,from,to\n")
for file in files:
    path, mode = f"mirror/{file}", 0o400 | rng.randrange(0o1000)
    with open(path, "wb") as image:
        image.write(rng.randbytes(rng.randrange(1, 600_000)))
    if os.getuid() == 0:
        os.chown(path, rng.choice([0, 33]), rng.choice([0, 33]))
    os.chmod(path, mode)
    if rng.random() < 0.5:
        os.setxattr(path, ACL, acl_for(mode, 34))
before = permissions_in("mirror")

with tempfile.TemporaryDirectory(dir="/dev/shm") as cold:
    # A copy mustn't keep the ACL that its folder hands to new files.
    for folder in [cold, "mirror/m"]:
        os.setxattr(folder, "system.posix_acl_default", acl_for(0o770, 35))

    run("retired", "--move-to", cold)
    assert not os.listdir("mirror/m")
    assert permissions_in(cold) == before
    run("active", "--restore-from", cold)
    assert permissions_in("mirror") == before
