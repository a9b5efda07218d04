#!/usr/bin/env python3
# Checks that the built program, $PROGRAM, brings a folder back on a real disk with its group, mode
# and access control list, which the simulated disk doesn't interpret.
import errno
import os
import struct
import subprocess
import sys
from pathlib import Path

ACL = "system.posix_acl_access"
OWNER, GROUP, NAMED_GROUP, MASK, OTHERS = 0x01, 0x04, 0x08, 0x10, 0x20
ELDERS = 70 if os.geteuid() == 0 else max(os.getgroups(), default=os.getegid())
MEMBERS = Path("center/shared/members")
FOLDER = MEMBERS / "Mary Napa"


def run(*arguments, code=0):
    command = [os.environ["PROGRAM"], "center", *arguments]
    result = subprocess.run(command, stdout=subprocess.PIPE, text=True)
    assert result.returncode == code, result
    return result.stdout


def apply_preview(code=0):
    return run("apply", run("preview").split()[-1], code=code)


def withdraw_and_return(code=0):
    recorded = run("record", "--name", "Mary Napa", "--everyone", "--lifter", "Ruby")
    apply_preview()
    assert not FOLDER.exists()
    run("lift", recorded.split()[2].rstrip("."), "--by", "Ruby")
    return apply_preview(code)


def access():
    details = FOLDER.stat()
    acl = os.getxattr(FOLDER, ACL) if ACL in os.listxattr(FOLDER) else None
    return details.st_gid, details.st_mode & 0o7777, acl


def acl_for_group(group):
    entries = [(OWNER, 7, -1), (GROUP, 0, -1), (NAMED_GROUP, 7, group), (MASK, 7, -1), (OTHERS, 0, -1)]
    return struct.pack("<I", 2) + b"".join(struct.pack("<HHi", *entry) for entry in entries)


run("init")
FOLDER.mkdir(parents=True)
(FOLDER / "1.jpg").write_text("portrait")
os.chown(FOLDER, -1, ELDERS)
FOLDER.chmod(0o2770)
withdraw_and_return()
assert access() == (ELDERS, 0o2770, None)

# The mode still says 770, but the folder's own group can't open it.
try:
    os.setxattr(FOLDER, ACL, acl_for_group(71))
except OSError as error:
    if error.errno != errno.ENOTSUP:
        raise
    print("this disk has no access control lists")
    sys.exit()
withdraw_and_return()
assert access() == (ELDERS, 0o2770, acl_for_group(71))

# A new folder would inherit an entry for a group that the old one didn't let in.
os.removexattr(FOLDER, ACL)
os.setxattr(MEMBERS, "system.posix_acl_default", acl_for_group(72))
assert withdraw_and_return(code=3) == (
    "Withdrew 0 files, and returned 1.\nattention: couldn't keep who may open members/Mary Napa\n"
)
assert access()[1] == 0o700
