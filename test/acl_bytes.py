"""Writes an ACL as Linux stores it, for the scripts beside this one."""
import struct

ACCESS, DEFAULT = "system.posix_acl_access", "system.posix_acl_default"
OWNER, USER, GROUP, MASK, OTHER, NO_ID = 1, 2, 4, 16, 32, 2**32 - 1


def private_acl(reader):
    """Lets this user read, and shuts out everyone else but the owner."""
    return _acl(reader, group=0, mask=5, other=0)


def open_acl(reader):
    """Lets this user read, and leaves the rest to the mode."""
    return _acl(reader, group=7, mask=7, other=7)


def _acl(reader, group, mask, other):
    entries = [(OWNER, 7, NO_ID), (USER, 5, reader), (GROUP, group, NO_ID)]
    entries += [(MASK, mask, NO_ID), (OTHER, other, NO_ID)]
    return struct.pack("<I", 2) + b"".join(struct.pack("<HHI", *entry) for entry in entries)
