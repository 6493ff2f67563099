#!/usr/bin/env python3
"""Writes a sorted file from FORMAT.md alone, as a data team's own job would, and loads it."""
import struct

from harness import run, strata


def crc32c(data):
    crc = 0xFFFFFFFF
    for byte in data:
        crc ^= byte
        for _ in range(8):
            crc = (crc >> 1) ^ (0x82F63B78 if crc & 1 else 0)
    return struct.pack("<I", crc ^ 0xFFFFFFFF)


def varint(number):
    return bytes([number]) if number < 128 else bytes([number & 127 | 128]) + varint(number >> 7)


def encode_row(key, value):
    tag = 0 if value is None else 1 + len(value)
    return varint(len(key)) + varint(tag) + varint(0) + key + (value or b"")


def write_sorted_file(path, rows, rows_per_block=100):
    blocks = index = b""
    for start in range(0, len(rows), rows_per_block):
        part = rows[start : start + rows_per_block]
        block = b"".join(encode_row(key, value) for key, value in part)
        last_key = part[-1][0]
        index += varint(len(block)) + varint(len(part)) + crc32c(block)
        index += varint(len(last_key)) + last_key
        blocks += block
    with open(path, "wb") as file:
        file.write(blocks + index + struct.pack("<Q", len(blocks)) + crc32c(index) + b"STRATA01")


rows = [(b"%04d" % n, None if n % 7 == 0 else b"v" * (n % 200)) for n in range(1000)]
expected = b"".join(key + b"\t" + value + b"\n" for key, value in rows if value is not None)
strata("init", "db")
strata("put", "db", "0007", "deleted by the load")
write_sorted_file("good.sst", rows)
strata("load", "db", "good.sst")
assert strata("scan", "db").encode() == expected

# The two rows are in different blocks, and each block is in order.
rows[99], rows[100] = rows[100], rows[99]
write_sorted_file("unsorted.sst", rows)
refusal = run("load", "db", "unsorted.sst", "--replace")
assert refusal.returncode == 2 and "row 101 is out of order" in refusal.stderr, refusal
assert strata("scan", "db").encode() == expected
