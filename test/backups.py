#!/usr/bin/env python3
"""Takes, checks and restores backups as README.md says. Each check has a folder of its own."""
import gzip
import os
import random
import shutil
import subprocess
import zlib
from pathlib import Path

from support.backup import CHECK, RESTORE, TAKE, hashes, readme_command
from support.server import REGISTERS, SAMPLE_CATALOG, Client, launch, serving, stop

RECEIPTS = [f"RECEIPT {REGISTERS[0]}/{number}" for number in range(51)]


def make_shop(shop):
    """Makes a folder whose backup.tar.gz has the sales 0 to 49, and whose data has 50 as well.

    Hana spent c1 on the first. Returns the receipts of the sales that were backed up.
    """
    os.mkdir(shop)
    with serving(SAMPLE_CATALOG, f"{shop}/data") as server:
        Client("office").ok("ENROLL hana", "ISSUE c1 hana dessert-coupon")
        register = Client(REGISTERS[0])
        register.ok("OPEN 0", "MEMBER hana", "COUPON c1", "SCAN pudding", "TOTAL", "PAY 170")
        for number in range(1, 50):
            register.ok(f"OPEN {number}", *["SCAN bag"] * number, "TOTAL", "PAY 1000")
        backed_up = [register.send(receipt) for receipt in RECEIPTS[:50]]
        stop(server)
    assert readme_command(TAKE, shop) and readme_command(CHECK, shop)

    with serving(SAMPLE_CATALOG, f"{shop}/data", DATA_THERE="1") as server:
        Client(REGISTERS[0]).ok("OPEN 50", "SCAN tuna", "TOTAL", "PAY 150")
        stop(server)
    return backed_up


def check_restore(shop):
    """A restore brings back what was saved before the backup, and nothing from after it."""
    backed_up = make_shop(shop)
    shutil.rmtree(f"{shop}/data")
    assert readme_command(RESTORE, shop)

    with serving(SAMPLE_CATALOG, f"{shop}/data", DATA_THERE="1"):
        register = Client(REGISTERS[0])
        assert [register.send(receipt) for receipt in RECEIPTS] == [*backed_up, ["ERR ready unknown_receipt"]]
        assert register.ok("OPEN 50", "MEMBER hana") == {"balance": "1"}
        assert register.send("COUPON c1") == ["ERR scanning coupon_spent"]
        register.ok("SCAN tuna", "TOTAL", "PAY 150")


def unzip(contents):
    try:
        return gzip.decompress(contents)
    except (EOFError, OSError, zlib.error):
        return None


def check_damaged_backups(shop):
    """A backup that's cut or has a flipped bit fails the check, and can't replace a data folder."""
    make_shop(shop)
    whole = Path(f"{shop}/backup.tar.gz").read_bytes()
    draw = random.Random(1)
    cuts = [0, 1, 10, len(whole) // 2, *draw.sample(range(len(whole)), 10), *range(len(whole) - 9, len(whole))]
    copies = {f"cut to {size}": whole[:size] for size in cuts}

    # A few of gzip's bits can be flipped with no change to what's unpacked, and that's no damage.
    unpacked = unzip(whole)
    for at in [*draw.sample(range(len(whole)), 10), len(whole) - 8, len(whole) - 1]:
        flipped = whole[:at] + bytes([whole[at] ^ 1]) + whole[at + 1 :]
        if unzip(flipped) != unpacked:
            copies[f"flipped at {at}"] = flipped

    before = hashes(f"{shop}/data")
    for damage, contents in copies.items():
        Path(f"{shop}/damaged.tar.gz").write_bytes(contents)
        assert not readme_command(CHECK, shop, "damaged.tar.gz"), f"a backup {damage} passed"
        assert not readme_command(RESTORE, shop, "damaged.tar.gz"), f"a backup {damage} was restored"
    assert hashes(f"{shop}/data") == before


def check_failed_backup(shop):
    """With no folder to copy, the earlier backup of that name is left as it was."""
    make_shop(shop)
    earlier = Path(f"{shop}/backup.tar.gz").read_bytes()
    shutil.rmtree(f"{shop}/data")
    assert not readme_command(TAKE, shop)
    assert Path(f"{shop}/backup.tar.gz").read_bytes() == earlier


def check_missing_folder(data):
    """With DATA_THERE=1, the server doesn't start afresh when its folder isn't there."""
    server = launch(SAMPLE_CATALOG, data, stderr=subprocess.PIPE, DATA_THERE="1")
    try:
        _, complaint = server.communicate(timeout=20)
    finally:
        server.kill()
    assert server.returncode == 2 and b"DATA_THERE" in complaint
    assert not os.path.exists(data)


check_restore("restored")
check_damaged_backups("damaged")
check_failed_backup("failed")
check_missing_folder("missing")
