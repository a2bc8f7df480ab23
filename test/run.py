#!/usr/bin/env python3
"""Runs the built server with the largest basket, with many registers at once, and through a kill.
It also opens data folders that older builds wrote, and runs README.md's commands for backups.

The test runner sets PROGRAM and PORT, and starts this in an empty folder.
"""
import gzip
import hashlib
import json
import os
import random
import re
import shutil
import socket
import subprocess
import tarfile
import time
import zlib
from concurrent.futures import ThreadPoolExecutor
from pathlib import Path

HERE = os.path.dirname(os.path.abspath(__file__))
PORT = int(os.environ["PORT"])
MAX_ITEMS = 1000
MAX_PRICE = 10_000_000
REGISTERS = [f"register-{n}" for n in range(50)]


def long_name(prefix, n):
    return f"{prefix}-{n}".ljust(64, "x")


SKUS = [long_name("sku", n) for n in range(5000)]
CODES = [long_name("coupon", n) for n in range(MAX_ITEMS + 1)]

# On the largest basket, a guest saves MAX_PRICE, a member more, and one with coupons more still.
TRIO_OFF = 60_000
COUPON_OFF = 20_000

# Coupons' offers that a full basket can use few times or never: how many items each asks for, what
# it takes off, and how many bundles it makes.
BULK_OFFERS = {
    "one-item-short": (MAX_ITEMS + 1, MAX_PRICE, 0),
    "saves-nothing": (MAX_ITEMS, 0, 0),
    "half-saves-nothing": (MAX_ITEMS // 2, 0, 0),
    "runs-out-after-one": (MAX_ITEMS // 2 + 1, MAX_PRICE, 1),
    "runs-out-after-many": (24, MAX_PRICE, MAX_ITEMS // 24),
}


def write_catalog():
    products = [
        {"sku": sku, "name": "Product", "price": MAX_PRICE - n, "tags": ["any", f"kind-{n % 200}"]}
        for n, sku in enumerate(SKUS)
    ]
    products.append({"sku": "snack", "name": "Snack", "price": 30_000})

    def offer(name, audience, tag, count, off):
        slots = [{"tag": tag, "count": count}]
        return {"id": name, "audience": audience, "slots": slots, "reward": {"off": off}}

    offers = [offer("coupon", "coupon", "any", 1, COUPON_OFF)]
    offers += [offer(name, "coupon", "any", count, off) for name, (count, off, _) in BULK_OFFERS.items()]
    offers += [offer(f"trio-{n}", "members", f"kind-{n}", 3, TRIO_OFF) for n in range(200)]
    offers += [offer("everything", "everyone", "any", MAX_ITEMS, MAX_PRICE)]
    with open("catalog.json", "w") as file:
        json.dump({"yen_per_point": 100, "products": products, "offers": offers}, file)


def token(name):
    return f"secret-token-of-{name}"


def launch(catalog, data, stderr=None, **settings):
    tokens = {
        "REGISTER_TOKENS": ",".join(f"{name}:{token(name)}" for name in REGISTERS),
        "OFFICE_TOKENS": f"office:{token('office')}",
    }
    return subprocess.Popen(
        [os.environ["PROGRAM"], "--listen", f"127.0.0.1:{PORT}", "--catalog", catalog, "--data", data],
        env={**os.environ, **tokens, **settings},
        stdout=subprocess.PIPE,
        stderr=stderr,
    )


def start_server(catalog="catalog.json", data="data", **settings):
    server = launch(catalog, data, **settings)
    assert server.stdout.readline().startswith(b"listening"), "the server didn't start"
    return server


def stop(server):
    server.terminate()
    assert server.wait(20) == 0, "the server didn't stop cleanly"


def fields(line):
    return dict(word.split("=", 1) for word in line.split() if "=" in word)


class Client:
    def __init__(self, name):
        connection = socket.create_connection(("127.0.0.1", PORT), timeout=60)
        self.stream = connection.makefile("rw", encoding="utf-8")
        self.ok(f"HELLO {token(name)}")

    def send(self, request):
        """Returns the reply's lines."""
        print(request, file=self.stream, flush=True)
        lines = [self.stream.readline().rstrip()]
        while lines[-1].startswith(("BUNDLE", "LINE", "REFUND")):
            lines.append(self.stream.readline().rstrip())
        return lines

    def ok(self, *requests):
        """Sends requests that have to be accepted, and returns the last one's fields."""
        for request in requests:
            last = self.send(request)[-1]
            assert last.startswith("OK"), f"{request} gave {last}"
        return fields(last)

    def total(self, case):
        """Returns TOTAL's lines. Every other register waits for it, so it has to be quick."""
        started = time.monotonic()
        bill = self.send("TOTAL")
        seconds = time.monotonic() - started
        assert bill[-1].startswith("OK"), f"TOTAL gave {bill[-1]} for {case}"
        assert seconds < 1, f"TOTAL took {seconds:.1f} s for {case}"
        return bill


def sell_largest_basket(register, number, extras):
    register.ok(f"OPEN {number}", *extras, *(f"SCAN {sku}" for sku in SKUS[:MAX_ITEMS]))
    assert register.send(f"SCAN {SKUS[0]}") == ["ERR scanning basket_full"]
    bill = register.total(number)
    nets = [int(fields(line)["net"]) for line in bill if line.startswith("LINE")]
    total = int(fields(bill[-1])["total"])
    assert len(nets) == MAX_ITEMS and sum(nets) == total
    register.ok(f"PAY {total}")
    return total


def check_largest_baskets(office):
    register = Client(REGISTERS[0])
    coupons = [f"COUPON {code}" for code in CODES[:MAX_ITEMS]]
    register.ok("OPEN full", "MEMBER hana", *coupons)
    assert register.send(f"COUPON {CODES[-1]}") == ["ERR scanning basket_full"]
    register.ok("CANCEL")

    shelf = sum(MAX_PRICE - n for n in range(MAX_ITEMS))
    for number, extras, saving in [
        ("one-bundle", [], MAX_PRICE),
        ("many-offers", ["MEMBER hana"], 200 * TRIO_OFF),
        ("many-coupons", ["MEMBER hana", *coupons], MAX_ITEMS * COUPON_OFF),
    ]:
        total = sell_largest_basket(register, number, extras)
        assert total == shelf - saving

        refunded = 0
        for visit, skus in enumerate([SKUS[:1], SKUS[1:500], SKUS[500:MAX_ITEMS]]):
            register.ok(f"RETURN {number}-{visit} {REGISTERS[0]}/{number}")
            register.ok(*(f"SCAN {sku}" for sku in skus))
            register.total(f"a return from {number}")
            refunded += int(register.ok("REFUND")["refund"])
        assert refunded == total == int(office.ok(f"RECEIPT {REGISTERS[0]}/{number}")["refunded"])

    assert office.ok("POINTS hana")["balance"] == "0"


def check_spare_coupons(office):
    """Every other register waits while a basket is priced, so spare coupons mustn't slow it."""
    register = Client(REGISTERS[0])
    scans = [f"SCAN {sku}" for sku in SKUS[:MAX_ITEMS]]
    for name, (_, _, bundles) in BULK_OFFERS.items():
        codes = [f"{name}-{n}" for n in range(MAX_ITEMS)]
        office.ok(*(f"ISSUE {code} hana {name}" for code in codes))
        register.ok("OPEN bulk", "MEMBER hana", *(f"COUPON {code}" for code in codes), *scans)

        bill = register.total(f"coupons for {name}")
        assert bill[-1].startswith("OK paying")
        assert [fields(line)["coupon"] for line in bill if "coupon=" in line] == codes[:bundles]
        register.ok("CANCEL")


def check_largest_redemption(office):
    """Ken earns his points on the largest basket, spends them on another, and returns both."""
    register = Client(REGISTERS[0])
    office.ok("ENROLL ken")
    scans = [f"SCAN {sku}" for sku in SKUS[:MAX_ITEMS]]
    total = sell_largest_basket(register, "earning", ["MEMBER ken"])
    points = total // 100
    due = total - points

    chosen = register.ok("OPEN spending", "MEMBER ken", *scans, "TOTAL", "REDEEM all")
    assert chosen == {"redeemed": str(points), "due": str(due), "points": str(due // 100)}
    register.ok(f"PAY {due}")

    register.ok(f"RETURN earning {REGISTERS[0]}/earning", *scans, "TOTAL", "REFUND")
    assert office.ok("POINTS ken")["balance"] == str(due // 100 - points)

    for visit, some in enumerate([scans[:1], scans[1:500], scans[500:]]):
        register.ok(f"RETURN spending-{visit} {REGISTERS[0]}/spending", *some)
        register.total("a return from a sale with points")
        register.ok("REFUND")
    receipt = office.ok(f"RECEIPT {REGISTERS[0]}/spending")
    assert (receipt["refunded"], receipt["restored"]) == (str(due), str(points))
    assert office.ok("POINTS ken")["balance"] == "0"


def check_largest_faulty_returns(office):
    """The baskets are of one product and of all different ones, and each is one bundle."""
    register = Client(REGISTERS[0])
    for number, skus in [("alike", [SKUS[1]] * MAX_ITEMS), ("different", SKUS[:MAX_ITEMS])]:
        receipt = f"{REGISTERS[0]}/{number}"
        scans = [f"SCAN {sku}" for sku in skus]
        total = register.ok(f"OPEN {number}", *scans, "TOTAL")["total"]
        register.ok(f"PAY {total}", f"RETURN whole {receipt} faulty", *scans)
        assert fields(register.total(f"a whole faulty return from {number}")[-1])["refund"] == total
        register.ok("CANCEL")

        # Breaking up the bundle would leave an ordinary return with less than these lines.
        lines = [fields(row) for row in office.send(f"RECEIPT {receipt}") if row.startswith("LINE")]
        nets = sorted((int(line["net"]) for line in lines), reverse=True)
        for start, end in [(0, 1), (1, 500), (500, MAX_ITEMS)]:
            register.ok(f"RETURN from-{start} {receipt} faulty", *scans[start:end])
            register.total(f"a faulty return from {number}")
            assert int(register.ok("REFUND")["refund"]) == sum(nets[start:end])
        assert office.ok(f"RECEIPT {receipt}")["refunded"] == total


def check_largest_returns_after_a_fault(office):
    """These are priced twice, before and after. Each item has a coupon, which comes back with it."""
    register = Client(REGISTERS[0])
    receipt = f"{REGISTERS[0]}/after-a-fault"
    coupons = [f"COUPON {code}" for code in CODES[:MAX_ITEMS]]
    sell_largest_basket(register, "after-a-fault", ["MEMBER hana", *coupons])
    for start, end, mark in [(0, 1, "faulty"), (1, 2, ""), (2, 500, ""), (500, MAX_ITEMS, "")]:
        register.ok(f"RETURN from-{start} {receipt} {mark}", *(f"SCAN {sku}" for sku in SKUS[start:end]))
        register.total("a return after a faulty one")
        refund = register.ok("REFUND")
        assert int(refund["refund"]) == sum(MAX_PRICE - n - COUPON_OFF for n in range(start, end))
        assert len(refund["coupons"].split(",")) == end - start
    assert office.ok("POINTS hana")["balance"] == "0"


def race_for_points(office):
    """Mei has 100,000 points, and each register wants 30,000 of them for a sale that earns none."""
    registers = [Client(name) for name in REGISTERS]
    office.ok("ENROLL mei")
    registers[0].ok("OPEN mei", "MEMBER mei", f"SCAN {SKUS[0]}", "TOTAL", f"PAY {MAX_PRICE}")
    for register in registers:
        register.ok("OPEN points", "MEMBER mei", "SCAN snack", "TOTAL", "REDEEM all")
    with ThreadPoolExecutor(len(registers)) as pool:
        replies = list(pool.map(lambda register: register.send("PAY 0")[-1], registers))
    assert sum(reply.startswith("OK") for reply in replies) == 3
    assert replies.count("ERR paying not_enough_points") == len(registers) - 3


def race_for_a_coupon():
    registers = [Client(name) for name in REGISTERS]
    for register in registers:
        register.ok("OPEN race", "MEMBER hana", f"COUPON {CODES[0]}", f"SCAN {SKUS[0]}", "TOTAL")
    with ThreadPoolExecutor(len(registers)) as pool:
        replies = list(pool.map(lambda register: register.send(f"PAY {MAX_PRICE - COUPON_OFF}")[-1], registers))
    assert sum(reply.startswith("OK") for reply in replies) == 1
    assert replies.count("ERR paying coupon_spent") == len(registers) - 1


def check_balances():
    office = Client("office")
    assert office.ok("POINTS hana")["balance"] == str((MAX_PRICE - COUPON_OFF) // 100)
    assert office.ok("POINTS mei")["balance"] == "10000"


def check_older_data():
    """The last build without REDEEM saved this folder, which is here without its two `room` files.

    Hana has the coupon c1. She bought 100 puddings as east/100, and returned one as east/101.
    """
    with tarfile.open(f"{HERE}/fixtures/before-redeem.tar.gz") as archive:
        archive.extractall("older")
    server = start_server(f"{HERE}/../catalog.json", "older/data")
    try:
        register = Client(REGISTERS[0])
        assert register.send("RECEIPT east/100") == [
            *["LINE pudding price=220 discount=0 net=220"] * 100,
            "REFUND east/101 items=pudding refund=220 points=-3",
            "OK ready total=22000 refunded=220 points=217",
        ]

        register.ok("OPEN 1", "MEMBER hana", "SCAN pudding", "TOTAL")
        assert register.send("REDEEM all") == ["OK paying redeemed=217 due=3 points=0"]
        register.ok("PAY 3", "RETURN 2 east/100", "SCAN pudding", "TOTAL")
        assert register.send("REFUND") == ["OK ready refund=220 points=-2"]
        assert register.ok("OPEN 3", "MEMBER hana") == {"balance": "-2"}
        assert register.ok("COUPON c1") == {"offer": "dessert-coupon"}
    finally:
        server.kill()
        server.wait()


def check_data_before_faulty_returns():
    """The last build without faulty returns saved this folder, which has no `room` files either.

    A guest bought four salmon as east/1, and returned one as east/2.
    """
    with tarfile.open(f"{HERE}/fixtures/before-faulty.tar.gz") as archive:
        archive.extractall("before-faulty")
    server = start_server(f"{HERE}/../catalog.json", "before-faulty/data")
    try:
        register = Client(REGISTERS[0])
        rows = [
            "BUNDLE 1 offer=three-rice-balls saving=190",
            "LINE salmon price=180 discount=63 net=117 bundle=1",
            "LINE salmon price=180 discount=63 net=117 bundle=1",
            "LINE salmon price=180 discount=64 net=116 bundle=1",
            "LINE salmon price=180 discount=0 net=180",
            "REFUND east/2 items=salmon refund=180 points=0",
        ]
        assert register.send("RECEIPT east/1") == [*rows, "OK ready total=530 refunded=180 points=0"]

        register.ok("RETURN 3 east/1 faulty", "SCAN salmon")
        assert register.send("TOTAL")[-1] == "OK refunding kept=360 refund=117 points=0"
        register.ok("REFUND")
        assert register.send("RECEIPT east/1") == [
            *rows,
            f"REFUND {REGISTERS[0]}/3 items=salmon refund=117 points=0 reason=faulty",
            "OK ready total=530 refunded=297 points=0",
        ]
    finally:
        server.kill()
        server.wait()


def check_data_after_a_fault():
    """The last build whose later returns took back what a fault gave saved this folder.

    Hana bought three salmon and a daifuku with c1 as east/1, and returned a faulty salmon as east/2.
    """
    with tarfile.open(f"{HERE}/fixtures/after-a-fault.tar.gz") as archive:
        archive.extractall("after-a-fault")
    server = start_server(f"{HERE}/../catalog.json", "after-a-fault/data")
    try:
        register = Client(REGISTERS[0])
        for mark in ["faulty", ""]:
            register.ok(f"RETURN 3 east/1 {mark}", "SCAN daifuku")
            assert register.send("TOTAL")[-1] == "OK refunding kept=360 refund=110 points=-1 coupons=c1"
            register.ok("CANCEL" if mark else "REFUND")

        assert register.send("RECEIPT east/1")[-3:] == [
            "REFUND east/2 items=salmon refund=117 points=-1 reason=faulty",
            f"REFUND {REGISTERS[0]}/3 items=daifuku refund=110 points=-1 coupons=c1",
            "OK ready total=460 refunded=227 points=2",
        ]
        register.ok("OPEN 4", "MEMBER hana", "COUPON c1", "SCAN pudding", "TOTAL", "PAY 170")
    finally:
        server.kill()
        server.wait()


def readme_command(title, folder, backup="backup.tar.gz"):
    """Runs the commands under this bold title in README.md, and returns whether they succeeded."""
    with open(f"{HERE}/../README.md", encoding="utf-8") as file:
        found = re.search(rf"^\*\*{title}\b.*?\n\n((?:    [^\n]*\n)+)", file.read(), re.M | re.S)
    assert found, f"README.md has no commands under {title!r}"
    env = {**os.environ, "BACKUP": backup}
    return subprocess.run(["sh", "-c", found[1]], cwd=folder, env=env, capture_output=True).returncode == 0


TAKE, CHECK, RESTORE = "Take a backup", "Check that it's whole", "Restore it"


def check_backup():
    os.mkdir("shop")
    shop = (f"{HERE}/../catalog.json", "shop/data")
    receipts = [f"RECEIPT {REGISTERS[0]}/{number}" for number in range(51)]
    server = start_server(*shop)
    try:
        Client("office").ok("ENROLL hana", "ISSUE c1 hana dessert-coupon")
        register = Client(REGISTERS[0])
        register.ok("OPEN 0", "MEMBER hana", "COUPON c1", "SCAN pudding", "TOTAL", "PAY 170")
        for number in range(1, 50):
            register.ok(f"OPEN {number}", *["SCAN bag"] * number, "TOTAL", "PAY 1000")
        saved = [register.send(receipt) for receipt in receipts[:50]]
        stop(server)
        assert readme_command(TAKE, "shop") and readme_command(CHECK, "shop")

        server = start_server(*shop, DATA_THERE="1")
        Client(REGISTERS[0]).ok("OPEN 50", "SCAN tuna", "TOTAL", "PAY 150")
        stop(server)
        shutil.rmtree("shop/data")
        assert readme_command(RESTORE, "shop")

        server = start_server(*shop, DATA_THERE="1")
        register = Client(REGISTERS[0])
        assert [register.send(receipt) for receipt in receipts] == [*saved, ["ERR ready unknown_receipt"]]
        assert register.ok("OPEN 50", "MEMBER hana") == {"balance": "1"}
        assert register.send("COUPON c1") == ["ERR scanning coupon_spent"]
        register.ok("SCAN tuna", "TOTAL", "PAY 150")
    finally:
        server.kill()
        server.wait()

    shutil.copy("shop/backup.tar.gz", "shop/cut.tar.gz")
    os.truncate("shop/cut.tar.gz", os.path.getsize("shop/cut.tar.gz") // 2)
    assert not readme_command(CHECK, "shop", "cut.tar.gz")


def hashes(folder):
    files = (path for path in Path(folder).rglob("*") if path.is_file())
    return {path.relative_to(folder): hashlib.sha256(path.read_bytes()).digest() for path in files}


def unzip(contents):
    try:
        return gzip.decompress(contents)
    except (EOFError, OSError, zlib.error):
        return None


def check_damaged_backups():
    """A backup that's cut or has a flipped bit fails the check, and can't replace a data folder."""
    whole = Path("shop/backup.tar.gz").read_bytes()
    draw = random.Random(1)
    cuts = [0, 1, 10, *draw.sample(range(len(whole)), 10), *range(len(whole) - 9, len(whole))]
    copies = {f"cut to {size}": whole[:size] for size in cuts}

    # A few of gzip's bits can be flipped with no change to what's unpacked, and that's no damage.
    unpacked = unzip(whole)
    for at in [*draw.sample(range(len(whole)), 10), len(whole) - 8, len(whole) - 1]:
        flipped = whole[:at] + bytes([whole[at] ^ 1]) + whole[at + 1 :]
        if unzip(flipped) != unpacked:
            copies[f"flipped at {at}"] = flipped

    before = hashes("shop/data")
    for damage, contents in copies.items():
        Path("shop/damaged.tar.gz").write_bytes(contents)
        assert not readme_command(CHECK, "shop", "damaged.tar.gz"), f"a backup {damage} passed"
        assert not readme_command(RESTORE, "shop", "damaged.tar.gz"), f"a backup {damage} was restored"
    assert hashes("shop/data") == before


def check_failed_backup():
    """With no folder to copy, the earlier backup of that name is left as it was."""
    os.mkdir("nothing")
    shutil.copy("shop/backup.tar.gz", "nothing")
    assert not readme_command(TAKE, "nothing")
    assert Path("nothing/backup.tar.gz").read_bytes() == Path("shop/backup.tar.gz").read_bytes()


def check_missing_folder():
    """With DATA_THERE=1, the server doesn't start afresh when its folder isn't there."""
    server = launch(f"{HERE}/../catalog.json", "missing", stderr=subprocess.PIPE, DATA_THERE="1")
    try:
        _, complaint = server.communicate(timeout=20)
    finally:
        server.kill()
    assert server.returncode == 2 and b"DATA_THERE" in complaint
    assert not os.path.exists("missing")


def check_largest_backup():
    """A restore over a damaged folder brings back every byte, and keeps that folder aside."""
    whole = hashes("data")
    assert readme_command(TAKE, ".") and readme_command(CHECK, ".")
    assert os.stat("backup.tar.gz").st_mode & 0o077 == 0, "other users can read the backup"

    for name in whole:
        os.truncate(f"data/{name}", os.path.getsize(f"data/{name}") // 2)
    Path("data/store/newer").write_text("This came after the backup.")
    damaged = hashes("data")
    assert readme_command(RESTORE, ".")
    assert hashes("data") == whole
    assert [hashes(folder) for folder in Path().glob("data-*")] == [damaged]


def main():
    check_older_data()
    check_data_before_faulty_returns()
    check_data_after_a_fault()
    check_backup()
    check_damaged_backups()
    check_failed_backup()
    check_missing_folder()
    write_catalog()
    server = start_server()
    try:
        office = Client("office")
        office.ok("ENROLL hana", *(f"ISSUE {code} hana coupon" for code in CODES))
        check_largest_baskets(office)
        check_spare_coupons(office)
        check_largest_redemption(office)
        check_largest_faulty_returns(office)
        check_largest_returns_after_a_fault(office)
        race_for_points(office)
        race_for_a_coupon()

        server.kill()
        server.wait()
        server = start_server()
        check_balances()
        stop(server)

        check_largest_backup()
        server = start_server(DATA_THERE="1")
        check_balances()
        stop(server)
    finally:
        server.kill()


main()
