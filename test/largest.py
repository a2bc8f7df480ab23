#!/usr/bin/env python3
"""Runs the built server with the largest baskets and many registers at once, and then takes what
that saved through a kill and a backup.
"""
import json
import os
import time
from concurrent.futures import ThreadPoolExecutor
from pathlib import Path

from support.backup import CHECK, RESTORE, TAKE, hashes, readme_command
from support.server import REGISTERS, Client, fields, serving, stop

MAX_ITEMS = 1000
MAX_PRICE = 10_000_000


def long_name(prefix, n):
    return f"{prefix}-{n}".ljust(64, "x")


SKUS = [long_name("sku", n) for n in range(5000)]
CODES = [long_name("coupon", n) for n in range(MAX_ITEMS + 1)]

# On the largest basket, a guest saves MAX_PRICE, a member more, and one with coupons more still.
TRIO_OFF = 60_000
COUPON_OFF = 20_000

# Coupons' offers that a full basket can use few times or never: how many items each asks for, what
# it takes off, and how many bundles it makes.
BULK_OFFERS = {
    "one-item-short": (MAX_ITEMS + 1, MAX_PRICE, 0),
    "saves-nothing": (MAX_ITEMS, 0, 0),
    "half-saves-nothing": (MAX_ITEMS // 2, 0, 0),
    "runs-out-after-one": (MAX_ITEMS // 2 + 1, MAX_PRICE, 1),
    "runs-out-after-many": (24, MAX_PRICE, MAX_ITEMS // 24),
}


def write_catalog():
    products = [
        {"sku": sku, "name": "Product", "price": MAX_PRICE - n, "tags": ["any", f"kind-{n % 200}"]}
        for n, sku in enumerate(SKUS)
    ]
    products.append({"sku": "snack", "name": "Snack", "price": 30_000})

    def offer(name, audience, tag, count, off):
        slots = [{"tag": tag, "count": count}]
        return {"id": name, "audience": audience, "slots": slots, "reward": {"off": off}}

    offers = [offer("coupon", "coupon", "any", 1, COUPON_OFF)]
    offers += [offer(name, "coupon", "any", count, off) for name, (count, off, _) in BULK_OFFERS.items()]
    offers += [offer(f"trio-{n}", "members", f"kind-{n}", 3, TRIO_OFF) for n in range(200)]
    offers += [offer("everything", "everyone", "any", MAX_ITEMS, MAX_PRICE)]
    with open("catalog.json", "w") as file:
        json.dump({"yen_per_point": 100, "products": products, "offers": offers}, file)


def quick_total(register, case):
    """Returns TOTAL's lines. Every other register waits for it, so it has to be quick."""
    started = time.monotonic()
    bill = register.send("TOTAL")
    seconds = time.monotonic() - started
    assert bill[-1].startswith("OK"), f"TOTAL gave {bill[-1]} for {case}"
    assert seconds < 1, f"TOTAL took {seconds:.1f} s for {case}"
    return bill


def sell_largest_basket(register, number, extras):
    register.ok(f"OPEN {number}", *extras, *(f"SCAN {sku}" for sku in SKUS[:MAX_ITEMS]))
    assert register.send(f"SCAN {SKUS[0]}") == ["ERR scanning basket_full"]
    bill = quick_total(register, number)
    nets = [int(fields(line)["net"]) for line in bill if line.startswith("LINE")]
    total = int(fields(bill[-1])["total"])
    assert len(nets) == MAX_ITEMS and sum(nets) == total
    register.ok(f"PAY {total}")
    return total


def check_largest_baskets(office):
    register = Client(REGISTERS[0])
    coupons = [f"COUPON {code}" for code in CODES[:MAX_ITEMS]]
    register.ok("OPEN full", "MEMBER hana", *coupons)
    assert register.send(f"COUPON {CODES[-1]}") == ["ERR scanning basket_full"]
    register.ok("CANCEL")

    shelf = sum(MAX_PRICE - n for n in range(MAX_ITEMS))
    for number, extras, saving in [
        ("one-bundle", [], MAX_PRICE),
        ("many-offers", ["MEMBER hana"], 200 * TRIO_OFF),
        ("many-coupons", ["MEMBER hana", *coupons], MAX_ITEMS * COUPON_OFF),
    ]:
        total = sell_largest_basket(register, number, extras)
        assert total == shelf - saving

        refunded = 0
        for visit, skus in enumerate([SKUS[:1], SKUS[1:500], SKUS[500:MAX_ITEMS]]):
            register.ok(f"RETURN {number}-{visit} {REGISTERS[0]}/{number}")
            register.ok(*(f"SCAN {sku}" for sku in skus))
            quick_total(register, f"a return from {number}")
            refunded += int(register.ok("REFUND")["refund"])
        assert refunded == total == int(office.ok(f"RECEIPT {REGISTERS[0]}/{number}")["refunded"])

    assert office.ok("POINTS hana")["balance"] == "0"


def check_spare_coupons(office):
    """Every other register waits while a basket is priced, so spare coupons mustn't slow it."""
    register = Client(REGISTERS[0])
    scans = [f"SCAN {sku}" for sku in SKUS[:MAX_ITEMS]]
    for name, (_, _, bundles) in BULK_OFFERS.items():
        codes = [f"{name}-{n}" for n in range(MAX_ITEMS)]
        office.ok(*(f"ISSUE {code} hana {name}" for code in codes))
        register.ok("OPEN bulk", "MEMBER hana", *(f"COUPON {code}" for code in codes), *scans)

        bill = quick_total(register, f"coupons for {name}")
        assert bill[-1].startswith("OK paying")
        assert [fields(line)["coupon"] for line in bill if "coupon=" in line] == codes[:bundles]
        register.ok("CANCEL")


def check_largest_redemption(office):
    """Ken earns his points on the largest basket, spends them on another, and returns both."""
    register = Client(REGISTERS[0])
    office.ok("ENROLL ken")
    scans = [f"SCAN {sku}" for sku in SKUS[:MAX_ITEMS]]
    total = sell_largest_basket(register, "earning", ["MEMBER ken"])
    points = total // 100
    due = total - points

    chosen = register.ok("OPEN spending", "MEMBER ken", *scans, "TOTAL", "REDEEM all")
    assert chosen == {"redeemed": str(points), "due": str(due), "points": str(due // 100)}
    register.ok(f"PAY {due}")

    register.ok(f"RETURN earning {REGISTERS[0]}/earning", *scans, "TOTAL", "REFUND")
    assert office.ok("POINTS ken")["balance"] == str(due // 100 - points)

    for visit, some in enumerate([scans[:1], scans[1:500], scans[500:]]):
        register.ok(f"RETURN spending-{visit} {REGISTERS[0]}/spending", *some)
        quick_total(register, "a return from a sale with points")
        register.ok("REFUND")
    receipt = office.ok(f"RECEIPT {REGISTERS[0]}/spending")
    assert (receipt["refunded"], receipt["restored"]) == (str(due), str(points))
    assert office.ok("POINTS ken")["balance"] == "0"


def check_largest_faulty_returns(office):
    """The baskets are of one product and of all different ones, and each is one bundle."""
    register = Client(REGISTERS[0])
    for number, skus in [("alike", [SKUS[1]] * MAX_ITEMS), ("different", SKUS[:MAX_ITEMS])]:
        receipt = f"{REGISTERS[0]}/{number}"
        scans = [f"SCAN {sku}" for sku in skus]
        total = register.ok(f"OPEN {number}", *scans, "TOTAL")["total"]
        register.ok(f"PAY {total}", f"RETURN whole {receipt} faulty", *scans)
        assert fields(quick_total(register, f"a whole faulty return from {number}")[-1])["refund"] == total
        register.ok("CANCEL")

        # Breaking up the bundle would leave an ordinary return with less than these lines.
        lines = [fields(row) for row in office.send(f"RECEIPT {receipt}") if row.startswith("LINE")]
        nets = sorted((int(line["net"]) for line in lines), reverse=True)
        for start, end in [(0, 1), (1, 500), (500, MAX_ITEMS)]:
            register.ok(f"RETURN from-{start} {receipt} faulty", *scans[start:end])
            quick_total(register, f"a faulty return from {number}")
            assert int(register.ok("REFUND")["refund"]) == sum(nets[start:end])
        assert office.ok(f"RECEIPT {receipt}")["refunded"] == total


def check_largest_returns_after_a_fault(office):
    """These are priced twice, before and after. Each item has a coupon, which comes back with it."""
    register = Client(REGISTERS[0])
    receipt = f"{REGISTERS[0]}/after-a-fault"
    coupons = [f"COUPON {code}" for code in CODES[:MAX_ITEMS]]
    sell_largest_basket(register, "after-a-fault", ["MEMBER hana", *coupons])
    for start, end, mark in [(0, 1, "faulty"), (1, 2, ""), (2, 500, ""), (500, MAX_ITEMS, "")]:
        register.ok(f"RETURN from-{start} {receipt} {mark}", *(f"SCAN {sku}" for sku in SKUS[start:end]))
        quick_total(register, "a return after a faulty one")
        refund = register.ok("REFUND")
        assert int(refund["refund"]) == sum(MAX_PRICE - n - COUPON_OFF for n in range(start, end))
        assert len(refund["coupons"].split(",")) == end - start
    assert office.ok("POINTS hana")["balance"] == "0"


def race_for_points(office):
    """Mei has 100,000 points, and each register wants 30,000 of them for a sale that earns none."""
    registers = [Client(name) for name in REGISTERS]
    office.ok("ENROLL mei")
    registers[0].ok("OPEN mei", "MEMBER mei", f"SCAN {SKUS[0]}", "TOTAL", f"PAY {MAX_PRICE}")
    for register in registers:
        register.ok("OPEN points", "MEMBER mei", "SCAN snack", "TOTAL", "REDEEM all")
    with ThreadPoolExecutor(len(registers)) as pool:
        replies = list(pool.map(lambda register: register.send("PAY 0")[-1], registers))
    assert sum(reply.startswith("OK") for reply in replies) == 3
    assert replies.count("ERR paying not_enough_points") == len(registers) - 3


def race_for_a_coupon():
    registers = [Client(name) for name in REGISTERS]
    for register in registers:
        register.ok("OPEN race", "MEMBER hana", f"COUPON {CODES[0]}", f"SCAN {SKUS[0]}", "TOTAL")
    with ThreadPoolExecutor(len(registers)) as pool:
        replies = list(pool.map(lambda register: register.send(f"PAY {MAX_PRICE - COUPON_OFF}")[-1], registers))
    assert sum(reply.startswith("OK") for reply in replies) == 1
    assert replies.count("ERR paying coupon_spent") == len(registers) - 1


def check_balances():
    """These are what the two races leave."""
    office = Client("office")
    assert office.ok("POINTS hana")["balance"] == str((MAX_PRICE - COUPON_OFF) // 100)
    assert office.ok("POINTS mei")["balance"] == "10000"


def check_largest_backup():
    """A restore over a damaged folder brings back every byte, and keeps that folder aside."""
    whole = hashes("data")
    assert readme_command(TAKE, ".") and readme_command(CHECK, ".")
    assert os.stat("backup.tar.gz").st_mode & 0o077 == 0, "other users can read the backup"

    for name in whole:
        os.truncate(f"data/{name}", os.path.getsize(f"data/{name}") // 2)
    Path("data/store/newer").write_text("This came after the backup.")
    damaged = hashes("data")
    assert readme_command(RESTORE, ".")
    assert hashes("data") == whole
    assert [hashes(folder) for folder in Path().glob("data-*")] == [damaged]


def main():
    """The checks share one data folder, so that the kill and the backup have all of their sales."""
    write_catalog()
    with serving("catalog.json", "data"):  # This one ends with a kill.
        office = Client("office")
        office.ok("ENROLL hana", *(f"ISSUE {code} hana coupon" for code in CODES))
        check_largest_baskets(office)
        check_spare_coupons(office)
        check_largest_redemption(office)
        check_largest_faulty_returns(office)
        check_largest_returns_after_a_fault(office)
        race_for_points(office)
        race_for_a_coupon()

    with serving("catalog.json", "data") as server:
        check_balances()
        stop(server)

    check_largest_backup()
    with serving("catalog.json", "data", DATA_THERE="1") as server:
        check_balances()
        stop(server)


main()
