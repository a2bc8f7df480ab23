#!/usr/bin/env python3
"""Opens data folders that older builds wrote, and carries on with their sales."""
import tarfile
from contextlib import contextmanager

from support.server import PROJECT, REGISTERS, SAMPLE_CATALOG, Client, serving


@contextmanager
def serving_fixture(name):
    """Unpacks a folder from fixtures/, starts the server on it, and gives a signed-in register.

    The folders are kept without the store's two `room` files.
    """
    with tarfile.open(PROJECT / f"test/fixtures/{name}.tar.gz") as archive:
        archive.extractall(name)
    with serving(SAMPLE_CATALOG, f"{name}/data"):
        yield Client(REGISTERS[0])


def check_data_before_redeem():
    """The last build without REDEEM saved this folder.

    Hana has the coupon c1. She bought 100 puddings as east/100, and returned one as east/101.
    """
    with serving_fixture("before-redeem") as register:
        assert register.send("RECEIPT east/100") == [
            *["LINE pudding price=220 discount=0 net=220"] * 100,
            "REFUND east/101 items=pudding refund=220 points=-3",
            "OK ready total=22000 refunded=220 points=217",
        ]

        register.ok("OPEN 1", "MEMBER hana", "SCAN pudding", "TOTAL")
        assert register.send("REDEEM all") == ["OK paying redeemed=217 due=3 points=0"]
        register.ok("PAY 3", "RETURN 2 east/100", "SCAN pudding", "TOTAL")
        assert register.send("REFUND") == ["OK ready refund=220 points=-2"]
        assert register.ok("OPEN 3", "MEMBER hana") == {"balance": "-2"}
        assert register.ok("COUPON c1") == {"offer": "dessert-coupon"}


def check_data_before_faulty_returns():
    """The last build without faulty returns saved this folder.

    A guest bought four salmon as east/1, and returned one as east/2.
    """
    with serving_fixture("before-faulty") as register:
        rows = [
            "BUNDLE 1 offer=three-rice-balls saving=190",
            "LINE salmon price=180 discount=63 net=117 bundle=1",
            "LINE salmon price=180 discount=63 net=117 bundle=1",
            "LINE salmon price=180 discount=64 net=116 bundle=1",
            "LINE salmon price=180 discount=0 net=180",
            "REFUND east/2 items=salmon refund=180 points=0",
        ]
        assert register.send("RECEIPT east/1") == [*rows, "OK ready total=530 refunded=180 points=0"]

        register.ok("RETURN 3 east/1 faulty", "SCAN salmon")
        assert register.send("TOTAL")[-1] == "OK refunding kept=360 refund=117 points=0"
        register.ok("REFUND")
        assert register.send("RECEIPT east/1") == [
            *rows,
            f"REFUND {REGISTERS[0]}/3 items=salmon refund=117 points=0 reason=faulty",
            "OK ready total=530 refunded=297 points=0",
        ]


def check_data_after_a_fault():
    """The last build whose later returns took back what a fault gave saved this folder.

    Hana bought three salmon and a daifuku with c1 as east/1, and returned a faulty salmon as east/2.
    """
    with serving_fixture("after-a-fault") as register:
        for mark in ["faulty", ""]:
            register.ok(f"RETURN 3 east/1 {mark}", "SCAN daifuku")
            assert register.send("TOTAL")[-1] == "OK refunding kept=360 refund=110 points=-1 coupons=c1"
            register.ok("CANCEL" if mark else "REFUND")

        assert register.send("RECEIPT east/1")[-3:] == [
            "REFUND east/2 items=salmon refund=117 points=-1 reason=faulty",
            f"REFUND {REGISTERS[0]}/3 items=daifuku refund=110 points=-1 coupons=c1",
            "OK ready total=460 refunded=227 points=2",
        ]
        register.ok("OPEN 4", "MEMBER hana", "COUPON c1", "SCAN pudding", "TOTAL", "PAY 170")


check_data_before_redeem()
check_data_before_faulty_returns()
check_data_after_a_fault()
