#!/usr/bin/env python3
"""Runs the largest order through the built server, in a stadium of 120 sections and 60 stands.

The order is split, survives the server being killed, and is then collected. The largest sale is
then made at one of its stands, and voided after another kill.
"""
import http.cookiejar
import json
import os
import subprocess
import time
import urllib.request

LOGIN = {"email": "manager@example.com", "password": "a-password"}
client = urllib.request.build_opener(urllib.request.HTTPCookieProcessor(http.cookiejar.CookieJar()))


def call(export, **arguments):
    request = urllib.request.Request(
        f"{os.environ['URL']}/_calls/{export}",
        json.dumps(arguments).encode(),
        {"content-type": "application/json"},
    )
    with client.open(request, timeout=20) as reply:
        return json.loads(reply.read() or "null")


def start_server():
    settings = {**os.environ, "ADMIN_EMAIL": LOGIN["email"], "ADMIN_PASSWORD": LOGIN["password"]}
    server = subprocess.Popen([os.environ["PROGRAM"]], env=settings, stderr=subprocess.DEVNULL)
    for _ in range(300):
        try:
            client.open(f"{os.environ['URL']}/healthz", timeout=5)
            return server
        except OSError:
            time.sleep(0.1)
    server.kill()
    raise SystemExit("the server didn't start")


def stock_stadium():
    """Puts six of each product at a stand behind every odd section, and returns the products."""
    call("stands/renumber", change={"was": {"first": 101, "last": 132}, "now": {"first": 1, "last": 120}})
    products = [
        call("products/add", details={"name": f"Item {n}", "price": 9999.99, "sizes": ["m"]})
        for n in range(12)
    ]
    count = {"was": {"sizes": [{"size": "m", "on_hand": 0}]}, "now": {"sizes": [{"size": "m", "on_hand": 6}]}}
    for section in range(1, 120, 2):
        stand = call("stands/add", details={"name": f"Stand {section}", "section": section})
        for product in products:
            call("stock/recount", stand_id=stand, product_id=product, change=count)
    return products


def place_largest_order(products):
    bag = [{"sku": {"product_id": product, "size": "m"}, "quantity": 10} for product in products]
    request = {"seat": 120, "bag": bag}
    plan = call("planning/quote", request=request)["outcome"]["planned"]
    assert [stop["section"] for stop in plan["stops"]] == [1, 119], plan
    return call("orders/place", request=request, seen=plan, bag_id="largest")


def collect(order_id):
    me = call("people/list", query={})["rows"][0]["id"]
    for pickup in call("my_orders/one", id=order_id)["order"]["pickups"]:
        call("people/post", id=me, stand_id=pickup["stop"]["stand_id"])
        call("counter/set_aside", id=pickup["id"])
        call("counter/hand_over", id=pickup["id"], code=pickup["code"], payment="card")


def sell_largest_sale():
    till = call("till/goods_on_sale")
    lines = []
    for product, stocked in zip(till["products"], call("stock/at_stand", stand_id=till["stand_id"])):
        counts = stocked["counts"]
        [saved] = counts["sizes"]
        assert saved["on_hand"] == 2, stocked
        count = {"was": counts, "now": counts | {"sizes": [saved | {"on_hand": 10}]}}
        call("stock/recount", stand_id=till["stand_id"], product_id=product["id"], change=count)
        shown = {field: product[field] for field in ["name", "kind", "color", "price"]}
        lines.append({"sku": {"product_id": product["id"], "size": "m"}, "quantity": 10, **shown})
    return call("till/sell", seen={"stand_id": till["stand_id"], "lines": lines}, payment="cash")


def check_sales(walk_up, on_hand):
    reports = call("overview/today")["reports"]
    assert sum(report["walk_up"] for report in reports) == walk_up, reports
    rows = call("stock/everywhere")["rows"]
    assert [row["on_hand"] for row in rows] == [on_hand] * 12, rows


server = start_server()
try:
    call("account/sign_in", **LOGIN)
    order_id = place_largest_order(stock_stadium())
    server.kill()
    server.wait()
    server = start_server()
    assert call("my_orders/from_bag", bag_id="largest")["id"] == order_id
    collect(order_id)
    takings = [report["card"] for report in call("overview/today")["reports"] if report["card"]]
    assert takings == [719999.28, 479999.52], takings
    rows = call("stock/everywhere")["rows"]
    assert [(row["on_hand"], row["held"]) for row in rows] == [(350, 0)] * 12, rows

    sale_id = sell_largest_sale()
    server.kill()
    server.wait()
    server = start_server()
    check_sales(walk_up=1199998.80, on_hand=348)
    assert call("sales/void", id=sale_id) == []
    check_sales(walk_up=0, on_hand=358)
finally:
    server.kill()
    server.wait()
