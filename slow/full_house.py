#!/usr/bin/env python3
"""Has 5,000 fans join from one address, and then order and cancel as often as they may.

The fans' orders are as large as they can be, and all go to one stand, which is also left with 500
bags to put back, and then makes 1,000 of the largest sales. A manager moves the largest count to
another stand and back 10,000 times. Every screen has to work afterward, and stay quick.
This takes some minutes: stet build && slow/full_house.py tmp/main
"""
import http.client
import json
import multiprocessing
import os
import re
import subprocess
import sys
import tempfile
import time

PORT = int(os.environ.get("PORT", 8099))
PASSWORD = "a-password"
FANS = 5000
SALES = 1000
ROUND_TRIPS = 10000
FULL_COUNT = {
    "was": {"sizes": [{"size": "m", "on_hand": 0}]},
    "now": {"sizes": [{"size": "m", "on_hand": 99999}]},
}


class Client:
    def __init__(self, cookie=""):
        self.cookie = cookie
        self.connection = http.client.HTTPConnection("127.0.0.1", PORT, timeout=30)

    def try_call(self, export, **arguments):
        headers = {"content-type": "application/json", "cookie": self.cookie}
        self.connection.request("POST", f"/_calls/{export}", json.dumps(arguments), headers)
        reply = self.connection.getresponse()
        self.cookie = reply.getheader("set-cookie", self.cookie).split(";")[0]
        return reply.status, json.loads(reply.read() or "null")

    def call(self, export, **arguments):
        status, result = self.try_call(export, **arguments)
        assert status == 200, (export, status, result)
        return result


def wait_for(find):
    for _ in range(600):
        if found := find():
            return found
        time.sleep(0.1)
    raise SystemExit("gave up waiting for the server")


def stock_stand(manager):
    """Returns the stand's id, and a request for 12 different items from it."""
    stand = manager.call("stands/add", details={"name": "North", "section": 101})
    bag = []
    for n in range(12):
        product = manager.call("products/add", details={"name": f"{n:-<40}", "price": 1, "sizes": ["m"]})
        manager.call("stock/recount", stand_id=stand, product_id=product, change=FULL_COUNT)
        bag.append({"sku": {"product_id": product, "size": "m"}, "quantity": 10})
    return stand, {"seat": 101, "bag": bag}


def join(email, code):
    fan = Client()
    fan.call("account/join", name="A fan", email=email, password=PASSWORD, code=code)
    return fan.cookie


def mailed_codes(log):
    codes = re.findall(r'to "(fan\d+@example.com)".*?(\w{4}-\w{4}-\w{4})', log(), re.S)
    return codes if len(codes) == FANS else None


def order_and_cancel(cookie, request, plan, worker=None):
    """If there's a worker, they set each order aside before it's canceled."""
    fan = Client(cookie)
    for _ in range(50):
        order_id = fan.call("orders/place", request=request, seen=plan)
        if worker:
            pickup = fan.call("my_orders/one", id=order_id)["order"]["pickups"][0]
            worker.call("counter/set_aside", id=pickup["id"])
        fan.call("orders/cancel", order_id=order_id)
    assert fan.try_call("orders/place", request=request, seen=plan)[0] == 400


def check_is_quick(client, export, **arguments):
    times = []
    for _ in range(3):
        start = time.monotonic()
        client.call(export, **arguments)
        times.append(time.monotonic() - start)
    assert min(times) < 0.05, (export, times)


def move_back_and_forth(manager, stand):
    other = manager.call("stands/add", details={"name": "South", "section": 117})
    product = manager.call("products/add", details={"name": "Crate", "price": 1, "sizes": ["m"]})
    manager.call("stock/recount", stand_id=stand, product_id=product, change=FULL_COUNT)
    there = {"product_id": product, "size": "m", "from_id": stand, "to_id": other, "quantity": 99999}
    for _ in range(ROUND_TRIPS):
        manager.call("moves/add", details=there)
        manager.call("moves/add", details=there | {"from_id": other, "to_id": stand})
    assert manager.call("stock/everywhere")["rows"][-1]["free"] == [99999, 0]
    check_is_quick(manager, "moves/add", details=there | {"quantity": 1})


def play(log):
    wait_for(lambda: f"ready {PORT}" in log())
    manager = Client()
    manager.call("account/sign_in", email="manager@example.com", password=PASSWORD)
    stand, request = stock_stand(manager)
    manager.call("people/post", id=manager.call("people/list", query={})["rows"][0]["id"], stand_id=stand)
    plan = manager.call("planning/quote", request=request)["outcome"]["planned"]
    with multiprocessing.Pool(6) as pool:
        pool.starmap(join, [(f"fan{n}@example.com", None) for n in range(FANS)])
        cookies = pool.starmap(join, wait_for(lambda: mailed_codes(log)))
        pool.starmap(order_and_cancel, [(cookie, request, plan) for cookie in cookies[10:]])

    manager, fan = Client(manager.cookie), Client(cookies[0])
    for cookie in cookies[:10]:
        order_and_cancel(cookie, request, plan, worker=manager)
    assert len(manager.call("counter/board")["to_put_back"]) == 500
    for _ in range(SALES):
        manager.call("till/sell", seen={"stand_id": stand, "lines": plan["stops"][0]["lines"]}, payment="card")
    assert len(manager.call("sales/recent")) == SALES
    move_back_and_forth(manager, stand)
    for export in ["overview/today", "all_pickups/list", "stock/everywhere", "counter/board"]:
        check_is_quick(manager, export)
    for export in ["till/goods_on_sale", "sales/recent", "sales/latest"]:
        check_is_quick(manager, export)
    check_is_quick(manager, "sales/latest", before=manager.call("sales/latest")["older"])
    check_is_quick(manager, "products/list")
    check_is_quick(manager, "stock/at_stand", stand_id=stand)
    check_is_quick(manager, "people/list", query={})
    check_is_quick(fan, "shop/catalog")
    check_is_quick(fan, "my_orders/list")
    check_is_quick(fan, "my_orders/from_bag", bag_id="never sent")
    check_is_quick(fan, "planning/quote", request=request)


if __name__ == "__main__":
    with tempfile.TemporaryDirectory() as folder, open(f"{folder}/log", "w") as output:
        settings = {"ADMIN_EMAIL": "manager@example.com", "ADMIN_PASSWORD": PASSWORD, "SMTP": "log"}
        settings |= {"PORT": str(PORT), "DATA": f"{folder}/data"}
        server = subprocess.Popen([sys.argv[1]], env=os.environ | settings, stdout=output, stderr=output)
        try:
            play(lambda: open(output.name).read())
        finally:
            server.kill()
            server.wait()
    print("passed")
