#!/usr/bin/env python3
# Runs a long season through two copies of the built server, which share a database, and compares
# their results with a plain count. It then races uploads against reads, and tries the largest
# reports and page of traps that are allowed.
import collections
import csv
import datetime
import http.client
import json
import os
import random
import socket
import subprocess
import time
from concurrent.futures import ThreadPoolExecutor

PORTS = [int(os.environ["PORT"]), int(os.environ["PORT"]) + 1]
PASSWORD = "the admin's password"
TRAPS, NIGHTS = 10, 200
servers = []


def start(port):
    settings = {"PORT": str(port), "ADMIN_NAME": "root", "ADMIN_PASSWORD": PASSWORD}
    with open(f"{port}.log", "a") as log:
        server = subprocess.Popen([os.environ["PROGRAM"]], env={**os.environ, **settings}, stderr=log)
    servers.append(server)
    while server.poll() is None:
        try:
            return socket.create_connection(("127.0.0.1", port)).close()
        except ConnectionRefusedError:
            time.sleep(0.05)
    raise AssertionError("the server didn't start: " + open(f"{port}.log").read())


def call(token, method, path, body=None, port=PORTS[0]):
    """Returns the reply's JSON, or a download's rows. Fails unless the request succeeds."""
    headers = {"Content-Type": "application/json"}
    if token:
        headers["Authorization"] = f"Bearer {token}"
    connection = http.client.HTTPConnection("127.0.0.1", port, timeout=60)
    connection.request(method, path, None if body is None else json.dumps(body), headers)
    response = connection.getresponse()
    text = response.read().decode("utf-8-sig")
    connection.close()
    assert response.status < 300, (method, path, response.status, text)
    return list(csv.DictReader(text.splitlines())) if ".csv" in path else json.loads(text or "null")


def add_site(root, name, traps):
    """Returns the site's path, and the keys of its traps."""
    site = "/sites/%d" % call(root, "POST", "/sites", {"name": name})["id"]
    ids = [call(root, "POST", f"{site}/traps", {"name": f"Trap {n}"})["id"] for n in range(traps)]
    return site, [call(root, "POST", f"/traps/{id}/key", {"password": PASSWORD})["key"] for id in ids]


def night(n):
    return str(datetime.date(2025, 4, 1) + datetime.timedelta(days=n))


def random_report(rng, n):
    """A few species are common and many are rare. Every trap fails on each 17th night."""
    if n % 17 == 0 or rng.random() < 0.1:
        return {"failure": "flat battery"}
    moths = [int(rng.lognormvariate(4, 1.3)) for _ in range(rng.choice([0, 30, 600]))]
    return {"counts": collections.Counter(f"species {moth}" for moth in moths)}


def check_results(root, site, reports, first=night(0), last=night(NIGHTS)):
    totals, curve = collections.Counter(), {}
    for (date, _), report in sorted(reports.items()):
        if first <= date <= last and "counts" in report:
            totals.update(report["counts"])
            curve[date] = len(totals)
    f1, f2 = (list(totals.values()).count(n) for n in (1, 2))
    chao1 = len(totals) + f1 * (f1 - 1) / (2 * (f2 + 1))

    query = f"?from={first}&to={last}"
    for port in PORTS:
        found = call(root, "GET", f"{site}/richness{query}", port=port)
        assert [(point["night"], point["species"]) for point in found["curve"]] == list(curve.items())
        assert (found["nights"], found["individuals"]) == (len(curve), sum(totals.values()))
        assert abs(found["chao1"]["estimate"] - chao1) <= 0.00501, (found["chao1"], chao1)

        rows = call(root, "GET", f"{site}/curve.csv{query}", port=port)
        assert [(row["night"], int(row["species"])) for row in rows] == list(curve.items())
        [row] = call(root, "GET", f"{site}/estimate.csv{query}", port=port)
        assert float(row["chao1"]) == found["chao1"]["estimate"]


def check_season(root):
    rng = random.Random(1)
    site, keys = add_site(root, "Wytham", TRAPS)
    reports = {}

    def upload_night(n):
        """All of the traps upload at once, half of them to each server."""
        def upload(trap):
            call(keys[trap], "PUT", f"/nights/{night(n)}", reports[night(n), trap], PORTS[trap % 2])

        reports.update({(night(n), trap): random_report(rng, n) for trap in range(TRAPS)})
        with ThreadPoolExecutor(TRAPS) as pool:
            list(pool.map(upload, range(TRAPS)))

    for n in rng.sample(range(NIGHTS), NIGHTS):
        upload_night(n)
    check_results(root, site, reports)
    check_results(root, site, reports, night(30), night(90))

    # Both servers have cached the season, and an upload to either has to end both copies.
    for trap, report in enumerate([{"counts": {"a new species": 1}}, {"counts": {"another": 2}}]):
        reports[night(17), trap] = report
        call(keys[trap], "PUT", f"/nights/{night(17)}", report, PORTS[trap])
        check_results(root, site, reports)

    for n in rng.sample(range(NIGHTS), 20):
        upload_night(n)
    servers[0].kill()
    servers[0].wait()
    start(PORTS[0])
    check_results(root, site, reports)


def check_races(root):
    """Each trap keeps replacing its night at one server, and asks the other for the results."""
    traps, rounds = 4, 200
    site, keys = add_site(root, "Wicken", traps)

    # A trap counts in its own unit, so that each is one digit of the total, in base 201.
    def unit(trap):
        return (rounds + 1) ** trap

    def upload_and_ask(trap):
        for n in range(1, rounds + 1):
            counts = {f"species {copy}": unit(trap) for copy in range(n)}
            call(keys[trap], "PUT", f"/nights/{night(0)}", {"counts": counts}, PORTS[n % 2])
            total = call(root, "GET", f"{site}/richness", port=PORTS[(n + 1) % 2])["individuals"]
            assert total // unit(trap) % (rounds + 1) == n, (trap, n, total)

    with ThreadPoolExecutor(traps) as pool:
        list(pool.map(upload_and_ask, range(traps)))


def check_largest_reports(root):
    site, [key] = add_site(root, "Danum Valley", 1)
    reports = {}
    for n in range(30):
        # Each name is 200 bytes, and json.dumps writes each é as six.
        counts = {"é" * 98 + f"{number + 100 * n:04}": 1_000_000_000 for number in range(5_000)}
        reports[night(n), 0] = {"counts": counts}
        call(key, "PUT", f"/nights/{night(n)}", {"counts": counts})
    check_results(root, site, reports)
    assert len(call(root, "GET", f"{site}/reports?limit=25")["items"]) == 25

    # Each of these ranges is new, so all are worked out at once.
    def count_nights(n):
        return call(root, "GET", f"{site}/richness?to={night(30 + n)}")["nights"]

    with ThreadPoolExecutor(20) as pool:
        assert list(pool.map(count_nights, range(20))) == [30] * 20


def check_largest_page_of_traps(root):
    site, _ = add_site(root, "Barro Colorado", 101)
    first = call(root, "GET", f"{site}/traps")
    last = call(root, "GET", f"{site}/traps?after={first['next']}", port=PORTS[1])
    assert (len(first["items"]), len(last["items"])) == (100, 1)

    keys = [trap["key"] for trap in first["items"] + last["items"]]
    times = [datetime.datetime.fromisoformat(key["made_at"]) for key in keys]
    assert {key["made_by"] for key in keys} == {"root"} and times == sorted(set(times))


try:
    for port in PORTS:
        start(port)
    root = call(None, "POST", "/login", {"name": "root", "password": PASSWORD})["token"]
    check_season(root)
    check_races(root)
    check_largest_reports(root)
    check_largest_page_of_traps(root)
finally:
    for server in servers:
        server.kill()
