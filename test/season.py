#!/usr/bin/env python3
# Runs a long season through two copies of the built server, which share a database, and compares
# their results with a plain count. It then races uploads and corrections against reads, and tries
# the largest reports, sheet of nights, page of traps and chain of corrections that are allowed.
import collections
import csv
import datetime
import decimal
import http.client
import json
import os
import random
import socket
import subprocess
import time
from concurrent.futures import ThreadPoolExecutor

PORTS = [int(os.environ["PORT"]), int(os.environ["PORT"]) + 1]
PASSWORD = "the admin's password"
TRAPS, NIGHTS = 10, 200
servers = []


def start(port):
    settings = {"PORT": str(port), "ADMIN_NAME": "root", "ADMIN_PASSWORD": PASSWORD}
    with open(f"{port}.log", "a") as log:
        server = subprocess.Popen([os.environ["PROGRAM"]], env={**os.environ, **settings}, stderr=log)
    servers.append(server)
    while server.poll() is None:
        try:
            return socket.create_connection(("127.0.0.1", port)).close()
        except ConnectionRefusedError:
            time.sleep(0.05)
    raise AssertionError("the server didn't start: " + open(f"{port}.log").read())


def send(token, method, path, body=None, port=PORTS[0]):
    """Returns the reply's status and text."""
    headers = {"Content-Type": "application/json"}
    if token:
        headers["Authorization"] = f"Bearer {token}"
    connection = http.client.HTTPConnection("127.0.0.1", port, timeout=60)
    connection.request(method, path, None if body is None else json.dumps(body), headers)
    response = connection.getresponse()
    text = response.read().decode("utf-8-sig")
    connection.close()
    return response.status, text


def call(token, method, path, body=None, port=PORTS[0]):
    """Returns the reply's JSON, or a download's rows. Fails unless the request succeeds."""
    status, text = send(token, method, path, body, port)
    assert status < 300, (method, path, status, text)
    return list(csv.DictReader(text.splitlines())) if ".csv" in path else json.loads(text or "null")


def add_site(root, name, traps):
    """Returns the site's path, and the keys of its traps."""
    site = "/sites/%d" % call(root, "POST", "/sites", {"name": name})["id"]
    ids = [call(root, "POST", f"{site}/traps", {"name": f"Trap {n}"})["id"] for n in range(traps)]
    return site, [call(root, "POST", f"/traps/{id}/key", {"password": PASSWORD})["key"] for id in ids]


def night(n):
    return str(datetime.date(2025, 4, 1) + datetime.timedelta(days=n))


def random_report(rng, n):
    """A few species are common and many are rare. Every trap fails on each 17th night."""
    if n % 17 == 0 or rng.random() < 0.1:
        return {"failure": "flat battery"}
    moths = [int(rng.lognormvariate(4, 1.3)) for _ in range(rng.choice([0, 30, 600]))]
    return {"counts": collections.Counter(f"species {moth}" for moth in moths)}


def nightly_rows(reports, first, last, ends):
    """Returns the rows of nights.csv, from the night onward."""
    worked = collections.defaultdict(list)
    for (date, _), report in reports.items():
        if first <= date <= last and "counts" in report:
            worked[date].append(report["counts"])

    rows = []
    for date, traps in sorted(worked.items()):
        moths = collections.Counter()
        for counts in traps:
            for name, count in counts.items():
                moths[ends.get(name, name)] += count
        excluded = moths.pop(None, 0)
        individuals = sum(moths.values())
        per_trap = (decimal.Decimal(individuals) / len(traps)).quantize(decimal.Decimal("0.01"), decimal.ROUND_HALF_UP)
        rows.append(list(map(str, [date, len(traps), individuals, len(+moths), per_trap, excluded])))
    return rows


def check_results(root, site, reports, first=night(0), last=night(NIGHTS), ends={}):
    """`ends` has the species that each corrected name counts as, or None if it's excluded."""
    totals, curve, excluded, dates = collections.Counter(), {}, 0, collections.defaultdict(set)
    for (date, _), report in sorted(reports.items()):
        if first <= date <= last and "counts" in report:
            for name, count in report["counts"].items():
                if (species := ends.get(name, name)) is None:
                    excluded += count
                else:
                    totals[species] += count
                    dates[species].add(date)
            curve[date] = len(totals)
    f1, f2 = (list(totals.values()).count(n) for n in (1, 2))
    chao1 = len(totals) + f1 * (f1 - 1) / (2 * (f2 + 1))
    listed = [[name, totals[name], len(on), min(on), max(on)] for name, on in sorted(dates.items())]
    nightly = nightly_rows(reports, first, last, ends)

    query = f"?from={first}&to={last}"
    for port in PORTS:
        found = call(root, "GET", f"{site}/richness{query}", port=port)
        assert [(point["night"], point["species"]) for point in found["curve"]] == list(curve.items())
        assert (found["nights"], found["individuals"]) == (len(curve), sum(totals.values()))
        assert abs(found["chao1"]["estimate"] - chao1) <= 0.00501, (found["chao1"], chao1)

        rows = call(root, "GET", f"{site}/curve.csv{query}", port=port)
        assert [(row["night"], int(row["species"])) for row in rows] == list(curve.items())
        [row] = call(root, "GET", f"{site}/estimate.csv{query}", port=port)
        assert float(row["chao1"]) == found["chao1"]["estimate"]
        assert int(row["excluded"]) == found["excluded"] == excluded

        items = call(root, "GET", f"{site}/species{query}", port=port)["items"]
        assert [list(item.values()) for item in items] == listed
        rows = call(root, "GET", f"{site}/species.csv{query}", port=port)
        assert [list(row.values())[1:] for row in rows] == [list(map(str, item)) for item in listed]

        rows = call(root, "GET", f"{site}/nights.csv{query}", port=port)
        assert [list(row.values())[1:] for row in rows] == nightly
        for column in ["individuals", "excluded"]:
            assert sum(int(row[column]) for row in rows) == found[column]


def check_season(root):
    rng = random.Random(1)
    site, keys = add_site(root, "Wytham", TRAPS)
    reports = {}

    def upload_night(n):
        """All of the traps upload at once, half of them to each server."""
        def upload(trap):
            call(keys[trap], "PUT", f"/nights/{night(n)}", reports[night(n), trap], PORTS[trap % 2])

        reports.update({(night(n), trap): random_report(rng, n) for trap in range(TRAPS)})
        with ThreadPoolExecutor(TRAPS) as pool:
            list(pool.map(upload, range(TRAPS)))

    for n in rng.sample(range(NIGHTS), NIGHTS):
        upload_night(n)
    check_results(root, site, reports)
    check_results(root, site, reports, night(30), night(90))

    # Both servers have cached the season, and an upload to either has to end both copies.
    for trap, report in enumerate([{"counts": {"a new species": 1}}, {"counts": {"another": 2}}]):
        reports[night(17), trap] = report
        call(keys[trap], "PUT", f"/nights/{night(17)}", report, PORTS[trap])
        check_results(root, site, reports)

    for n in rng.sample(range(NIGHTS), 20):
        upload_night(n)
    servers[0].kill()
    servers[0].wait()
    start(PORTS[0])
    check_results(root, site, reports)

    # So does a correction, as it's added and as it's removed.
    first = call(root, "POST", "/corrections", {"name": "species 20", "counts_as": "another"})
    check_results(root, site, reports, ends={"species 20": "another"})
    second = call(root, "POST", "/corrections", {"name": "another", "exclude": True}, PORTS[1])
    check_results(root, site, reports, ends={"species 20": None, "another": None})
    call(root, "DELETE", f"/corrections/{first['id']}", port=PORTS[1])
    check_results(root, site, reports, ends={"another": None})
    call(root, "DELETE", f"/corrections/{second['id']}")
    check_results(root, site, reports)


def check_races(root):
    """Each trap keeps replacing its night at one server, and asks the other for the results."""
    traps, rounds = 4, 200
    site, keys = add_site(root, "Wicken", traps)

    # A trap counts in its own unit, so that each is one digit of the total, in base 201.
    def unit(trap):
        return (rounds + 1) ** trap

    def upload_and_ask(trap):
        for n in range(1, rounds + 1):
            counts = {f"species {copy}": unit(trap) for copy in range(n)}
            call(keys[trap], "PUT", f"/nights/{night(0)}", {"counts": counts}, PORTS[n % 2])
            total = call(root, "GET", f"{site}/richness", port=PORTS[(n + 1) % 2])["individuals"]
            assert total // unit(trap) % (rounds + 1) == n, (trap, n, total)

    with ThreadPoolExecutor(traps) as pool:
        list(pool.map(upload_and_ask, range(traps)))


def check_loops(root):
    """A loop's links are sent at once, some to each server."""
    def add(n):
        return send(root, "POST", "/corrections", {"name": "pqrp"[n], "counts_as": "pqrp"[n + 1]}, PORTS[n % 2])[0]

    with ThreadPoolExecutor(3) as pool:
        for _ in range(50):
            assert sorted(pool.map(add, range(3))) == [201, 201, 409]
            for correction in call(root, "GET", "/corrections")["items"]:
                call(root, "DELETE", f"/corrections/{correction['id']}")


def check_every_character(root):
    """Every character is sent in one of the longest reasons."""
    site, [key] = add_site(root, "Dungeness", 1)
    characters = "".join(chr(code) for code in range(0x110000) if not 0xD800 <= code <= 0xDFFF)
    for at in range(0, len(characters), 1_000):
        reason = characters[at:at + 1_000]
        call(key, "PUT", f"/nights/{night(0)}", {"failure": reason})
        [report] = call(root, "GET", f"{site}/reports")["items"]
        assert report["failure"] == reason.replace("\0", "\ufffd")


def longest_name(number):
    """It's 200 bytes, and json.dumps writes each é as six."""
    return "é" * 97 + f"{number:06}"


def check_largest_reports(root):
    """Returns the site's path and its reports."""
    site, [key] = add_site(root, "Danum Valley", 1)
    reports = {}
    for n in range(30):
        counts = {longest_name(number + 100 * n): 1_000_000_000 for number in range(5_000)}
        reports[night(n), 0] = {"counts": counts}
        call(key, "PUT", f"/nights/{night(n)}", {"counts": counts})
    check_results(root, site, reports)
    assert len(call(root, "GET", f"{site}/reports?limit=25")["items"]) == 25

    # Each of these ranges is new, so all are worked out at once.
    def count_nights(n):
        return call(root, "GET", f"{site}/richness?to={night(30 + n)}")["nights"]

    with ThreadPoolExecutor(20) as pool:
        assert list(pool.map(count_nights, range(20))) == [30] * 20
    return site, reports


def check_largest_upload(root):
    """5,000 spellings of one name each have 199 control characters, which json.dumps writes as six."""
    site, [key] = add_site(root, "Rothamsted", 1)
    names = ["a" + f"{n:0199b}".translate({ord("0"): 0, ord("1"): 1}) for n in range(5_000)]
    call(key, "PUT", f"/nights/{night(0)}", {"counts": dict.fromkeys(names, 200_000)})
    check_results(root, site, {(night(0), 0): {"counts": {"a": 1_000_000_000}}})


def check_longest_chain(root, site, reports):
    """All 10,000 corrections make one chain, through most of the names in the largest reports."""
    first, last = 1_000, 11_000

    def add(name, counts_as):
        body = {"name": longest_name(name), "counts_as": longest_name(counts_as)}
        return send(root, "POST", "/corrections", body, PORTS[name % 2])

    # In this order, few of the links have a long chain to follow.
    with ThreadPoolExecutor(4) as pool:
        assert set(pool.map(lambda n: add(n, n + 1)[0], range(first, last))) == {201}
    for name, code in [(first, "already_corrected"), (last, "loop"), (0, "too_many_corrections")]:
        status, text = add(name, first)
        assert (status, json.loads(text)["code"]) == (409, code)

    ids, page = [], {"next": ""}
    while "next" in page:
        page = call(root, "GET", f"/corrections?after={page['next']}")
        ids += [correction["id"] for correction in page["items"]]
    assert len(ids) == 10_000 and ids == sorted(set(ids))
    check_results(root, site, reports, ends={longest_name(n): longest_name(last) for n in range(first, last)})


def check_longest_sheet(root):
    """Every night since 1900 has a report, at a site with the longest name. They're put straight
    into the database, since uploading them would take minutes."""
    name = "\U0001f98b" * 100
    site, _ = add_site(root, name, 1)
    nights = (datetime.date.today() - datetime.date(1900, 1, 1)).days + 1
    subprocess.run(["psql", os.environ["DATABASE_URL"], "-qc", f"""
        insert into report (site_id, night, trap_id, counts, received_at)
        select site_id, date '1900-01-01' + n, id, json_build_object('a', n + 1), now()
        from trap, generate_series(0, {nights - 1}) n where site_id = {site.split("/")[-1]};
        analyze report
        """], check=True)

    rows = call(root, "GET", f"{site}/nights.csv")
    dates = [str(datetime.date(1900, 1, 1) + datetime.timedelta(days=n)) for n in range(nights)]
    assert [list(row.values()) for row in rows] == [
        [name, date, "1", str(n), "1", f"{n}.00", "0"] for n, date in enumerate(dates, 1)
    ]


def check_largest_page_of_traps(root):
    site, _ = add_site(root, "Barro Colorado", 101)
    first = call(root, "GET", f"{site}/traps")
    last = call(root, "GET", f"{site}/traps?after={first['next']}", port=PORTS[1])
    assert (len(first["items"]), len(last["items"])) == (100, 1)

    keys = [trap["key"] for trap in first["items"] + last["items"]]
    times = [datetime.datetime.fromisoformat(key["made_at"]) for key in keys]
    assert {key["made_by"] for key in keys} == {"root"} and times == sorted(set(times))


try:
    for port in PORTS:
        start(port)
    root = call(None, "POST", "/login", {"name": "root", "password": PASSWORD})["token"]
    check_season(root)
    check_races(root)
    check_loops(root)
    check_every_character(root)
    site, reports = check_largest_reports(root)
    check_largest_upload(root)
    check_longest_sheet(root)
    check_largest_page_of_traps(root)
    check_longest_chain(root, site, reports)
finally:
    for server in servers:
        server.kill()
