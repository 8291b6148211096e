#!/usr/bin/env python3
"""Fills the built server with a year of trips and a large backlog, and compares the depot's board
with an order that's worked out here from the brief. Then makes the next jobs of a thousand standing
promises, and cancels two years of trips at once."""
import datetime
import http.client
import json
import os
import random
import subprocess
import tempfile
import time
import uuid

EMAIL, PASSWORD = "ines@example.com", "a-long-password"

# The depot is wherever it's about noon, so that its day doesn't end partway through.
NOW = datetime.datetime.now(datetime.timezone.utc)
ZONE, TODAY = f"DEPOT{NOW.hour - 12}", NOW.date()


class Client:
    def __init__(self, port):
        self.connection = http.client.HTTPConnection("127.0.0.1", port, timeout=60)
        self.cookie = ""
        for _ in range(300):
            try:
                self.connection.connect()
                return
            except ConnectionRefusedError:
                time.sleep(0.1)
        raise SystemExit("The server didn't start.")

    def call(self, export, **arguments):
        headers = {
            "content-type": "application/json",
            "cookie": self.cookie,
            "idempotency-key": str(uuid.uuid4()),
            "sec-fetch-site": "same-origin",
        }
        self.connection.request("POST", f"/_calls/{export}", json.dumps(arguments), headers)
        reply = self.connection.getresponse()
        body = reply.read()
        assert reply.status < 300, (export, reply.status, body)
        if cookies := reply.headers.get_all("set-cookie"):
            self.cookie = "; ".join(cookie.split(";")[0] for cookie in cookies)
        return json.loads(body or "null")


def check_board(client):
    choose = random.Random(1)
    stops = [client.call("stops/add", details={"name": f"Stop {n}", "place": ""}) for n in range(150)]

    # The days on which each stop is visited. Some get many visits, and some get one or none.
    visits = {stop: [] for stop in stops}
    for day in choose.sample(range(3, 365), 250):
        route = choose.sample(stops[: choose.randint(6, len(stops))], 6)
        date = TODAY + datetime.timedelta(day)
        plan = {"name": "Round", "date": str(date), "time": "09:00", "stop_ids": route}
        client.call("trips/add", plan=plan)
        for stop in route:
            visits[stop].append(date)

    expected = []
    for number in range(1000):
        stop = choose.choice(stops)
        job_id = client.call("promises/record", details={"stop_id": stop, "title": f"Box {number}"})
        first, second, *_ = sorted(visits[stop]) + [datetime.date.max] * 2
        expected.append((first, first - second, number, job_id))

    began = time.monotonic()
    board = client.call("board/show")
    print(f"The board took {time.monotonic() - began:.3f} s.")
    shown = [job for deadline in board["deadlines"] for job in deadline["waiting"]]
    shown += board["stranded"]
    assert [listed["job"]["id"] for listed in shown] == [row[-1] for row in sorted(expected)]
    assert len(board["stranded"]) == sum(row[0] == datetime.date.max for row in expected) > 0


def timed(client, export, **arguments):
    began = time.monotonic()
    reply = client.call(export, **arguments)
    print(f"{export} took {time.monotonic() - began:.3f} s.")
    return reply


def as_seen(client, job_id):
    return client.call("promises/story", id=job_id)["listed"]["job"]


def load(client, job_id, trip):
    for step in ["take_on", "prepare"]:
        client.call("work/take_step", seen=as_seen(client, job_id), step=step)
    departure = {"trip_id": trip["id"], "date": trip["plan"]["date"], "time": trip["plan"]["time"]}
    client.call("work/load", seen=as_seen(client, job_id), chosen=departure)


def check_standing(client):
    stop = client.call("stops/add", details={"name": "School", "place": ""})
    trips = []
    for minute in range(254):
        at = f"{minute // 60:02}:{minute % 60:02}"
        plan = {"name": "Round", "date": str(TODAY), "time": at, "stop_ids": [stop]}
        trips.append({"id": client.call("trips/add", plan=plan)[0], "plan": plan})
    for trip in trips[:250]:
        client.call("van/depart", seen=trip)

    delivering, job_ids = trips[250], []
    for number in range(1000):
        frequency = ["every_visit", "every_second", "every_third", "every_fourth"][number % 4]
        details = {"stop_id": stop, "title": f"Crate {number}", "frequency": frequency}
        job_ids.append(job_id := client.call("promises/record", details=details))
        load(client, job_id, delivering)

    client.call("van/depart", seen=delivering)
    for job_id in job_ids:
        client.call("work/take_step", seen=as_seen(client, job_id), step="deliver")
    timed(client, "van/round")

    # The deliveries made a quarter of the next jobs, and each departure makes another quarter.
    for visits, trip in enumerate(trips[251:], 2):
        manifests = client.call("van/round")["manifests"]
        shown = next(it for it in manifests if it["listed"]["trip"]["id"] == trip["id"])
        counted = [listed["job"]["id"] for listed in shown["stops"][0]["at_depot"]]
        timed(client, "van/depart", seen=trip, counted=counted)
        listed = timed(client, "regulars/list")
        assert [it["first_id"] for it in listed] == job_ids
        has_next = [it["latest_id"] != it["first_id"] for it in listed]
        assert has_next == [number % 4 < visits for number in range(1000)]


def check_stretch(client):
    school, *stops = [stop["id"] for stop in client.call("stops/list")]  # by name
    trips = []
    for day in range(732):
        route = [school] + [stops[(day + n) % len(stops)] for n in range(5)]
        date = TODAY + datetime.timedelta(day)
        plan = {"name": "Round", "date": str(date), "time": "14:00", "stop_ids": route}
        trips.append({"id": client.call("trips/add", plan=plan)[0], "plan": plan})
    job_ids = [it["latest_id"] for it in client.call("regulars/list")]
    for number, job_id in enumerate(job_ids):
        load(client, job_id, trips[number % len(trips)])

    stretch = {"first_day": "0001-01-01", "last_day": "9999-12-31"}
    preview = timed(client, "stretches/preview", stretch=stretch)
    assert preview["on_board"] == 1000 and len(preview["unserved"]) == 151
    assert timed(client, "stretches/cancel", seen=preview["shown"]) == 250 + 732
    assert client.call("trips/timetable")["at_depot"] == []
    stranded = [listed["job"] for listed in client.call("board/show")["stranded"]]
    assert len(stranded) == 2000
    assert sorted(job["id"] for job in stranded if job["stage"] == "prepared") == sorted(job_ids)


def main():
    with tempfile.TemporaryDirectory() as data:
        settings = {"DATA": data, "ADMIN_EMAIL": EMAIL, "ADMIN_PASSWORD": PASSWORD, "TZ": ZONE}
        server = subprocess.Popen(
            [os.environ["PROGRAM"]], env=os.environ | settings, stderr=subprocess.DEVNULL
        )
        try:
            client = Client(int(os.environ["PORT"]))
            client.call("account/sign_in", email=EMAIL, password=PASSWORD)
            check_board(client)
            check_standing(client)
            check_stretch(client)
        finally:
            server.kill()
            server.wait()


main()
