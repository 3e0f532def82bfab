#!/usr/bin/env python3
"""Runs two drives of 2,000 members through the built server, from pasting them to giving calls."""
import http.client
import json
import os
import random
import re
import subprocess
import tempfile
import time
import uuid
from concurrent.futures import ThreadPoolExecutor
from pathlib import Path

MEMBERS, VOLUNTEERS, TICKS_EACH, LIMIT = 2000, 8, 500, 200
PASSWORD = "a-long-password"
PORT = int(os.environ["PORT"])


class Client:
    cookie = ""

    def call(self, export, **arguments):
        connection = http.client.HTTPConnection("127.0.0.1", PORT, timeout=60)
        headers = {
            "content-type": "application/json",
            "origin": f"http://127.0.0.1:{PORT}",
            "idempotency-key": str(uuid.uuid4()),
            "cookie": self.cookie,
        }
        connection.request("POST", f"/_calls/{export}", json.dumps(arguments), headers)
        reply = connection.getresponse()
        body = reply.read()
        connection.close()
        assert reply.status < 300, (export, reply.status, body)
        if cookies := reply.headers.get_all("set-cookie"):
            self.cookie = "; ".join(cookie.split(";")[0] for cookie in cookies)
        return json.loads(body or "null")


def eventually(attempt):
    for _ in range(300):
        try:
            return attempt()
        except (ConnectionRefusedError, IndexError):
            time.sleep(0.1)
    return attempt()


def signed_in(name):
    client = Client()
    client.call("account/sign_in", email=f"{name}@example.com", password=PASSWORD)
    return client


def invited(secretary, number, log):
    name = f"volunteer{number}"
    secretary.call("people/invite", name=name, email=f"{name}@example.com", role="volunteer")
    code = eventually(lambda: re.findall(r"/reset#([\w.-]+)", log.read_text())[number])
    Client().call("reset/set_password", code=code, password=PASSWORD)
    return signed_in(name)


def suggested_pairs(sue):
    return [
        {"member_id": member["id"], "caller_id": member["suggested"]["id"]}
        for member in sue.call("pairing/board")["candidates"]
        if member.get("suggested")
    ]


def run_drive(log):
    sue = eventually(lambda: signed_in("sue"))
    rows = "\n".join(f"Member {n},555 {n},2027-03-31,Comes on Tuesdays" for n in range(MEMBERS))
    assert sue.call("roster/add_pasted", rows=rows)["count"] == MEMBERS
    skipped = sue.call("roster/add_pasted", rows=rows)["skipped"]
    assert [row["name"] for row in skipped] == [f"Member {n}" for n in range(MEMBERS)]
    ids = [member["id"] for member in sue.call("roster/list")]

    known = set()
    for number in range(VOLUNTEERS):
        volunteer = invited(sue, number, log)
        volunteer.call("ticks/set_offer", change={"was": {}, "now": {"limit": LIMIT}})
        for member_id in random.Random(number).sample(ids, TICKS_EACH):
            volunteer.call("ticks/set_known", member_id=member_id, is_known=True)
            known.add(member_id)

    started = time.monotonic()
    pairs = suggested_pairs(sue)
    print(f"The suggestions took {time.monotonic() - started:.2f} s.")
    sue.call("pairing/confirm", seen=pairs)
    loads = sue.call("pairing/board")["loads"]
    assert [load["confirmed"] for load in loads] == [0] + [LIMIT] * VOLUNTEERS
    assert {member["id"] for member in sue.call("welcome/list")["strangers"]} == set(ids) - known


def seconds_for(client, export):
    started = time.monotonic()
    client.call(export)
    return time.monotonic() - started


def run_drive_with_welcomes(log):
    """Half of the members are strangers, and 50 volunteers each offer 30 calls and 15 welcomes."""
    sue = eventually(lambda: signed_in("sue"))
    sue.call("roster/add_pasted", rows="\n".join(f"Member {n},,2027-03-31" for n in range(MEMBERS)))
    ids = [member["id"] for member in sue.call("roster/list")]
    volunteers = [invited(sue, number, log) for number in range(50)]

    # Each knows a run of members that overlaps the next one's, which makes for long shuffles.
    def sign_up(number):
        offer = {"limit": 30, "welcome_limit": 15}
        volunteers[number].call("ticks/set_offer", change={"was": {}, "now": offer})
        for member_id in ids[1000 + 20 * number :][:200]:
            volunteers[number].call("ticks/set_known", member_id=member_id, is_known=True)

    with ThreadPoolExecutor(8) as pool:
        list(pool.map(sign_up, range(50)))

    # The best of three leaves out a moment when other tests have the machine.
    for export in ["overview/get", "welcome/list", "pairing/board", "people/list", "ticks/list"]:
        seconds = min(seconds_for(sue, export) for _ in range(3))
        print(f"{export} took {seconds:.2f} s.")
        assert seconds < 1, export

    sue.call("pairing/confirm", seen=suggested_pairs(sue))
    planned = [
        {"member_id": member["id"], "caller_id": member["planned_id"]}
        for member in sue.call("welcome/list")["strangers"]
        if member.get("planned_id")
    ]
    assert [pair["member_id"] for pair in planned] == ids[:750]
    sue.call("welcome/give", seen=planned)
    for volunteer in volunteers:
        kinds = [sheet["is_welcome"] for sheet in volunteer.call("calling/mine")["sheets"]]
        assert sorted(kinds) == [False] * 15 + [True] * 15

    # Everyone who has a caller pays before being rung, which frees all of the room.
    started = time.monotonic()
    for volunteer in volunteers:
        for sheet in volunteer.call("calling/mine")["sheets"]:
            sue.call("calling/mark_paid", seen=sheet["standing"])
    print(f"Marking 1,500 members took {time.monotonic() - started:.2f} s.")
    assert {load["confirmed"] for load in sue.call("pairing/board")["loads"]} == {0}
    for sheet in volunteers[0].call("calling/mine")["sheets"]:
        volunteers[0].call("calling/record", seen=sheet["standing"], status="due")
    assert volunteers[0].call("ticks/list")["call_count"] == 30


def run_on_new_server(drive):
    with tempfile.TemporaryDirectory() as folder:
        log = Path(folder, "log")
        settings = {
            "DATA": f"{folder}/data",
            "ADMIN_EMAIL": "sue@example.com",
            "ADMIN_PASSWORD": PASSWORD,
            "SMTP": "log",
        }
        with log.open("w") as output:
            server = subprocess.Popen(
                [os.environ["PROGRAM"]], env=os.environ | settings, stdout=output, stderr=output
            )
            try:
                drive(log)
            finally:
                server.terminate()
                server.wait()


run_on_new_server(run_drive)
run_on_new_server(run_drive_with_welcomes)
