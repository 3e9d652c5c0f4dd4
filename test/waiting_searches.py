#!/usr/bin/env python3
"""Holds up a site's searches with a lock, to see what becomes of those that wait their turn."""
import json, os, subprocess, time
from concurrent.futures import FIRST_COMPLETED, ThreadPoolExecutor, wait
from contextlib import contextmanager

from service import ADMIN, call, new_technician, running_server, send, sql


@contextmanager
def devices_locked():
    command = ["psql", os.environ["DATABASE_URL"], "-XAtq"]
    with subprocess.Popen(command, stdin=subprocess.PIPE, stdout=subprocess.PIPE, text=True) as psql:
        print("begin; lock table device; select 'locked';", file=psql.stdin, flush=True)
        assert psql.stdout.readline() == "locked\n"
        yield


def waiting_searches_are_refused():
    token = new_technician("Pune")
    technician = sql("select max(id) from technician")
    with ThreadPoolExecutor(4) as pool:
        with devices_locked():
            # Two take the site's turns, and the third gives up.
            first = [pool.submit(send, token, "/devices") for _ in range(3)]
            (refused,), running = wait(first, return_when=FIRST_COMPLETED)
            status, text = refused.result()
            assert (status, json.loads(text)["code"]) == (429, "busy")

            # These two are admitted, and their technician is removed as they wait.
            waiting = [pool.submit(send, token, route) for route in ["/devices", "/visits.csv"]]
            time.sleep(2)
            call(ADMIN, f"/technicians/{technician}", method="DELETE")

        assert [search.result()[0] for search in running] == [200, 200]
        assert [search.result()[0] for search in waiting] == [403, 403]


with running_server():
    waiting_searches_are_refused()
