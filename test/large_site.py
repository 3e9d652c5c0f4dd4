#!/usr/bin/env python3
"""Runs the built server on a large site, with many technicians writing at once."""
import csv, http.client, io, json, math, os, subprocess, time, urllib.parse
from concurrent.futures import ThreadPoolExecutor

from service import add_device, call, load_measurements, new_technician, running_server, send, sql, timed, wait_until

DEVICES = 100_000
MAX_MEASUREMENTS = 10_000
FAILING_REFITS = 3_000


def untrimmed(age, offset):
    return {"age_days": age, "offset_ppb": offset, "trim_code": None}


def writers_at_once(token):
    with ThreadPoolExecutor(16) as pool:
        with timed("400 devices, 16 at a time"):
            ids = list(pool.map(lambda n: add_device(token, f"busy-{n}"), range(400)))

        def measure(device, offset):
            call(token, f"/devices/{device}/measurements", untrimmed(9, offset))

        with timed("a measurement of each"):
            list(pool.map(lambda device: measure(device, 0), ids))
        with timed("200 measurements of one"):
            list(pool.map(lambda n: measure(ids[0], n), range(1, 201)))

    device = call(token, f"/devices/{ids[0]}")
    assert (device["measurement_count"], device["predicted_offset_ppb"]) == (201, 100), device


def most_measurements(token):
    device = add_device(token, "watched")
    load_measurements(device, MAX_MEASUREMENTS - 1)

    path, last = f"/devices/{device}/measurements", untrimmed(0, 5)
    with timed(f"a fit of {MAX_MEASUREMENTS} measurements"):
        fitted = call(token, path, last)["device"]
    age = MAX_MEASUREMENTS - 1 + 20_000
    assert abs(fitted["predicted_offset_ppb"] - (5 + 20 * math.log(1 + age))) < 0.001, fitted
    assert fitted["recommended_code"] == -21, fitted

    status, text = send(token, path, last)
    assert (status, json.loads(text)["code"]) == (409, "too_many_measurements")


def most_devices(token):
    device = add_device(token, "copied")
    call(token, f"/devices/{device}/measurements", untrimmed(9, 50))

    # The copies leave their measurements out, so this load skips the rule that counts those.
    sql(f"""
        alter table device disable trigger user;
        insert into device
        select copied.*
        from device, generate_series(2, {DEVICES}) n, jsonb_populate_record(device, jsonb_build_object(
          'id', gen_random_uuid(), 'serial', 'copy-' || n,
          'predicted_offset_ppb', n / 1000.0, 'predicted_drift_ppb', n / 1000.0,
          'trim_step_ppb', n / 1000.0, 'recommended_code', -1, 'headroom', 127,
          'refit_at', now() + interval '1 day')) copied
        where device.id = '{device}';
        alter table device enable trigger user;
        analyze""")

    with timed(f"a page of {DEVICES} devices"):
        page = call(token, "/devices?sort=-predicted_drift_ppb&filter=headroom%3E0")
    assert (page["total"], page["items"][0]["serial"]) == (DEVICES, f"copy-{DEVICES}")

    with timed("their sheet"):
        status, text = send(token, "/visits.csv")
    assert status == 200, text
    assert len({row["serial"] for row in csv.DictReader(io.StringIO(text))}) == DEVICES


def searches_at_once(token):
    with timed("16 pages and 16 sheets at once"), ThreadPoolExecutor(32) as pool:
        statuses = pool.map(lambda path: send(token, path)[0], ["/devices", "/visits.csv"] * 16)
        assert set(statuses) == {200}


def slow_statements():
    return int(sql("""
        select count(*) from pg_stat_activity where datname = current_database()
        and backend_type = 'client backend' and state = 'active' and query_start < now() - interval '0.5 s'"""))


def slow_searches_hold_up_no_other_site(token, other, route):
    # On the large site, this keeps Postgres busy for about 12 s.
    slow = urllib.parse.quote(" or ".join(f'serial contains "x{n}"' for n in range(490)))
    device = add_device(other, f"beside {route}")
    searchers = [http.client.HTTPConnection("127.0.0.1", os.environ["PORT"]) for _ in range(24)]
    for searcher in searchers:
        searcher.request("GET", f"{route}?filter={slow}", headers={"authorization": f"Bearer {token}"})
    wait_until(lambda: slow_statements() > 0)

    start = time.monotonic()
    call(other, f"/devices/{device}/measurements", untrimmed(9, 50))
    assert (send(other, "/devices")[0], send(other, "/visits.csv")[0]) == (200, 200)
    waited = time.monotonic() - start
    assert waited < 5, f"another site waited {waited:.0f} s behind {route}"

    for searcher in searchers:
        searcher.close()
    with timed(f"stopping the slow searches of {route}"):
        wait_until(lambda: slow_statements() == 0)


def night_falls(what="a nightly refit of 400 devices"):
    sql("update device set aging_rate_ppb = -1, refit_at = now() where serial like 'busy-%'")
    with timed(what):
        wait_until(lambda: sql("select count(*) from device where aging_rate_ppb = -1") == "0")


def night_falls_behind_failing_refits():
    # No serial is this long, so these devices can't be read. They come first in the job's order.
    sql(f"""
        update device set serial = serial || repeat('!', 100), refit_at = now() - interval '1 day'
        where serial like 'copy-%' and predicted_drift_ppb <= {FAILING_REFITS} / 1000.0""")
    night_falls(f"the same, behind {FAILING_REFITS} that fail")


def database_refuses_a_code_out_of_range():
    try:
        sql("update device set recommended_code = 128 where serial = 'watched'")
    except subprocess.CalledProcessError as refusal:
        assert "code_in_range" in refusal.stderr, refusal.stderr
    else:
        raise AssertionError("the code was saved")


def most_measurements_are_deleted(token):
    device = sql("select id from device where serial = 'watched'")
    with timed(f"deleting a device with {MAX_MEASUREMENTS} measurements"):
        call(token, f"/devices/{device}", method="DELETE")
    assert sql(f"select count(*) from measurement where device_id = '{device}'") == "0"


with running_server():
    oslo, lima = new_technician("Oslo"), new_technician("Lima")
    writers_at_once(oslo)
    most_measurements(oslo)
    most_devices(lima)
    assert call(oslo, "/devices")["total"] == 401
    searches_at_once(lima)
    for route in ["/devices", "/visits.csv"]:
        slow_searches_hold_up_no_other_site(lima, oslo, route)
    night_falls()
    night_falls_behind_failing_refits()
    database_refuses_a_code_out_of_range()
    most_measurements_are_deleted(oslo)
