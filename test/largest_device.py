#!/usr/bin/env python3
"""Runs the built server on a device with the most trims and measurements, and the widest range."""
import datetime, math

from service import add_device, call, load_measurements, new_technician, running_server, sql, timed

MAX_AGE = 36_525
MAX_MEASUREMENTS = 10_000
INSTALLED_ON = datetime.date(1900, 1, 1)


def load_largest(token):
    device = add_device(token, "largest", installed_on=str(INSTALLED_ON), visit_interval_days=MAX_AGE)
    load_measurements(device, MAX_MEASUREMENTS)
    sql(f"insert into device_trim select site_id, id, age, -1 from device, generate_series(0, {MAX_AGE - 1}) age")
    return f"/devices/{device}"


def offset_on(date):
    return 5 + 20 * math.log(1 + (datetime.date.fromisoformat(date) - INSTALLED_ON).days)


def lasting_code_is_set(token, path):
    widest = {"trim_step_ppb": 0.001, "lowest_code": -2**31, "highest_code": 2**31 - 1, "tolerance_ppb": 1}
    with timed("a patch"):
        lasting = call(token, path, widest, "PATCH")["lasting_code"]
    with timed("the last trim"):
        shown = call(token, f"{path}/trims/{MAX_AGE}", {"code": lasting}, "PUT")
    assert (shown["current_code"], shown["trim_state"]) == (lasting, "good"), shown

    # It begins at one edge of the tolerance, and runs out at the other.
    assert shown["error_today_ppb"] == -1, shown
    assert abs(offset_on(shown["retrim_on"]) + lasting / 1000 - 1) < 0.002, shown


def current_code_is_kept(token, path):
    with timed("a wider tolerance"):
        shown = call(token, path, {"tolerance_ppb": 50}, "PATCH")
    assert (shown["trim_state"], shown["retrim_on"]) == ("good", None), shown
    assert shown["lasting_code"] == shown["current_code"] != shown["recommended_code"], shown


def every_reading_is_a_latest_one(token, path):
    # One that's untrimmed holds the curve within tolerance, and the others are all just outside it.
    sql(f"""
        update measurement set age_days = {MAX_MEASUREMENTS},
          offset_ppb = case when age_days = 1 then -1000 else 50.001 end,
          trim_code = case when age_days > 1 then (select current_code from device) end""")
    for tolerance, state in [(50.001, "unknown"), (50, "out")]:
        with timed(f"the mean of {MAX_MEASUREMENTS - 1} readings"):
            shown = call(token, path, {"tolerance_ppb": tolerance}, "PATCH")
        assert shown["trim_state"] == state and abs(shown["error_today_ppb"]) < 50, shown


def every_trim_is_listed(token, path):
    ages, after = [], ""
    with timed("every page of trims"):
        while after is not None:
            page = call(token, f"{path}/trims?after={after}")
            ages += [trim["age_days"] for trim in page["items"]]
            after = page.get("next")
    assert ages == list(range(MAX_AGE + 1))


def trims_are_deleted(token, path):
    with timed("deleting a trim"):
        call(token, f"{path}/trims/{MAX_AGE}", method="DELETE")
    assert call(token, path)["trim_state"] == "out"

    with timed("deleting the device"):
        call(token, path, method="DELETE")
    assert sql("select count(*) from device_trim") == "0"


with running_server():
    oslo = new_technician("Oslo")
    largest = load_largest(oslo)
    lasting_code_is_set(oslo, largest)
    current_code_is_kept(oslo, largest)
    every_reading_is_a_latest_one(oslo, largest)
    every_trim_is_listed(oslo, largest)
    trims_are_deleted(oslo, largest)
