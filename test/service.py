"""Starts the built server for a script, and calls it and its database."""
import json, os, subprocess, time, urllib.error, urllib.request
from contextlib import contextmanager

ADMIN = "the-admin-token-for-tests"
SUCCESS = {"GET": 200, "POST": 201, "PUT": 200, "PATCH": 200, "DELETE": 204}


def send(token, path, body=None, method=None):
    request = urllib.request.Request(
        os.environ["URL"] + path,
        data=None if body is None else json.dumps(body).encode(),
        headers={"authorization": f"Bearer {token}", "content-type": "application/json"},
        method=method,
    )
    try:
        with urllib.request.urlopen(request, timeout=60) as reply:
            return reply.status, reply.read().decode("utf-8-sig")
    except urllib.error.HTTPError as refusal:
        return refusal.code, refusal.read().decode()


def call(token, path, body=None, method=None):
    """Sends a request that has to succeed, and returns its JSON. By default it's a GET, or with a body a POST."""
    method = method or ("GET" if body is None else "POST")
    status, text = send(token, path, body, method)
    assert status == SUCCESS[method], (method, path, status, text)
    return None if method == "DELETE" else json.loads(text)


def add_device(token, serial, installed_on="1990-01-01", visit_interval_days=20_000):
    """Returns its id."""
    return call(token, "/devices", {
        "serial": serial, "installed_on": installed_on, "visit_interval_days": visit_interval_days,
        "trim_step_ppb": 10, "lowest_code": -128, "highest_code": 127,
    })["id"]


def sql(statement):
    command = ["psql", os.environ["DATABASE_URL"], "-XAtc", statement]
    return subprocess.run(command, check=True, capture_output=True, text=True).stdout.strip()


def load_measurements(device, count):
    """Saves one a day of 5 + 20 ln(1 + age), with a forecast that only has to pass the database's checks."""
    sql(f"""
        insert into measurement (id, site_id, device_id, age_days, offset_ppb)
        select gen_random_uuid(), site_id, id, age, 5 + 20 * ln(1 + age)
        from device, generate_series(1, {count}) age where id = '{device}';
        update device set measurement_count = {count},
          last_visit_on = installed_on + {count},
          next_visit_on = installed_on + {count} + visit_interval_days,
          predicted_for = installed_on + {count} + visit_interval_days,
          initial_offset_ppb = 0, aging_rate_ppb = 0, predicted_offset_ppb = 0, predicted_drift_ppb = 0,
          recommended_code = 0, headroom = 127
        where id = '{device}'""")


@contextmanager
def timed(what):
    start = time.monotonic()
    yield
    print(f"{what}: {time.monotonic() - start:.2f} s", flush=True)


def wait_until(condition):
    deadline = time.monotonic() + 120
    while not condition():
        assert time.monotonic() < deadline, "gave up waiting"
        time.sleep(0.1)


def is_up():
    try:
        return send(ADMIN, "/healthz")[0] == 200
    except OSError:
        return False


def new_technician(site_name):
    site = call(ADMIN, "/sites", {"name": site_name})["id"]
    technician = call(ADMIN, f"/sites/{site}/technicians", {"name": "Ann"})["id"]
    return call(ADMIN, f"/technicians/{technician}/token", {})["token"]


@contextmanager
def running_server():
    with open("server.log", "w") as log:
        server = subprocess.Popen([os.environ["PROGRAM"]], env={**os.environ, "ADMIN_TOKEN": ADMIN}, stderr=log)
    try:
        wait_until(is_up)
        yield
    finally:
        server.terminate()
        server.wait()
