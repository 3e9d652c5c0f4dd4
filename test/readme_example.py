#!/usr/bin/env python3
"""Runs README.md's example on the built server, and compares the replies with those that it shows."""
import datetime, os, pathlib, re, subprocess, time

from service import ADMIN, running_server

README = (pathlib.Path(__file__).parent.parent / "README.md").read_text()
SHOWN_ON = re.search(r"replies are from (\S+),", README)[1]


def blocks(language):
    return "".join(re.findall(rf"^```{language}\n(.*?)^```", README, re.S | re.M))


def comparable(replies, today):
    """Counts each date from today, and leaves out the id, the sheet's byte order mark and the layout."""
    date = datetime.date.fromisoformat
    replies = re.sub(r'"id":"[0-9a-f-]{36}"', '"id":ID', replies)
    replies = re.sub(r"\d{4}-\d\d-\d\d", lambda day: f"day:{(date(day[0]) - date(today)).days}", replies)
    return replies.replace("\ufeff", "").replace("\n ", "").split()


def day_that_lasts():
    """Returns today's date, but first waits for a midnight that the example could run into."""
    seconds_left = 86_400 - time.time() % 86_400
    if seconds_left < 20:
        time.sleep(seconds_left + 1)
    return time.strftime("%Y-%m-%d", time.gmtime())


with running_server():
    today = day_that_lasts()
    commands = blocks("sh").replace("127.0.0.1:8080", os.environ["URL"])
    replies = subprocess.check_output(["sh", "-ec", commands], env={**os.environ, "ADMIN_TOKEN": ADMIN}, text=True)
    assert replies and comparable(replies, today) == comparable(blocks("text"), SHOWN_ON), replies
