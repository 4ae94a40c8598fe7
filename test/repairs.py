#!/usr/bin/env python3
# Runs the built server on many repairs of many causes, and on dismissals that have to find them all.
# VOLUMES sets how many volumes are checked.
import collections
import datetime
import os
import time

from support.service import START, TEXT, Server, call, checked, post_run, report

VOLUMES = int(os.environ.get("VOLUMES", 100))
LONGEST_NOTE = "\U0001f527" * 500


def post_repair(hour, **fields):
    at = (START + datetime.timedelta(hours=hour)).isoformat() + "Z"
    call("meg", "POST", "/repairs", {"at": at, "note": LONGEST_NOTE, **fields}, 201)


def post_history():
    """Each volume loses line 25 on four pages in a row, and then on two that are far apart, whose cause stray
    errors keep open. The feed is repaired ten times after each, and then an unread volume is embossed."""
    pages = []
    for page in range(1, 101):
        found = TEXT[:960] + [0] * 40 if page in (1, 2, 3, 4, 30, 60) else list(TEXT)
        found[41 * page % 600] ^= 1 << page % 6
        pages.append(checked(page, TEXT, found))

    for number in range(VOLUMES):
        post_run("east", f"v{number}", f"s{number}", 100, 20 * number)
        call("pia", "POST", "/checks", {"volume": f"v{number}", "pages": pages}, 201)
        for hour in range(1, 11):
            post_repair(20 * number + hour, machine="east", part="feed")
        post_run("east", f"unread-{number}", "unread", 100, 20 * number + 15)


def post_corrections():
    """A book has a typo on each of its 2,000 pages. All but the last are corrected, and a copy is read."""
    for machine, hour, found in [("west", 0, 10), ("north", 0, 10), ("south", 2, 21)]:
        post_run(machine, machine, "reader", 2000, hour)
        pages = [checked(page, [21], [found]) for page in range(1, 2001)]
        call("pia", "POST", "/checks", {"volume": machine, "pages": pages}, 201)
    post_run("south", "later", "reader", 2000, 3)
    for page in range(1, 2000):
        post_repair(1, source="reader", page=page)


def listed():
    return {it["volume"]: it["page_count"] for it in report("/inspections")["volumes"]}


with Server() as server:
    post_history()
    post_corrections()
    assert len(report("/repairs")["repairs"]) == 10 * VOLUMES + 1999

    causes = report("/causes")["causes"]
    statuses = collections.Counter((it["kind"], it["status"]) for it in causes)
    assert statuses == {
        ("paper_feed", "over"): VOLUMES,
        ("paper_feed", "repaired"): VOLUMES - 1,
        ("paper_feed", "awaiting_check"): 1,
        ("transcription", "repaired"): 1999,
        ("transcription", "open"): 1,
    }, statuses
    assert listed()["later"] == 1

    for cause in causes:
        if cause["status"] in ("open", "awaiting_check"):
            began = time.monotonic()
            call("meg", "POST", f"/causes/{cause['id']}/dismissal", {"note": LONGEST_NOTE}, 201)
            print(f"dismissal: {time.monotonic() - began:.2f} s")

    server.kill_and_restart()
    assert not listed().keys() & {"later", f"unread-{VOLUMES - 1}"}
