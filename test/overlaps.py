#!/usr/bin/env python3
# Runs the built server on a machine that has many faults at once, each of which could hide the others.
# VOLUMES sets how many volumes of 100 pages are checked.
import os

from support.service import TEXT, Server, call, checked, post_run, report

VOLUMES = int(os.environ.get("VOLUMES", 100))


def spoiled(page):
    """Dots 1 and 2 are dead and column 1 is lost. One page in twenty loses line 25, and another is blank."""
    found = [0 if at % 40 == 0 else dots & ~0b11 for at, dots in enumerate(TEXT)]
    if page % 20 == 5:
        found[960:] = [0] * 40
    return checked(page, TEXT, [0] * 1000 if page % 20 == 15 else found)


with Server():
    pages = [spoiled(page) for page in range(1, 101)]
    for number in range(VOLUMES):
        post_run("east", f"v{number}", f"s{number}", 100, number)
        call("pia", "POST", "/checks", {"volume": f"v{number}", "pages": pages}, 201)
    post_run("east", "latest", "latest", 100, VOLUMES)
    call("pia", "POST", "/checks", {"volume": "latest", "pages": [checked(1, TEXT, TEXT)]}, 201)

    causes = sorted((it["summary"], it["status"], it["last_seen"]["page"]) for it in report("/causes")["causes"])
    assert causes == [
        ("east: failing pin, dot 1 is missing", "over", 100),
        ("east: failing pin, dot 2 is missing", "over", 100),
        ("east: many errors that follow no dot or place", "open", 95),
        ("east: paper feed trouble at column 1", "over", 100),
        ("east: paper feed trouble at line 25", "open", 95),
    ], causes
    assert [(it["volume"], it["page_count"]) for it in report("/inspections")["volumes"]] == [("latest", 99)]
