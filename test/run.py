#!/usr/bin/env python3
# Runs the built server on a publisher's months of work, and then on the largest inputs that it takes.
# VOLUMES sets how many volumes are embossed.
import os
import random
import subprocess

from support.service import MACHINES, SETTINGS, Server, call, checked, post_run, report, tokens

VOLUMES = int(os.environ.get("VOLUMES", 1000))


def random_cells(luck, count):
    return [byte % 64 for byte in luck.randbytes(count)]


def post_history():
    """Posts volumes of 100 pages, 20 to a source. Every third has 15 pages checked.

    Returns the volumes that have a machine's fault and no check, and the totals for dot 3."""
    luck, spoiled, should_have, missing = random.Random(1), set(), 0, 0
    for number in range(VOLUMES):
        machine, volume, source = MACHINES[number % 4], f"v{number}", f"s{number // 20}"
        has_weak_pin = machine == "east" and 200 <= number < 400
        has_bad_feed = machine == "west" and 500 <= number < 600
        post_run(machine, volume, source, 100, number)
        if number % 3 != 0:
            if has_weak_pin or has_bad_feed:
                spoiled.add(volume)
            continue

        pages = []
        for page in range(1, 100, 7):
            expected = random_cells(random.Random(f"{source} {page}"), 1000)
            found = list(expected)
            if source == "s2" and page == 8:
                found[45] ^= 0b010010
            if has_weak_pin:
                for at in luck.sample(range(1000), 20):
                    found[at] &= ~0b000100
            if has_bad_feed:
                found[960:] = random_cells(luck, 40)
            if luck.random() < 0.3:
                found[luck.randrange(1000)] ^= 1 << luck.randrange(6)
            should_have += sum(1 for dots in expected if dots & 4)
            missing += sum(1 for want, got in zip(expected, found) if want & 4 and not got & 4)
            pages.append(checked(page, expected, found))
        call("pia", "POST", "/checks", {"volume": volume, "pages": pages}, 201)
    return spoiled, should_have, missing


def check_reports(spoiled, should_have, missing):
    dot = report("/dots")["dots"][2]
    assert (dot["should_have"], dot["missing"]) == (should_have, missing), dot
    assert dot["missing_rate"] == missing / should_have, dot

    causes = report("/causes")["causes"]
    faults = [(cause["summary"], cause["first_seen"]["volume"]) for cause in causes if "machine" in cause]
    assert faults == [
        ("west: paper feed trouble at line 25", "v501"),
        ("east: failing pin, dot 3 is missing", "v204"),
    ], faults
    assert "s2: transcription mistake on page 8" in [cause["summary"] for cause in causes]

    volumes = report("/inspections")["volumes"]
    whole = {volume["volume"] for volume in volumes if volume["page_count"] == 100}
    assert spoiled <= whole and len(whole) <= len(spoiled) + 8, whole ^ spoiled


def try_fault_that_comes_and_goes():
    """Line 25 is lost on one page in ten, among stray errors. Every third volume is checked whole."""
    luck, unread = random.Random(3), set()
    for number in range(30):
        volume = f"fitful-{number}"
        post_run("fitful", volume, volume, 100, number)
        if number % 3 != 1:
            unread.add(volume)
            continue

        pages = []
        for page in range(1, 101):
            expected = random_cells(luck, 1000)
            found = expected[:960] + [0] * 40 if luck.random() < 0.1 else list(expected)
            if luck.random() < 0.3:
                found[luck.randrange(1000)] ^= 1 << luck.randrange(6)
            pages.append(checked(page, expected, found))
        call("pia", "POST", "/checks", {"volume": volume, "pages": pages}, 201)

    faults = [it["summary"] for it in report("/causes")["causes"] if it.get("machine") == "fitful"]
    assert faults == ["fitful: paper feed trouble at line 25"], faults
    whole = {it["volume"] for it in report("/inspections")["volumes"] if it["page_count"] == 100}
    assert unread <= whole, unread - whole


def try_many_causes_in_many_copies():
    """A book has a typo on each of its 200 pages, and 10,000 copies that nobody has read."""
    for machine in ["east", "west"]:
        post_run(machine, f"proof-{machine}", "reader", 200, -2)
        pages = [checked(page, [21], [10]) for page in range(1, 201)]
        call("pia", "POST", "/checks", {"volume": f"proof-{machine}", "pages": pages}, 201)
    for number in range(10_000):
        post_run("south", f"reader-{number}", "reader", 200, -2)

    copies = [it for it in report("/inspections")["volumes"] if it["source"] == "reader"]
    assert len(copies) == 10_000 and all(it["pages"] == [{"first": 1, "last": 200}] for it in copies)


def try_largest_inputs():
    luck = random.Random(2)

    # A post that's full of the largest pages, with nearly every cell wrong, on two machines.
    expected, found = random_cells(luck, 10_000), random_cells(luck, 10_000)
    pages = [checked(page, expected, found, 100) for page in range(1, 33)]
    for machine, volume, source in [("spare", "a", "big"), ("north", "b", "big"), ("spare", "c", "lone")]:
        run = post_run(machine, volume, source, 2000, -1)["run"]
        call("pia", "POST", "/checks", {"volume": volume, "pages": pages}, 201)
    assert len(report(f"/volumes/c/runs/{run}/checks/32")["wrong"]) > 9_000

    # A volume with the most pages and runs, and a post that checks all of its pages.
    first = post_run("spare", "long", "long", 2000, 0)["run"]
    for hour in range(1, 4000):
        post_run("spare", "long", "long", 2000, hour)
    post_run("spare", "long", "long", 2000, 4000, status=409)
    pages = [{**checked(page, [1], [1]), "run": first} for page in range(1, 2001)]
    call("pia", "POST", "/checks", {"volume": "long", "pages": pages}, 201)
    assert report("/volumes/long")["unchecked_pages"] == 2000

    assert report("/dots?volume=c")["checked_cells"] == 320_000
    assert "spare: many errors that follow no dot or place" in [it["summary"] for it in report("/causes")["causes"]]

    # All of b's errors are the source's, on pages that are checked in every copy.
    listed = {it["volume"] for it in report("/inspections")["volumes"]}
    assert listed & {"a", "b", "c"} == {"a", "c"}


# A name with two roles stops the server from starting.
twice = subprocess.run(
    [os.environ["PROGRAM"]], env={**SETTINGS, "MANAGER_TOKENS": tokens("pia")}, capture_output=True, timeout=30
)
assert twice.returncode == 2 and b"can't share a name or a token" in twice.stderr, twice

with Server() as server:
    history = post_history()
    server.kill_and_restart()
    check_reports(*history)
    try_fault_that_comes_and_goes()
    try_largest_inputs()
    try_many_causes_in_many_copies()
    server.stop_cleanly()
