#!/usr/bin/env python3
# Runs the built server on trouble that keeps coming back, and on many copies of one bad page.
import collections

from support.service import TEXT, Server, call, checked, post_run, report


def losing(page, cells):
    """A check of a page whose last cells are blank, and that has one stray error."""
    found = TEXT[:1000 - cells] + [0] * cells
    found[41 * page % 600] ^= 1 << page % 6
    return checked(page, TEXT, found)


def causes_of(machine):
    return [it for it in report("/causes")["causes"] if it.get("machine") == machine]


def try_many_copies():
    """Page 1 of 10,000 copies is ruined, and then another machine's is right."""
    for number in range(10_000):
        post_run("west", f"copy-{number}", "primer", 100, number)
        call("pia", "POST", "/checks", {"volume": f"copy-{number}", "pages": [losing(1, 400)]}, 201)
    assert causes_of("west") == []

    post_run("north", "right", "primer", 100, 0)
    call("pia", "POST", "/checks", {"volume": "right", "pages": [checked(1, TEXT, TEXT)]}, 201)
    assert [(it["kind"], it["wrong_cells"]) for it in causes_of("west")] == [("unexplained", 4_010_000)]
    assert [it["page_count"] for it in report("/inspections")["volumes"]] == [99] * 10_000


def try_many_relapses():
    """Each volume loses line 25 on four pages in a row, and then on two that are far apart. The causes
    of those two never get enough clear pages to rule out luck, however far the search goes."""
    pages = [losing(page, 40 if page in (1, 2, 3, 4, 30, 60) else 0) for page in range(1, 101)]
    for number in range(500):
        post_run("east", f"v{number}", f"s{number}", 100, number)
        call("pia", "POST", "/checks", {"volume": f"v{number}", "pages": pages}, 201)

    causes = collections.Counter((it.get("line"), it["wrong_cells"], "clear_after" in it) for it in causes_of("east"))
    assert causes == {(25, 160, True): 500, (25, 80, False): 500}, causes


with Server():
    try_many_copies()
    try_many_relapses()
