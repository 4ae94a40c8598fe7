#!/usr/bin/env python3
# Runs the built server on the largest posts of reprinted pages that name no run.
# SHEETS sets how often each page of the longest volume is embossed, and REPEATS how often one post has
# the same page. 37,000 fill a post, but could reach a change's CPU limit on a slow machine.
import os
import time

from support.service import Server, call, checked, post_run

SHEETS = int(os.environ.get("SHEETS", 50))
REPEATS = int(os.environ.get("REPEATS", 5000))


def post(volume, pages, status):
    return call("pia", "POST", "/checks", {"volume": volume, "pages": pages}, status)


def timed_post(volume, pages, status):
    began = time.monotonic()
    reply = post(volume, pages, status)
    print(f"{len(pages)} pages of {volume}: {time.monotonic() - began:.2f} s")
    return reply


def emboss_and_check(volume, page_count, sheets):
    """Every sheet but the newest is found faulty. Returns the newest run."""
    runs = [post_run("east", volume, volume, page_count, hour)["run"] for hour in range(sheets)]
    for run in runs[:-1]:
        post(volume, [{**checked(page, [1], [0]), "run": run} for page in range(1, page_count + 1)], 201)
    return runs[-1]


def try_the_most_pages():
    newest = emboss_and_check("long", 2000, SHEETS)
    pages = [checked(page, [1], [1]) for page in range(1, 2001)]
    for status in [201, 200]:
        assert {it["run"] for it in timed_post("long", pages, status)["pages"]} == {newest}


def try_the_most_sheets_of_a_page():
    newest = emboss_and_check("worn", 1, 4000)
    assert timed_post("worn", [checked(1, [1], [0])], 409)["error"] == "run_needed"
    pages = [checked(1, [1], [1])] * REPEATS
    assert {it["run"] for it in timed_post("worn", pages, 201)["pages"]} == {newest}


with Server() as server:
    try_the_most_pages()
    try_the_most_sheets_of_a_page()
    server.stop_cleanly()
