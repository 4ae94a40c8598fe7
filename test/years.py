#!/usr/bin/env python3
# Runs the built server on years of checks, which each report has to read. The pages have one cell,
# since a report needs about as much memory for that as for a full one.
from support.service import MACHINES, Server, call, checked, post_run, report

VOLUMES, PAGES = 350, 2000

with Server():
    pages = [checked(page, [4], [4]) for page in range(1, PAGES + 1)]
    for number in range(VOLUMES):
        post_run(MACHINES[number % 4], f"volume-{number}", f"source-{number // 2}", PAGES, number)
        call("pia", "POST", "/checks", {"volume": f"volume-{number}", "pages": pages}, 201)

    post_run("east", "latest", "latest", 10, VOLUMES)
    call("pia", "POST", "/checks", {"volume": "latest", "pages": [checked(1, [7] * 9, [3] * 9)]}, 201)

    assert report("/dots")["dots"][2]["should_have"] == VOLUMES * PAGES + 9
    assert [it["summary"] for it in report("/causes")["causes"]] == ["east: failing pin, dot 3 is missing"]
    assert [(it["volume"], it["page_count"]) for it in report("/inspections")["volumes"]] == [("latest", 9)]
