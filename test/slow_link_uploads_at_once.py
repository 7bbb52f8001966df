#!/usr/bin/env python3
"""Uploads that overlap on a link of 20 Mbit/s are all taken, while a lead goes on writing."""
import time
from concurrent.futures import ThreadPoolExecutor

from helpers.manifests import long_paths, manifest
from helpers.service import call, hire, server_on_slow_link

UPLOADS = 12

with server_on_slow_link():
    lead, machines = hire("lea", "lead"), [hire(f"machine {n}", "builder") for n in range(UPLOADS)]
    call(machines[0], "POST", "/builds", manifest("first", ["a"]))
    build = manifest("", long_paths(6000, 1000))

    with ThreadPoolExecutor(UPLOADS) as pool:
        uploads = [
            pool.submit(call, machine, "POST", "/builds", {**build, "label": f"{n}"}, key="upload")
            for n, machine in enumerate(machines)
        ]
        size = 0
        while not all(upload.done() for upload in uploads):
            size += 1
            call(lead, "PUT", "/levels/level0/budget", {"bytes": size}, key=f"{size}", is_timed=False)
            time.sleep(0.2)

    saved = {upload.result()["id"] for upload in uploads}
    assert {item["id"] for item in call(lead, "GET", "/builds")["items"][:-1]} == saved
