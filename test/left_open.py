#!/usr/bin/env python3
"""Checks that however much a page leaves open, $PROGRAM reads it in time in proportion to its size."""
import os
import subprocess
import time


def run(*arguments):
    return subprocess.run([os.environ["PROGRAM"], *arguments], capture_output=True, text=True)


os.mkdir("open")
parts = ["<b>", "<svg>", "<math><mi>", "<a><svg></a>", "<svg><g></x>", "<svg><!--</svg>",
         "<svg><![CDATA[</svg>", "<svg><desc><style></svg>", "<noscript><iframe/></noscript>"]
for number, part in enumerate(parts):
    with open(f"open/{number}.html", "w") as page:
        page.write(f"<template></template>{part * 200_000}<p>water")
start = time.monotonic()
assert run("index", "open", "-o", "open.idx").returncode == 0
found = run("search", "open", "open.idx", "water")
print(f"left open: {found.stderr.strip()}, {time.monotonic() - start:.3f} s")
assert found.stderr.startswith(f"{len(parts)} matches;") and time.monotonic() - start < 60
