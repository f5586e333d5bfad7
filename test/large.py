#!/usr/bin/env python3
"""Indexes a made-up site of 5,000 pages with $PROGRAM, and compares searches with plain sets."""
import itertools
import os
import random
import re
import subprocess
import time

PAGES = 5000
rng = random.Random(1)


def run(*arguments):
    return subprocess.run([os.environ["PROGRAM"], *arguments], capture_output=True, text=True)


# Word frequencies follow Zipf's law, and a typical page has about 700 words.
words = list(dict.fromkeys(
    "".join(rng.choices("abcdefghijklmnopqrstuvwxyz", k=rng.randint(3, 9))) for _ in range(80_000)
))
weights = list(itertools.accumulate(1 / rank**1.1 for rank in range(1, len(words) + 1)))
holders = {word: set() for word in words}
site_bytes = 0
for number in range(PAGES):
    name = f"{2000 + number % 25}/post-{number}.html"
    length = 200_000 if number == 0 else 1 + int(rng.lognormvariate(6.5, 0.8))
    text = rng.choices(words, cum_weights=weights, k=length)
    for word in set(text):
        holders[word].add(name)
    paragraphs = (" ".join(text[at:at + 60]).capitalize() for at in range(1, length, 60))
    body = "".join(f'<p class="text">{paragraph}.</p>\n' for paragraph in paragraphs)
    os.makedirs(os.path.dirname(f"site/{name}"), exist_ok=True)
    with open(f"site/{name}", "w") as page:
        site_bytes += page.write(f"<!doctype html><title>{text[0]}</title>\n{body}")

start = time.monotonic()
built = run("index", "site", "-o", "site.idx")
assert built.returncode == 0, built.stderr
index_bytes = os.path.getsize("site.idx")
print(f"{site_bytes:,} bytes of pages: {built.stdout.strip()}, {time.monotonic() - start:.2f} s")
assert index_bytes < site_bytes / 10

# Each word near the top of the list has its own row exactly if it's on over a tenth of the pages.
stored = run("inspect", "site.idx", *words[:2000]).stdout.splitlines()
assert len(stored) == 2000
for word, line in zip(words, stored):
    is_exact = line == f"{word}: its own row, {len(holders[word]):,} pages"
    assert is_exact == ("own row" in line) == (len(holders[word]) * 10 > PAGES), line

searches = [[words[rank]] for rank in (0, 100, 1000, 3000, 10_000, 70_000)]
searches += [rng.sample(words[:top], size) for top in (300, 3000) for size in (2, 2, 3, 5)]
for search in searches:
    start = time.monotonic()
    found = run("search", "site", "site.idx", *search)
    print(f"{' '.join(search)}: {found.stderr.strip()}, {time.monotonic() - start:.3f} s")
    expected = set.intersection(*(holders[word] for word in search))
    shown = [line.split(":")[0] for line in found.stdout.splitlines()[::2]]
    assert sorted(shown) == sorted(expected), search
    assert found.returncode == (0 if expected else 1)
    matches, candidates, false = map(int, re.findall(r"\d+", found.stderr.replace(",", "")))
    assert (matches, false) == (len(expected), candidates - len(expected)), search
    assert false < PAGES / 20

# A page is only left out unread for words that have their own rows.
many = [[word] for word in words[-20_000:]]
for values in ([[words[50]]], [[words[1000]]], [words[20:23], [words[70], words[400]], [words[90]]], many):
    start = time.monotonic()
    found = run("search", "site", "site.idx", words[3], *(f"--without={' '.join(value)}" for value in values))
    print(f"{words[3]} without {len(values)}: {found.stderr.strip()}, {time.monotonic() - start:.3f} s")
    expected, read = set(holders[words[3]]), set(holders[words[3]])
    for value in values:
        left_out = set.intersection(*(holders[word] for word in value))
        expected -= left_out
        if all(len(holders[word]) * 10 > PAGES for word in value):
            read -= left_out
    assert sorted(line.split(":")[0] for line in found.stdout.splitlines()[::2]) == sorted(expected)
    counts = [int(count) for count in re.findall(r"\d+", found.stderr.replace(",", ""))]
    assert expected and counts == [len(expected), len(read), len(read) - len(expected)]
