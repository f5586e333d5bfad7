#!/usr/bin/env python3
"""Compares $PROGRAM's results with a model that knows how each page was made, and parses none.

It checks their order, their two forms of output, their screenfuls and `--without`.
"""
import json
import os
import random
import subprocess
from fractions import Fraction

WORDS = ["green", "tea", "café", "東京", "cup"]
# None of these is part of a word, and each has to survive JSON.
SIGNS = ['"', "\\", "[", "]", "'", "\x1b", "\x7f", "\u2028", "\u202e", "🙂"]
UNSAFE = dict.fromkeys(map(ord, "\x1b\x7f\u2028\u202e\n"), "\ufffd") | {0xDCFF: "\ufffd"}
rng = random.Random(1)


def run(*arguments):
    return subprocess.run([os.environ["PROGRAM"], *arguments], capture_output=True, encoding="utf-8")


def phrase(most):
    return " ".join(rng.choices(WORDS + ["so", "on", rng.choice(SIGNS)], k=rng.randint(1, most)))


def make_page(kind):
    """Returns the source, the title, the headings and all the text."""
    title = phrase(4) if rng.random() < 0.7 else ""
    end = rng.choice(["\n", "\r\n"])
    # Some pages are long enough to be read in pieces, and so are some of their headings.
    filler = lambda: " so on" * (30_000 if rng.random() < 0.01 else 0)
    blocks = [(rng.choice("hpf"), f"{phrase(2)}{filler()} {phrase(2)}") for _ in range(rng.randint(0, 4))]
    text = [words for _, words in blocks]
    if kind == "html":
        forms = {"h": "<H3 id=a>{}</h2>", "p": "<p>{}</p>", "f": "<!-- <h1> --><pre>{}</pre>"}
        source = f"<title> {title.replace(' ', end + ' ')}</title>"
        source += rng.choice(["", "<template><h1></template>"])
    else:
        forms = {"h": "## {}", "p": "####### {}", "f": f"~~~{end}```{end}# {{}}{end}~~~"}
        source = f"# {title}{end}"
        if kind == "md" and rng.random() < 0.7:
            text.append(phrase(3))
            source = end.join(["---", f"# {text[-1]}", f'title: "{title}" ', "---", ""])
    source += "".join(forms[form].format(words) + end for form, words in blocks)
    headings = [words for form, words in blocks if form == "h" and kind != "txt"]
    return source, title, headings, " ".join([title, *text])


def write_pages(count):
    for number in rng.sample(range(400), count):
        kind = ("html", "md", "txt")[number % 3]
        name = ("", '"', "\\", "\n", "\udcff")[number % 5].join([f"{number:03}", f".{kind}"])
        source, title, headings, text = make_page(kind)
        with open(f"site/{name}", "wb") as file:
            size = file.write(source.encode(rng.choice(["utf-8", "utf-8", "utf-8-sig", "utf-16"])))
        pages[name] = title, [set(words.split(" ")) for words in headings], text.split(" "), size


def expected(search):
    found = []
    for name, (title, headings, words, size) in pages.items():
        score = Fraction(min(map(words.count, search)), size + 5000)
        if set(title.split(" ")) >= set(search):
            rank = (0, len(title), "title")
        elif any(heading >= set(search) for heading in headings):
            rank = (1, 0, "heading")
        else:
            rank = (2, 0, "text")
        if score > 0:
            found.append((rank, -score, name, title))
    return [(name.translate(UNSAFE), title.translate(UNSAFE), rank[2]) for rank, _, name, title in sorted(found)]


def as_usual(result):
    title = result["title"] and ": " + result["title"]
    parts = (f"[{part}]" if at % 2 else part for at, part in enumerate(result["snippet"]))
    return f"{result['page']}{title}\n  {''.join(parts)}\n"


def check_order(index, search):
    """Returns the results, which have to be the model's, and the same in both forms of output."""
    answer = json.loads(run("search", "site", index, *search, "--json").stdout)
    results = answer["results"]
    assert [(r["page"], r["title"], r["in"]) for r in results] == expected(search), search
    assert answer["matches"] == len(results) and all(len(r["snippet"]) % 2 for r in results)
    assert run("search", "site", index, *search).stdout == "".join(map(as_usual, results))
    return results


def check_screenfuls(index, search, results):
    limit = rng.randint(40, 150)
    for skip in range(0, len(results) + limit, limit):
        line = run("search", "site", index, *search, "--json", f"--skip={skip}", f"--limit={limit}").stdout
        screenful = {"matches": len(results), "results": results[skip:skip + limit]}
        assert line == json.dumps(screenful, ensure_ascii=False, separators=(",", ":")) + "\n"


def check_without(index, search, values):
    """The pages that remain are as they were without the option, and in the same order."""
    left_out = {
        name.translate(UNSAFE)
        for name, (_, _, words, _) in pages.items()
        if any(set(words) >= set(value) for value in values)
    }
    whole = json.loads(run("search", "site", index, *search, "--json").stdout)["results"]
    results = [result for result in whole if result["page"] not in left_out]
    options = [f"--without={rng.choice(SIGNS + [' ', chr(0xDCFF)]).join(value)}" for value in values]
    found = run("search", "site", index, *search, *options)
    assert found.stdout == "".join(map(as_usual, results)), (search, options)
    assert found.returncode == (0 if results else 1)
    line = run("search", "site", index, *search, *options, "--json", "--skip=3", "--limit=9").stdout
    assert json.loads(line) == {"matches": len(results), "results": results[3:12]}


os.mkdir("site")
pages = {}
write_pages(300)
assert run("index", "site", "-o", "old.idx").returncode == 0
write_pages(100)
for share in ("0", "100"):
    assert run("index", "site", "-o", f"{share}.idx", "--share", share).returncode == 0

# The index's age and share don't matter, and nor do the words' order and repeats.
classes = set()
for size in (1, 1, 2, 2, 2, 2, 3, 3, 5):
    search = rng.sample(WORDS, size)
    for index in ("old.idx", "0.idx", "100.idx"):
        results = check_order(index, search)
        classes |= {result["in"] for result in results}
        check_screenfuls(index, search, results)
        check_without(index, search, [rng.sample(WORDS, rng.randint(1, 3)) for _ in range(rng.randint(1, 3))])
        search = rng.sample(search, len(search)) + [rng.choice(search)]
assert classes == {"title", "heading", "text"}
