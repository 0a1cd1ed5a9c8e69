#!/usr/bin/env python3
"""Runs a callout and a table far larger than any real ones through the built program."""

import json
import os
import subprocess
from pathlib import Path

COUNT = 5_000

rows = [f"en,long phrase {n},p{n}\n" for n in range(COUNT)]
Path("team.csv").write_text("language,phrase,abbreviation\n" + "".join(rows))
hazards = [f"crevasse by long phrase {n}" for n in range(COUNT)]
notes = [{"kind": "note", "text": f"long phrase {n}"} for n in range(COUNT)]
callout = {
    "incident": "7",
    "meeting_point": "hut",
    "hazards": hazards,
    "details": [*notes, {"kind": "casualty", "text": "cold " * 100_000}],
}

run = subprocess.run(
    [os.environ["PROGRAM"], "--abbreviations", "team.csv", "--language", "en"],
    input=json.dumps(callout), capture_output=True, text=True, timeout=120,
)
assert (run.returncode, run.stderr) == (0, ""), run.stderr

pages = run.stdout.splitlines()
for number, page in enumerate(pages, 1):
    assert page.startswith(f"#7|P:{number}/{len(pages)}|M:hut|") and len(page) <= 80, page

fields = {field for page in pages for field in page.split("|")}
assert all(f"H:{hazard}" in fields for hazard in hazards)
assert all(f"N:p{n}" in fields for n in range(COUNT))
assert run.stdout.count("cold") == 100_000

# A local table as large overrides every second phrase, and adds as many of its own.
rows = [f"en,long phrase {n},q{n}\n" for n in range(0, 2 * COUNT, 2)]
Path("ours.csv").write_text("language,phrase,abbreviation\n" + "".join(rows))
tables = ["--abbreviations", "team.csv", "--local-abbreviations", "ours.csv"]
run = subprocess.run(
    [os.environ["PROGRAM"], *tables, "--language", "en"],
    input=json.dumps(callout), capture_output=True, text=True, timeout=120,
)
assert (run.returncode, run.stderr) == (0, ""), run.stderr

fields = {field for page in run.stdout.splitlines() for field in page.split("|")}
assert all((f"N:p{n}" if n % 2 else f"N:q{n}") in fields for n in range(COUNT))

# Each of 100,000 words is in several phrases, and one phrase spans 100,000 invisible words.
rows = [f"en,{' '.join(['cold'] * n)},c{n}\n" for n in range(1, 5)]
Path("ours.csv").write_text("language,phrase,abbreviation\n" + "".join(rows))
texts = ["cold " * 100_000, "long " + "\u200b " * 100_000 + "phrase 7"]
callout = {
    "incident": "7",
    "meeting_point": "hut",
    "details": [{"kind": "note", "text": text} for text in texts],
}

run = subprocess.run(
    [os.environ["PROGRAM"], *tables, "--language", "en"],
    input=json.dumps(callout), capture_output=True, text=True, timeout=120,
)
assert (run.returncode, run.stderr) == (0, ""), run.stderr
assert run.stdout.count("c4") == 25_000 and run.stdout.endswith("|N:p7\n")

# One negation of 100,000 words, and many of each length around what a part can hold.
endless = "not" + " cold" * 100_000
texts = [f"no {n:04} {'x' * (32 + n % 14)} seen at all" for n in range(600)]
callout = {
    "incident": "7",
    "meeting_point": "hut",
    "details": [{"kind": "note", "text": text} for text in [endless, *texts]],
}

run = subprocess.run(
    [os.environ["PROGRAM"]], input=json.dumps(callout), capture_output=True, text=True, timeout=120,
)
assert run.returncode == 0 and run.stdout.count("cold") == 100_000

fields = {field for page in run.stdout.splitlines() for field in page.split("|")}
room = 80 - len("#7|P:10000/10000|M:hut|N:")
assert all(f"N:{text}" in fields for text in texts if len(text) <= room)
assert run.stderr.splitlines() == [
    f"warning: a negation was cut in note: {text}" for text in [endless, *texts] if len(text) > room
]

# One spaced number of 100,000 words, and 30,000 short ones inside a single negation.
texts = ["12 " * 100_000, "not" + " at NN 166 712" * 30_000]
callout["details"] = [{"kind": "note", "text": text} for text in texts]
run = subprocess.run(
    [os.environ["PROGRAM"]], input=json.dumps(callout), capture_output=True, text=True, timeout=120,
)
assert run.returncode == 0 and run.stdout.count("NN 166 712") == 30_000
assert run.stderr.splitlines() == [f"warning: a negation was cut in note: {texts[1]}"]

# 100,000 clauses are trimmed, before a word that no part can hold or else at a limit on parts.
words = ["cold,"] * 50_000 + ["x" * 80] + ["wet,"] * 50_000
callout["details"] = [{"kind": "note", "text": " ".join(words)}]
for limit in [[], ["--max-parts", "3000"]]:
    run = subprocess.run(
        [os.environ["PROGRAM"], "--trim", *limit],
        input=json.dumps(callout), capture_output=True, text=True, timeout=120,
    )
    pages, sent = run.stdout.splitlines(), run.stdout.count("cold,")
    assert run.returncode == 0 and (len(pages) == 3000 if limit else sent == 50_000)
    assert all(page.endswith("...|X:N") for page in pages[:-1]) and pages[-1].endswith(",(+)|X:N")
    kept, rest = " ".join(words[:sent]), " ".join(words[sent:])
    assert run.stderr == f"trimmed note: {kept} [not sent: {rest}]\n"
