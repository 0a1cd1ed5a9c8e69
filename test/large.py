#!/usr/bin/env python3
"""Runs callouts and tables far larger than any real ones through the built program."""

import json
import os
import subprocess
import unittest
from pathlib import Path

COUNT = 5_000
HAZARDS = [f"crevasse by long phrase {n}" for n in range(COUNT)]
REGIONAL_ROWS = [f"en,long phrase {n},p{n}" for n in range(COUNT)]


def run_pager(details, options=(), hazards=()):
    """Sends a callout with these details, and fails unless the program ends with 0."""
    callout = {"incident": "7", "meeting_point": "hut", "hazards": hazards, "details": details}
    run = subprocess.run(
        [os.environ["PROGRAM"], *options],
        input=json.dumps(callout), capture_output=True, text=True, timeout=120,
    )
    assert run.returncode == 0, run.stderr
    return run


def table_options(local_rows=None):
    """Writes the region's table and any local one, and returns the options that name them."""
    options = ["--language", "en"]
    for name, rows in [("abbreviations", REGIONAL_ROWS), ("local-abbreviations", local_rows)]:
        if rows is not None:
            lines = ["language,phrase,abbreviation", *rows]
            Path(f"{name}.csv").write_text("".join(f"{line}\n" for line in lines))
            options += [f"--{name}", f"{name}.csv"]
    return options


def notes(texts):
    return [{"kind": "note", "text": text} for text in texts]


def many_details():
    phrases = notes(f"long phrase {n}" for n in range(COUNT))
    return [*phrases, {"kind": "casualty", "text": "cold " * 100_000}]


def fields_sent(run):
    return {field for page in run.stdout.splitlines() for field in page.split("|")}


def negation_warnings(texts):
    return [f"warning: a negation was cut in note: {text}" for text in texts]


# These use assert, since assertEqual would take minutes to show how two such outputs differ.
class Large(unittest.TestCase):
    def test_thousands_of_hazards_details_and_rows_are_all_sent(self):
        run = run_pager(many_details(), table_options(), HAZARDS)
        assert run.stderr == "", run.stderr

        pages = run.stdout.splitlines()
        for number, page in enumerate(pages, 1):
            assert page.startswith(f"#7|P:{number}/{len(pages)}|M:hut|") and len(page) <= 80, page

        fields = fields_sent(run)
        assert all(f"H:{hazard}" in fields for hazard in HAZARDS)
        assert all(f"N:p{n}" in fields for n in range(COUNT))
        assert run.stdout.count("cold") == 100_000

    def test_a_local_table_as_large_overrides_every_second_phrase(self):
        local_rows = [f"en,long phrase {n},q{n}" for n in range(0, 2 * COUNT, 2)]
        run = run_pager(many_details(), table_options(local_rows), HAZARDS)
        assert run.stderr == "", run.stderr

        fields = fields_sent(run)
        assert all((f"N:p{n}" if n % 2 else f"N:q{n}") in fields for n in range(COUNT))

    def test_phrases_may_overlap_at_every_word_or_span_many_invisible_ones(self):
        local_rows = [f"en,{' '.join(['cold'] * n)},c{n}" for n in range(1, 5)]
        texts = ["cold " * 100_000, "long " + "\u200b " * 100_000 + "phrase 7"]
        run = run_pager(notes(texts), table_options(local_rows))
        assert run.stderr == "", run.stderr
        assert run.stdout.count("c4") == 25_000 and run.stdout.endswith("|N:p7\n")

    def test_only_the_negations_that_no_part_can_hold_are_cut(self):
        endless = "not" + " cold" * 100_000
        near_the_limit = [f"no {n:04} {'x' * (32 + n % 14)} seen at all" for n in range(600)]
        texts = [endless, *near_the_limit]
        run = run_pager(notes(texts))
        assert run.stdout.count("cold") == 100_000

        fields = fields_sent(run)
        room = 80 - len("#7|P:10000/10000|M:hut|N:")
        assert all(f"N:{text}" in fields for text in texts if len(text) <= room)
        too_long = [text for text in texts if len(text) > room]
        assert run.stderr.splitlines() == negation_warnings(too_long)

    def test_a_spaced_number_may_be_endless_or_one_of_many_in_a_negation(self):
        endless, negation = "12 " * 100_000, "not" + " at NN 166 712" * 30_000
        run = run_pager(notes([endless, negation]))
        assert run.stdout.count("NN 166 712") == 30_000
        assert run.stderr.splitlines() == negation_warnings([negation])

    def test_many_clauses_are_trimmed_before_a_word_that_no_part_can_hold(self):
        run = self.run_trimmed()
        assert run.stdout.count("cold,") == 50_000

    def test_many_clauses_are_trimmed_at_the_limit_on_parts(self):
        run = self.run_trimmed("--max-parts", "3000")
        assert len(run.stdout.splitlines()) == 3000

    def run_trimmed(self, *options):
        """Trims a note of 100,000 clauses, and checks its marks and its report."""
        words = ["cold,"] * 50_000 + ["x" * 80] + ["wet,"] * 50_000
        run = run_pager(notes([" ".join(words)]), ["--trim", *options])
        *earlier, last = run.stdout.splitlines()
        assert all(page.endswith("...|X:N") for page in earlier) and last.endswith(",(+)|X:N")

        sent = run.stdout.count("cold,")
        kept, rest = " ".join(words[:sent]), " ".join(words[sent:])
        assert run.stderr == f"trimmed note: {kept} [not sent: {rest}]\n"
        return run


unittest.main()
