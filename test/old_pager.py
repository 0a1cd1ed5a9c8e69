#!/usr/bin/env python3
"""Pins down what the old formatter and parser do, faults included."""

import sys
import unittest
from pathlib import Path

sys.dont_write_bytecode = True
sys.path.insert(0, str(Path(__file__).resolve().parent.parent / "legacy"))

from pager import PageError, format_callout, parse_page

CALLOUT = {
    "incident": "7",
    "meeting_point": "Hütte",
    "coordinates": ["NN 166 712"],
    "hazards": ["ice"],
    "details": [{"kind": "note", "text": "dog"}, {"kind": "casualty", "text": "cold"}],
}


class Formatter(unittest.TestCase):
    def test_details_keep_their_order(self):
        self.assertEqual(format_callout(CALLOUT), "#7|M:Hütte|G:NN 166 712|H:ice|N:dog|C:cold")

    def test_a_long_callout_is_cut_off_even_in_its_coordinates(self):
        self.assertEqual(format_callout(CALLOUT, 22), "#7|M:Hütte|G:NN 166 7")

    def test_half_a_character_is_dropped(self):
        self.assertEqual(format_callout(CALLOUT, 7), "#7|M:H")

    def test_text_is_tidied_and_escaped(self):
        callout = {"incident": "7", "meeting_point": " a|b\n\0c\\ ", "hazards": [" "]}
        self.assertEqual(format_callout(callout), r"#7|M:a\|b c\\")


class Parser(unittest.TestCase):
    def test_escapes_and_unknown_tags_are_read(self):
        self.assertEqual(parse_page(r"#7|M:a\|b\\|Z:x:y"), ("7", [("M", "a|b\\"), ("Z", "x:y")]))

    def test_broken_pages_are_refused(self):
        for page in ["", "7|M:a", "#|M:a", "#7|", "#7|M:", "#7|m:a", "#7|M:a\\", "#7|M:a\n"]:
            with self.subTest(page), self.assertRaises(PageError):
                parse_page(page)


unittest.main()
