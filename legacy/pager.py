"""The old writer of rescue pages, and the parser that the station's display uses.

A page is one line of UTF-8: "#" and the incident number, and then fields, each
of which is "|", a capital letter, ":" and some text.

    #2417|M:Torlundy car park|G:NN 166 712|H:rockfall|C:broken ankle

A "|" or a backslash in any text has a backslash put before it.
"""

import re

PAGE_BYTES = 80

DETAIL_TAGS = {
    "casualty": "C",
    "situation": "S",
    "access": "A",
    "equipment": "E",
    "weather": "W",
    "contact": "T",
    "note": "N",
}

_CONTROL = re.compile(r"[\x00-\x1f\x7f-\x9f]")
_TEXT = r"((?:[^|\\]|\\[|\\])+)"
_INCIDENT = re.compile("#" + _TEXT)
_FIELD = re.compile(r"\|([A-Z]):" + _TEXT)


class PageError(ValueError):
    """The display can't read this page."""


def _escape(text):
    one_line = " ".join(_CONTROL.sub(" ", text).split())
    return one_line.replace("\\", "\\\\").replace("|", "\\|")


def _unescape(text):
    return re.sub(r"\\(.)", r"\1", text)


def format_callout(callout, page_bytes=PAGE_BYTES):
    """Returns the callout's one page. Whatever doesn't fit is cut off."""
    fields = [("M", callout["meeting_point"])]
    fields += [("G", text) for text in callout.get("coordinates", [])]
    fields += [("H", text) for text in callout.get("hazards", [])]
    fields += [(DETAIL_TAGS[each["kind"]], each["text"]) for each in callout.get("details", [])]

    page = "#" + _escape(callout["incident"])
    for tag, text in fields:
        if escaped := _escape(text):
            page += f"|{tag}:{escaped}"
    return page.encode()[:page_bytes].decode(errors="ignore")


def parse_page(page):
    """Returns the incident number and a list of (tag, text).

    The display shows a field whatever its letter, so unknown tags are kept.
    """
    if _CONTROL.search(page):
        raise PageError("control character")
    incident = _INCIDENT.match(page)
    if not incident:
        raise PageError("no incident number")

    fields, at = [], incident.end()
    while at < len(page):
        field = _FIELD.match(page, at)
        if not field:
            raise PageError(f"broken field at character {at + 1}")
        fields.append((field[1], _unescape(field[2])))
        at = field.end()
    return _unescape(incident[1]), fields
