"""The Python side of old_pager.stet."""

import json

import pager
from stet import Field, Page, Unreadable


def parse(line: str) -> Page:
    try:
        incident, fields = pager.parse_page(line)
    except pager.PageError as error:
        raise Unreadable(str(error)) from error
    return Page(incident, [Field(tag, text) for tag, text in fields])


def format(callout_json: str, page_bytes: int) -> str:
    return pager.format_callout(json.loads(callout_json), page_bytes)
