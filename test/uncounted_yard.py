#!/usr/bin/env python3
"""Opens data that was saved before releases were counted, and releases all of a list.

That program wrote uncounted_yard.tar.gz. The admin reserved #1 to #5 for a list of five tiles. Then
#1 was collected, #2 was marked as cut, and #5 was released."""
import pathlib
import tarfile

from built_server import running, stage_of


def stages(holdings):
    return [(offcut["number"], stage_of(offcut)) for offcut in holdings["offcuts"]]


with tarfile.open(pathlib.Path(__file__).with_name("uncounted_yard.tar.gz")) as saved:
    saved.extractall()

with running() as admin:
    list_id = admin.call("lists/mine")[0]["id"]
    seen = admin.call("holdings/for_list", list_id=list_id)["holdings"]
    assert stages(seen) == [(1, "collected"), (2, "cut"), (3, "reserved"), (4, "reserved")]
    admin.call("releasing_all/release", seen=seen)

with running() as admin:
    left = admin.call("holdings/for_list", list_id=list_id)["holdings"]
    assert stages(left) == [(1, "collected"), (2, "cut")] and left["release_count"] == 2
    assert admin.call("lists/one", id=list_id)["lines"][0]["needed"] == 3
    assert admin.call("board/browse", page=1)["postings"]["total"] == 3
