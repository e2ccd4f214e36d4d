#!/usr/bin/env python3
"""Rule 8: a page that keeps up gets all of its updates, however many others stall."""
import collections
import time
from concurrent.futures import ThreadPoolExecutor
from functools import partial

from harness import (
    MAX_TEXT,
    Client,
    Crowd,
    Reader,
    broker,
    nearly_fill,
    publish_long_list,
    read_steadily,
    run,
    side_by_side,
    update_line,
)

BODY = "x" * 15_000
LARGE_GET = "get other { all[499] { body } }"


def a_large_update_arrives_when_memory_is_short():
    with broker("64M") as editor:
        page = Client()
        page.subscribe("box", publish_long_list(editor))
        editor.publish("other", {"body": "y" * MAX_TEXT})
        nearly_fill(editor, deleted=20)
        editor.publish("list", {"all": {"links": ["other"] * 125}})
        page.do("sync")
        assert page.results["box"] == {"all": [{"body": "y" * MAX_TEXT}] * 125}


def publish_stories(editor):
    editor.publish("story", {"body": BODY, "b2": BODY})
    editor.publish("other", {"all": {"links": ["story"] * 499}})


def page_that_has_read_quickly(receive_buffer):
    """The system grows such a page's buffer, and then acknowledges its reading in large steps."""
    page = Client(receive_buffer)
    for _ in range(5):
        page.send(LARGE_GET)
        while not page.socket.recv(4 << 20).endswith(b"\n"):
            pass
    return page


def read_among_stalled_clients(readers):
    crowds = collections.deque()
    with ThreadPoolExecutor(1) as pool:
        reading = pool.submit(read_steadily, readers)
        while not reading.done():
            crowds.append((time.monotonic() + 8, Crowd(100)))
            crowds[-1][1].stall_on(LARGE_GET, 0.5)
            while crowds and crowds[0][0] < time.monotonic():
                crowds.popleft()[1].close()
        reading.result()
    for _, crowd in crowds:
        crowd.close()


def seven_pages_read_one_large_update(receive_buffer):
    paces = [270, 300, 400, 512, 768, 1024, 2048]
    with broker("64M") as editor:
        publish_stories(editor)
        pages = [page_that_has_read_quickly(receive_buffer) for _ in paces]
        for page in pages:
            page.subscribe("box", "list { all[330] { body b2 } }")
        nearly_fill(editor)
        editor.publish("list", {"all": {"links": ["story"] * 330}})

        readers = [Reader(page, pace) for page, pace in zip(pages, paces)]
        read_among_stalled_clients(readers)
        update = update_line("box", "/all", [{"b2": BODY, "body": BODY}] * 330)
        failed = [pace for pace, reader in zip(paces, readers) if not reader.got(update)]
        assert not failed, (receive_buffer, failed)


def steady_pages_among_stalled_clients():
    side_by_side(partial(seven_pages_read_one_large_update, size) for size in [None, 4 << 20])


run(a_large_update_arrives_when_memory_is_short, steady_pages_among_stalled_clients)
