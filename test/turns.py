#!/usr/bin/env python3
"""Hundreds of pages all keep up with more than there's memory to send at once."""
import contextlib
import time
from concurrent.futures import ThreadPoolExecutor

from harness import (
    Client,
    Reader,
    broker,
    nearly_fill,
    new_editor,
    read_steadily,
    run,
    side_by_side,
    update_line,
)

BODY = "x" * 15_000


@contextlib.contextmanager
def within_a_second():
    started = time.monotonic()
    yield
    assert time.monotonic() - started < 1, time.monotonic() - started


@contextlib.contextmanager
def pages_reading_a_large_update(editor):
    """Yields a future that's done when they have all read it."""
    editor.publish("story", {"body": BODY})
    pages = [Client() for _ in range(480)]
    for page in pages:
        page.subscribe("box", "list { all[499] { body } }")
    nearly_fill(editor)
    editor.publish("list", {"all": {"links": ["story"] * 499}})

    readers = [Reader(page, 350) for page in pages]
    with ThreadPoolExecutor(1) as pool:
        reading = pool.submit(read_steadily, readers)
        yield reading
        reading.result()

    update = update_line("box", "/all", [{"body": BODY}] * 499)
    assert (failed := sum(not reader.got(update) for reader in readers)) == 0, f"{failed} failed"


def a_small_page_hears_of_a_takedown():
    with broker("64M") as editor:
        editor.publish("front", {"lead": {"link": "story"}})
        page = Client()
        page.subscribe("p", "front { lead { @id } }")
        with pages_reading_a_large_update(editor):
            time.sleep(2)
            with within_a_second():
                editor.do("delete front")
                assert page.lines.readline().encode() == update_line("p", "/lead", None)


def an_editor_who_subscribes_removes_a_field():
    with broker("64M") as editor:
        for i in range(60):
            editor.publish(f"a{i}", {"t": 1})
            editor.publish(f"b{i}", {"t": 1})
        editor.publish("desk", {"l": {"links": [f"a{i}" for i in range(60)]}})
        second = new_editor()
        second.subscribe("p", "desk { l[60] { t } }")

        with pages_reading_a_large_update(editor) as reading:
            for i in range(60):
                with within_a_second():
                    editor.do(f"delete b{i}")
                with within_a_second():
                    second.send(f"delete a{i}")
                    assert second.lines.readline() == "ok\n"
                    assert second.lines.readline().encode() == update_line("p", f"/l/{i}/t", None)
                if reading.done():
                    break
                time.sleep(0.5)


def call(check):
    check()


def nobody_is_reset_and_nothing_small_waits():
    checks = [a_small_page_hears_of_a_takedown, an_editor_who_subscribes_removes_a_field]
    side_by_side(call, [[check] for check in checks])


run(nobody_is_reset_and_nothing_small_waits)
