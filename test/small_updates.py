#!/usr/bin/env python3
"""Rule 8: while hundreds of pages keep up with more than there's memory to send at once, none is
cut off, and small updates don't wait behind theirs."""
import contextlib
import random
import time
from concurrent.futures import ThreadPoolExecutor
from functools import partial

from harness import (
    Client,
    Reader,
    broker,
    long_names,
    nearly_fill,
    new_editor,
    read_steadily,
    run,
    side_by_side,
    update_line,
    within_a_second,
)

BODY = "x" * 15_000


@contextlib.contextmanager
def pages_reading_a_large_update(editor):
    """Yields a future that's done when they have all read it."""
    editor.publish("story", {"body": BODY})
    pages = [Client() for _ in range(480)]
    for page in pages:
        page.subscribe("box", "list { all[499] { body } }")
    nearly_fill(editor)
    editor.publish("list", {"all": {"links": ["story"] * 499}})

    readers = [Reader(page, 350) for page in pages]
    with ThreadPoolExecutor(1) as pool:
        reading = pool.submit(read_steadily, readers)
        yield reading
        reading.result()

    update = update_line("box", "/all", [{"body": BODY}] * 499)
    assert (failed := sum(not reader.got(update) for reader in readers)) == 0, f"{failed} failed"


def a_small_page_hears_of_a_takedown():
    with broker("64M") as editor:
        editor.publish("front", {"lead": {"link": "story"}})
        page = Client()
        page.subscribe("p", "front { lead { @id } }")
        with pages_reading_a_large_update(editor):
            time.sleep(2)
            with within_a_second():
                editor.do("delete front")
                assert page.lines.readline().encode() == update_line("p", "/lead", None)


def an_editor_who_subscribes_removes_a_field():
    with broker("64M") as editor:
        for i in range(60):
            editor.publish(f"a{i}", {"t": 1})
            editor.publish(f"b{i}", {"t": 1})
        editor.publish("desk", {"l": {"links": [f"a{i}" for i in range(60)]}})
        second = new_editor()
        second.subscribe("p", "desk { l[60] { t } }")

        with pages_reading_a_large_update(editor) as reading:
            for i in range(60):
                with within_a_second():
                    editor.do(f"delete b{i}")
                with within_a_second():
                    second.send(f"delete a{i}")
                    assert second.lines.readline() == "ok\n"
                    assert second.lines.readline().encode() == update_line("p", f"/l/{i}/t", None)
                if reading.done():
                    break
                time.sleep(0.5)


def draw_large_updates(rng):
    """Returns a page's subscriptions, and its updates for 1.5 MB of stories in `list`."""
    depth, count = rng.choice([0, 30]), rng.choice([1, 4])
    shape = f"list {{ {'self { ' * depth}all[{100 // count}] {{ body }} {'} ' * depth}}}"
    path, items = "/self" * depth + "/all", [{"body": BODY}] * (100 // count)
    names = [f"s{i}" for i in range(count)]
    return dict.fromkeys(names, shape), b"".join(update_line(name, path, items) for name in names)


def hear_small_updates_in_a_crowd(seed):
    """A small update may be a whole story, or be for a wide shape, or follow one that was missed.
    An editor's own update needn't even be small."""
    rng = random.Random(seed)
    with ThreadPoolExecutor(1) as pool, broker("64M") as editor:
        editor.publish("story", {"body": BODY})
        editor.publish("list", {"self": {"link": "list"}})
        editor.publish("front", {"all": {"links": ["story"] * 40}})
        editor.publish("marks", {f"m{i}": 1 for i in range(40)})
        marks = " ".join(f"m{i}" for i in range(40))
        listeners = [Client(), Client(), new_editor()]
        for listener in listeners:
            listener.subscribe("marks", f"marks {{ {marks} {long_names(rng.choice([0, 300]))} }}")
            listener.subscribe("lead", "front { all[1] { @id body } }")

        shapes, updates = draw_large_updates(rng)
        pages = [Client(rng.choice([None, 65_536])) for _ in range(500)]
        for page in pages:
            for name, shape in shapes.items():
                page.subscribe(name, shape)
        listeners[-1].subscribe("large", shapes["s0"])
        editor.publish("front", {"all": {"links": [f"gone{i}" for i in range(20)] + ["story"]}})
        for i in range(20):
            editor.publish(f"gone{i}", {"body": BODY})
        nearly_fill(editor)
        editor.publish("list", {"all": {"links": ["story"] * 100}})

        readers = [Reader(page, rng.choice([270, 350, 1000]), len(shapes)) for page in pages]
        reading = pool.submit(read_steadily, readers)
        for i in range(20):
            with within_a_second():
                removals = [f'publish marks {{"m{mark}":null}}' for mark in [2 * i, 2 * i + 1]]
                removals.append(f'publish front {{"all":{{"remove":"gone{i}"}}}}')
                assert rng.choice([editor, listeners[-1]]).ask_all(removals) == ["ok"] * 3
                for listener in listeners:
                    listener.do("sync")
                    assert listener.results["marks"][f"m{2 * i + 1}"] is None
                    assert listener.results["lead"]["all"][0]["@id"] != f"gone{i}"
            time.sleep(0.2)
        reading.result()
        assert all(reader.got(updates) for reader in readers), seed


def whatever_the_crowd_reads_small_updates_go_first():
    side_by_side(partial(hear_small_updates_in_a_crowd, seed) for seed in range(3))


def nobody_is_reset_and_nothing_small_waits():
    side_by_side([a_small_page_hears_of_a_takedown, an_editor_who_subscribes_removes_a_field])


run(whatever_the_crowd_reads_small_updates_go_first, nobody_is_reset_and_nothing_small_waits)
