#!/usr/bin/env python3
"""Rule 13: subscribers that have fallen behind keep old values in memory, but stop nobody
publishing."""
import contextlib
import random
import time
from concurrent.futures import ThreadPoolExecutor
from functools import partial

from harness import (
    MAX_TEXT,
    SHORT_OF_MEMORY,
    Client,
    Crowd,
    Reader,
    broker,
    fill_memory,
    nearly_fill,
    read_steadily,
    run,
    side_by_side,
)


@contextlib.contextmanager
def reading_slowly(clients, kib_per_second):
    readers = [Reader(each, kib_per_second, lines=1 << 30) for each in clients if kib_per_second]
    is_over = False
    with ThreadPoolExecutor(1) as pool:
        pool.submit(read_steadily, readers, lambda: is_over)
        try:
            yield readers
        finally:
            is_over = True
    for client in clients:
        client.close()


def publish_stories_in_lists(editor, count, letters):
    """Returns a shape for each 450 of them."""
    for i in range(count):
        editor.publish(f"s{i}", {"body": "x" * letters})
    for k in range(count // 450):
        editor.publish(f"f{k}", {"all": {"links": [f"s{450 * k + i}" for i in range(450)]}})
    return [f"f{k} {{ all[450] {{ body }} }}" for k in range(count // 450)]


def subscribe_each(crowd, shapes):
    for client in crowd:
        for k, shape in enumerate(shapes):
            client.subscribe(f"x{k}", shape)
    return crowd


def rewrite_every_story(receive_buffer, kib_per_second):
    with broker("64M") as editor:
        shapes = publish_stories_in_lists(editor, 1800, 15_000)
        laggard = subscribe_each(Crowd(1, receive_buffer), shapes)
        with reading_slowly(laggard, kib_per_second):
            started = time.monotonic()
            for i in range(1800):
                editor.publish(f"s{i}", {"body": "y" * 15_000})
                if i == 900:
                    assert Client().ask("subscribe a s1 { title }") == 'snapshot a {"title":null}'
            seconds = time.monotonic() - started
        print(f"  buffer {receive_buffer}, {kib_per_second} KiB a second: {seconds:.1f}s")
        assert seconds < (10 if receive_buffer else 40)


def one_subscriber_stalls_or_trickles():
    side_by_side(
        partial(rewrite_every_story, receive_buffer, kib_per_second)
        for receive_buffer in [65_536, None]
        for kib_per_second in [0, 16]
    )


def rewrite_among_laggards(seed, holds):
    """The records never grow, and there's 4 MB to spare. The laggards hold on to what they were
    last sent, or to a result or a snapshot that they're partway through."""
    rng = random.Random(seed)
    letters, count = rng.choice([(5000, 1800), (15_000, 900)])
    clients, kib_per_second = rng.choice([4, 20, 60]), rng.choice([0, 16, 100])
    with broker("64M") as editor:
        shapes = publish_stories_in_lists(editor, count, letters)
        stayer = Client()
        stayer.subscribe("x0", "s0 { title }")
        opener = subscribe_each(Crowd(1, 65_536), shapes)
        laggards = subscribe_each(Crowd(clients, 65_536), shapes * (holds == "updates"))
        nearly_fill(editor, deleted=250)

        for i, laggard in enumerate(laggards):
            if holds != "updates":
                laggard.send(f"{holds} {shapes[i % len(shapes)]}")
        with reading_slowly([*laggards, *opener], kib_per_second):
            time.sleep(0.2)
            for i in rng.sample(range(count), count):
                editor.publish(f"s{i}", {"body": "y" * letters})
            editor.publish("s0", {"title": "Rain"})
            stayer.do("sync")
            assert stayer.results["x0"] == {"title": "Rain"}


def whoever_has_fallen_behind_no_publish_is_refused():
    cases = enumerate(["updates", "get", "subscribe x"] * 2)
    side_by_side(partial(rewrite_among_laggards, seed, holds) for seed, holds in cases)


def a_broker_full_of_records_says_so_at_once_and_cuts_nobody_off():
    with broker("64M") as editor:
        [shape] = publish_stories_in_lists(editor, 450, 15_000)
        [stalled] = Crowd(1, 65_536).stall_on(f"subscribe x {shape}", 2)
        fill_memory(editor)
        started = time.monotonic()
        assert editor.ask(f'publish more {{"body":"{"x" * MAX_TEXT}"}}') == SHORT_OF_MEMORY
        assert time.monotonic() - started < 1
        assert stalled.reply().endswith("]}")


run(
    one_subscriber_stalls_or_trickles,
    whoever_has_fallen_behind_no_publish_is_refused,
    a_broker_full_of_records_says_so_at_once_and_cuts_nobody_off,
)
