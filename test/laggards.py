#!/usr/bin/env python3
"""Subscribers that have fallen behind keep old values in memory, but stop nobody publishing."""
import contextlib
import random
import time
from concurrent.futures import ThreadPoolExecutor

from harness import (
    MAX_TEXT,
    SHORT_OF_MEMORY,
    Client,
    Reader,
    broker,
    fill_memory,
    nearly_fill,
    read_steadily,
    run,
    side_by_side,
)


@contextlib.contextmanager
def reading_slowly(clients, kib_per_second):
    readers = [Reader(client, kib_per_second, lines=1 << 30) for client in clients if kib_per_second]
    is_over = False
    with ThreadPoolExecutor(1) as pool:
        pool.submit(read_steadily, readers, lambda: is_over)
        try:
            yield readers
        finally:
            is_over = True
    for client in clients:
        client.close()


def publish_stories_in_lists(editor, count, letters):
    """Returns a shape for each 450 of them."""
    for i in range(count):
        editor.publish(f"s{i}", {"body": "x" * letters})
    for k in range(count // 450):
        editor.publish(f"f{k}", {"all": {"links": [f"s{450 * k + i}" for i in range(450)]}})
    return [f"f{k} {{ all[450] {{ body }} }}" for k in range(count // 450)]


def subscriber(shapes, receive_buffer):
    client = Client(receive_buffer)
    for k, shape in enumerate(shapes):
        client.subscribe(f"x{k}", shape)
    return client


def rewrite_every_story(receive_buffer, kib_per_second):
    with broker("64M") as editor:
        client = subscriber(publish_stories_in_lists(editor, 1800, 15_000), receive_buffer)
        with reading_slowly([client], kib_per_second):
            started = time.monotonic()
            for i in range(1800):
                editor.publish(f"s{i}", {"body": "y" * 15_000})
                if i == 900:
                    assert Client().ask("subscribe a s1 { title }") == 'snapshot a {"title":null}'
            seconds = time.monotonic() - started
        print(f"  buffer {receive_buffer}, {kib_per_second} KiB a second: {seconds:.1f}s")
        assert seconds < (10 if receive_buffer else 40)


def one_subscriber_stalls_or_trickles():
    side_by_side(rewrite_every_story, [(65_536, 0), (65_536, 16), (None, 0), (None, 16)])


def rewrite_among_laggards(seed, holds):
    """The records never grow, and there's 4 MB to spare. The laggards hold on to what they were
    last sent, or to a result or a snapshot that they're partway through."""
    rng = random.Random(seed)
    letters, count = rng.choice([(5000, 1800), (15_000, 900)])
    clients, kib_per_second = rng.choice([4, 20, 60]), rng.choice([0, 16, 100])
    with broker("64M") as editor:
        shapes = publish_stories_in_lists(editor, count, letters)
        stayer = subscriber(["s0 { title }"], None)
        opener = subscriber(shapes, 65_536)
        laggards = [subscriber(shapes * (holds == "updates"), 65_536) for _ in range(clients)]
        nearly_fill(editor, deleted=250)

        for i, laggard in enumerate(laggards):
            if holds != "updates":
                laggard.send(f"{holds} {shapes[i % len(shapes)]}")
        with reading_slowly(laggards + [opener], kib_per_second):
            time.sleep(0.2)
            for i in rng.sample(range(count), count):
                editor.publish(f"s{i}", {"body": "y" * letters})
            editor.publish("s0", {"title": "Rain"})
            stayer.do("sync")
            assert stayer.results["x0"] == {"title": "Rain"}


def whoever_has_fallen_behind_no_publish_is_refused():
    side_by_side(rewrite_among_laggards, enumerate(["updates", "get", "subscribe x"] * 2))


def a_broker_full_of_records_says_so_at_once_and_cuts_nobody_off():
    with broker("64M") as editor:
        [shape] = publish_stories_in_lists(editor, 450, 15_000)
        stalled = Client(65_536)
        stalled.send(f"subscribe x {shape}")
        time.sleep(2)
        fill_memory(editor)
        started = time.monotonic()
        assert editor.ask(f'publish more {{"body":"{"x" * MAX_TEXT}"}}') == SHORT_OF_MEMORY
        assert time.monotonic() - started < 1
        assert stalled.reply().endswith("]}")


run(
    one_subscriber_stalls_or_trickles,
    whoever_has_fallen_behind_no_publish_is_refused,
    a_broker_full_of_records_says_so_at_once_and_cuts_nobody_off,
)
