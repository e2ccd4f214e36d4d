#!/usr/bin/env python3
"""Subscribers that have fallen behind keep old values in memory, but stop nobody publishing."""
import contextlib
import time
from concurrent.futures import ThreadPoolExecutor

from harness import Client, Reader, broker, read_steadily, run, side_by_side


@contextlib.contextmanager
def reading_slowly(clients, kib_per_second):
    readers = [Reader(client, kib_per_second, lines=1 << 30) for client in clients if kib_per_second]
    is_over = False
    with ThreadPoolExecutor(1) as pool:
        pool.submit(read_steadily, readers, lambda: is_over)
        try:
            yield readers
        finally:
            is_over = True
    for client in clients:
        client.close()


def publish_stories_in_lists(editor, count, letters):
    """Returns a shape for each 450 of them."""
    for i in range(count):
        editor.publish(f"s{i}", {"body": "x" * letters})
    for k in range(count // 450):
        editor.publish(f"f{k}", {"all": {"links": [f"s{450 * k + i}" for i in range(450)]}})
    return [f"f{k} {{ all[450] {{ body }} }}" for k in range(count // 450)]


def subscriber(shapes, receive_buffer):
    client = Client(receive_buffer)
    for k, shape in enumerate(shapes):
        client.subscribe(f"x{k}", shape)
    return client


def rewrite_every_story(receive_buffer, kib_per_second):
    with broker("64M") as editor:
        client = subscriber(publish_stories_in_lists(editor, 1800, 15_000), receive_buffer)
        with reading_slowly([client], kib_per_second):
            started = time.monotonic()
            for i in range(1800):
                editor.publish(f"s{i}", {"body": "y" * 15_000})
                if i == 900:
                    assert Client().ask("subscribe a s1 { title }") == 'snapshot a {"title":null}'
            seconds = time.monotonic() - started
        print(f"  buffer {receive_buffer}, {kib_per_second} KiB a second: {seconds:.1f}s")
        assert seconds < (10 if receive_buffer else 40)


def one_subscriber_stalls_or_trickles():
    side_by_side(rewrite_every_story, [(65_536, 0), (65_536, 16), (None, 0), (None, 16)])


run(one_subscriber_stalls_or_trickles)
