#!/usr/bin/env python3
"""Runs the built broker with clients that don't read, to see what they do to the others."""
import contextlib
import json
import random
import socket
import time

from harness import (
    MAX_TEXT,
    Client,
    broker,
    fill_memory,
    long_names,
    new_editor,
    pages_with_largest_shapes,
    publish_long_list,
    run,
    stalled_clients,
    wait_for_shapes,
)


def a_link_in_every_shape_is_removed_while_strangers_stall():
    with broker("64M") as editor:
        pages = pages_with_largest_shapes(6)
        editor.publish("r", {"lead": {"link": "a" * 128}})
        strangers = stalled_clients(50, f"get {publish_long_list(editor)}")
        editor.do("delete r")
        pages[0].do("sync")
        assert all(result == {"lead": None} for result in pages[0].results.values())
        assert all(stranger.reply().startswith("result") for stranger in strangers)


def a_large_update_arrives_when_memory_is_short():
    with broker("64M") as editor:
        page = Client()
        page.subscribe("box", publish_long_list(editor))
        editor.publish("other", {"body": "y" * MAX_TEXT})
        fill_memory(editor)
        for i in range(20):
            editor.do(f"delete r{i}")
        editor.publish("list", {"all": {"links": ["other"] * 125}})
        page.do("sync")
        assert page.results["box"] == {"all": [{"body": "y" * MAX_TEXT}] * 125}


def draw_large_shape(rng, name):
    """Returns a shape from r, whose links all lead back to r, and its result for each r.body."""
    depth = rng.choice([0, 3, 30])
    count = rng.choice([30, 200, 480])

    def result(body):
        inner = {"all": [{"body": body}] * count}
        for _ in range(depth):
            inner = {name: inner}
        return inner

    return f"r {{ {f'{name} {{ ' * depth}all[{count}] {{ body }} {'} ' * depth}}}", result


def no_message_is_too_large_to_wait_for_its_client():
    """Long values or long paths may make a snapshot, an update or a result large. Each can wait to
    be read on a broker that's short of memory, and then arrives whole."""
    for seed in range(12):
        rng = random.Random(seed)
        name = "n" * rng.choice([1, 64])
        shape, result = draw_large_shape(rng, name)
        old, new = (letter * rng.choice([1, 1000, MAX_TEXT]) for letter in "ab")
        with broker("64M") as editor:
            editor.publish("r", {name: {"link": "r"}, "all": {"links": ["r"] * 480}, "body": old})
            pages = [Client() for _ in range(5)]
            for page in pages:
                page.subscribe("box", shape)
            joiners = stalled_clients(4, f"subscribe box {shape}")
            for joiner in joiners:
                joiner.socket.recv(1, socket.MSG_PEEK)  # It has subscribed while there's room.
            fill_memory(editor)
            for i in range(20):
                editor.do(f"delete r{i}")
            editor.publish("r", {"body": new})
            readers = stalled_clients(4, f"get {shape}")

            for joiner in joiners:
                joiner.results["box"] = json.loads(joiner.reply().removeprefix("snapshot box "))
                assert joiner.results["box"] == result(old), seed
            for page in pages + joiners:
                page.do("sync")
                assert page.results["box"] == result(new), seed
            for reader in readers:
                assert json.loads(reader.reply().removeprefix("result ")) == result(new), seed


@contextlib.contextmanager
def crowd_with_all_the_memory(editor):
    """Fills the broker, and takes what's left for longer than the runtime retries a cleanup. Only
    editors can, since their requests don't wait for memory."""
    crowd = [new_editor() for _ in range(480)]
    fill_memory(editor)

    def keep_busy(seconds):
        for _ in range(seconds * 4):
            for client in crowd:
                with contextlib.suppress(ConnectionError):
                    client.send(f"get r {{ {long_names(200)} }}")
            time.sleep(0.25)

    keep_busy(1)
    yield
    keep_busy(6)
    for client in crowd:
        client.close()


def a_page_leaves_while_a_crowd_has_all_the_memory():
    with broker("64M") as editor:
        pages = pages_with_largest_shapes(6)
        editor.publish("r", {"lead": {"link": "a" * 128}})
        with crowd_with_all_the_memory(editor):
            pages[0].close()
        wait_for_shapes(editor, 0)


def only_the_shapes_of_those_who_stay_are_left():
    """Pages with drawn shapes, some of them shared, go in every way while there's no memory."""
    ways_to_go = [
        Client.close,
        lambda page: page.socket.shutdown(socket.SHUT_WR),
        lambda page: page.send("nonsense"),
        lambda page: page.send("unsubscribe s0\nunsubscribe s1\nunsubscribe s2"),
        # It runs out of memory, or else its next line closes the connection.
        lambda page: page.send(f"get r {{ {' '.join(f'f{i}' for i in range(30_000))} }}\n"),
    ]
    rng = random.Random(0)
    sizes = [1, 10, 100] + [998] * 5
    shapes = [
        f"r {{ lead {{ {' '.join(f'{i:032}{field:032}' for field in range(size))} }} }}"
        for i, size in enumerate(sizes)
    ]
    with broker("64M") as editor:
        stayer = Client()
        stayer.subscribe("box", shapes[1])
        pages = [(Client(), go) for go in ways_to_go * 2]
        for page, _ in pages:
            for i, shape in enumerate(rng.sample(shapes, 3)):
                page.subscribe(f"s{i}", shape)
        editor.publish("r", {"lead": {"link": "a" * 128}})
        with crowd_with_all_the_memory(editor):
            for page, go in pages:
                with contextlib.suppress(ConnectionResetError):  # That's a way to go too.
                    go(page)
        assert wait_for_shapes(editor, 1)["watched_fields"] == 1 + sizes[1]
        stayer.do("unsubscribe box")


run(
    a_link_in_every_shape_is_removed_while_strangers_stall,
    a_large_update_arrives_when_memory_is_short,
    no_message_is_too_large_to_wait_for_its_client,
    a_page_leaves_while_a_crowd_has_all_the_memory,
    only_the_shapes_of_those_who_stay_are_left,
)
