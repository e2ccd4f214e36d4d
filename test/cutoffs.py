#!/usr/bin/env python3
"""Stalled clients are only cut off, and newcomers only turned away, while memory calls for it."""
import json
import random
import resource
import socket
import time

from harness import (
    FRONT_BODIES,
    LIST_BODIES,
    LONG_STORY,
    MAX_TEXT,
    Client,
    Crowd,
    broker,
    busy_pages,
    fill_memory,
    first_answer_to_a_newcomer,
    nearly_fill,
    pages_that_show_the_lead,
    publish_front_page,
    publish_large_updates,
    run,
)


def a_few_readers_may_stall_on_a_full_broker():
    with broker("64M") as editor:
        publish_front_page(editor)
        pages = pages_that_show_the_lead()
        fill_memory(editor)
        readers = Crowd(4).stall_on(f"get {FRONT_BODIES}", 10)
        for reader in readers:
            result = json.loads(reader.reply().removeprefix("result "))
            assert result == {"latest": [{"body": "x" * 15_000}] * 400}
        for client in [*readers, *pages]:
            client.do("sync")


def draw_large_shape(rng, name):
    """Returns a shape from r, whose links all lead back to r, and its result for each r.body."""
    depth = rng.choice([0, 3, 30])
    count = rng.choice([30, 200, 480])

    def result(body):
        inner = {"all": [{"body": body}] * count}
        for _ in range(depth):
            inner = {name: inner}
        return inner

    return f"r {{ {f'{name} {{ ' * depth}all[{count}] {{ body }} {'} ' * depth}}}", result


def no_message_is_too_large_to_wait_for_its_client():
    """Long values or long paths may make a snapshot, an update or a result large. Each can wait to
    be read on a broker that's short of memory, and then arrives whole."""
    for seed in range(12):
        rng = random.Random(seed)
        name = "n" * rng.choice([1, 64])
        shape, result = draw_large_shape(rng, name)
        old, new = (letter * rng.choice([1, 1000, MAX_TEXT]) for letter in "ab")
        with broker("64M") as editor:
            editor.publish("r", {name: {"link": "r"}, "all": {"links": ["r"] * 480}, "body": old})
            pages = [Client() for _ in range(5)]
            for page in pages:
                page.subscribe("box", shape)
            joiners = Crowd(4, receive_buffer=None).stall_on(f"subscribe box {shape}")
            for joiner in joiners:
                joiner.socket.recv(1, socket.MSG_PEEK)  # It has subscribed while there's room.
            nearly_fill(editor, deleted=20)
            editor.publish("r", {"body": new})
            readers = Crowd(4, receive_buffer=None).stall_on(f"get {shape}")

            for joiner in joiners:
                joiner.results["box"] = json.loads(joiner.reply().removeprefix("snapshot box "))
                assert joiner.results["box"] == result(old), seed
            for page in [*pages, *joiners]:
                page.do("sync")
                assert page.results["box"] == result(new), seed
            for reader in readers:
                assert json.loads(reader.reply().removeprefix("result ")) == result(new), seed


def no_more_are_cut_off_than_memory_calls_for():
    """About a quarter of the crowd has to go. Each has a shape that ends with it."""
    with broker("64M") as editor:
        editor.publish("story", LONG_STORY)
        pages = Crowd(480)
        for i, page in enumerate(pages):
            page.subscribe("large", LIST_BODIES)
            page.subscribe("own", f"page{i} {{ title }}")
        time.sleep(2)  # The runtime reclaims what those requests took.
        nearly_fill(editor)
        publish_large_updates(editor)
        time.sleep(4)
        left = editor.query("stats")["shapes"] - 1
        assert 200 < left < 480, left
        pages.close()


def nobody_is_shut_out_once_a_flood_has_gone():
    """The runtime keeps some memory for each connection that it has had, even one it refused."""
    _, most_files = resource.getrlimit(resource.RLIMIT_NOFILE)
    resource.setrlimit(resource.RLIMIT_NOFILE, (most_files, most_files))
    with broker("64M") as editor:
        publish_front_page(editor)
        pages = busy_pages(200, 1, lambda _: "subscribe box front { lead { title } }")
        fill_memory(editor)
        with Crowd(3000) as crowd:
            crowd.stall_on(f"get {FRONT_BODIES}", 2)
        time.sleep(2)
        assert first_answer_to_a_newcomer("get s1 { title }") == 'result {"title":"Rain"}'
        for page in pages:
            page.do("sync")


run(
    a_few_readers_may_stall_on_a_full_broker,
    no_message_is_too_large_to_wait_for_its_client,
    no_more_are_cut_off_than_memory_calls_for,
    nobody_is_shut_out_once_a_flood_has_gone,
)
