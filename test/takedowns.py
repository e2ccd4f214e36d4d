#!/usr/bin/env python3
"""Takes a story down from a full broker while hundreds of clients stall."""
import json
import time

from harness import (
    FRONT_BODIES,
    Client,
    Crowd,
    broker,
    fill_memory,
    long_names,
    publish_front_page,
    run,
)


def pages_that_show_the_lead():
    pages = [Client() for _ in range(40)]
    for page in pages:
        page.subscribe("box", "front { lead { title } }")
    return pages


def assert_told(pages, path):
    for page in pages:
        update = page.lines.readline()
        assert update == f'update box [{{"op":"replace","path":"{path}","value":null}}]\n', update
        page.do("sync")


def take_down_the_lead(removal, deleted_share=0, trickles=False):
    with broker("64M") as editor:
        publish_front_page(editor)
        pages = pages_that_show_the_lead()
        for i in range(int(fill_memory(editor) * deleted_share)):
            editor.do(f"delete r{i}")
        with Crowd(450) as crowd:
            crowd.send(f"get {FRONT_BODIES}")
            crowd.wait(4, trickles)
            editor.do(removal)
            assert_told(pages, "/lead/title")


def readers_stall_on_a_full_broker():
    take_down_the_lead("delete s0")


def readers_stall_on_a_half_full_broker():
    take_down_the_lead("delete s0", deleted_share=0.5)


def readers_trickle():
    take_down_the_lead('publish s0 {"title":null}', trickles=True)


def take_down_every_shape(request, seconds):
    with broker("64M") as editor:
        publish_front_page(editor)
        pages = pages_that_show_the_lead()
        for i in range(6):
            pages.append(Client())
            pages[-1].subscribe("box", f"front {{ lead {{ {long_names(998, i)} }} }}")
        assert Client().ask("subscribe box r { all[499] { x } }").startswith("error full")
        fill_memory(editor)
        with Crowd(450) as crowd:
            crowd.send(request)
            crowd.wait(seconds)
            editor.do("delete front")
            assert_told(pages, "/lead")


def readers_stall_and_the_removal_touches_every_shape():
    take_down_every_shape(f"get {FRONT_BODIES}", 4)


def the_removal_comes_before_any_reader_has_fallen_behind():
    shape = f"front {{ latest[90] {{ body }} lead {{ {long_names(150)} }} }}"
    take_down_every_shape(f"get {shape}", 0.5)


def a_few_readers_may_stall_on_a_full_broker():
    with broker("64M") as editor:
        publish_front_page(editor)
        pages = pages_that_show_the_lead()
        fill_memory(editor)
        readers = [Client(receive_buffer=4096) for _ in range(4)]
        for reader in readers:
            reader.send(f"get {FRONT_BODIES}")
        time.sleep(10)
        for reader in readers:
            result = json.loads(reader.reply().removeprefix("result "))
            assert result == {"latest": [{"body": "x" * 15_000}] * 400}
        for client in readers + pages:
            client.do("sync")


run(
    readers_stall_on_a_full_broker,
    readers_stall_on_a_half_full_broker,
    readers_trickle,
    readers_stall_and_the_removal_touches_every_shape,
    the_removal_comes_before_any_reader_has_fallen_behind,
    a_few_readers_may_stall_on_a_full_broker,
)
