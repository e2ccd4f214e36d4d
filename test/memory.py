#!/usr/bin/env python3
"""Fills the built broker's memory, to see what it refuses and what it still does."""
import json
import random

from harness import (
    MAX_TEXT,
    SHORT_OF_MEMORY,
    TOKEN,
    Client,
    Crowd,
    broker,
    busy_pages,
    do_all,
    fill_memory,
    headlines_from,
    pages_with_largest_shapes,
    publish_long_list,
    run,
    send_until_full,
)


def memory_runs_short():
    with broker("64M") as editor:
        page = Client()
        page.subscribe("box", "r0 { body }")
        page.subscribe("title", "r0 { title }")
        fill_memory(editor)

        # Whatever adds is refused, even a shape that's open or a publish that also removes.
        assert page.ask("subscribe new r1 { title }") == SHORT_OF_MEMORY
        assert page.ask("subscribe shared r0 { title }") == SHORT_OF_MEMORY
        assert editor.ask('publish r0 {"body":null,"title":"Sun"}') == SHORT_OF_MEMORY
        page.do("sync")
        assert page.results == {"box": {"body": "x" * MAX_TEXT}, "title": {"title": "Rain"}}

        # Reading and removing go on.
        assert page.query("get r1 { title }") == {"title": "Rain"}
        editor.publish("r0", {"title": None})
        page.do("sync")
        assert page.results["title"] == {"title": None}
        page.do("unsubscribe title")

        for i in range(500):
            editor.do(f"delete r{i}")
        editor.publish("r0", {"body": "short"})
        page.do("sync")
        assert page.results["box"] == {"body": "short"}
        page.subscribe("new", "r1 { title }")


def a_tool_that_forgot_to_sign_in_is_not_told_to_wait():
    with broker("64M") as editor:
        editor.publish("s1", {"title": "Rain"})
        fill_memory(editor)
        tool = Client()
        reply = tool.ask('publish s1 {"title":"x"}')
        assert reply.startswith("error not_an_editor "), reply
        tool.do(f"editor {TOKEN}")
        assert tool.ask('publish s1 {"title":"x"}') == SHORT_OF_MEMORY
        assert tool.query("get s1 { title }") == {"title": "Rain"}


def an_insert_into_a_string_gets_full_until_there_is_room():
    insert = 'publish s0 {"title":{"insert":"x","at":0}}'
    with broker("64M") as editor:
        send_until_full(editor, headlines_from(0))
        assert editor.ask(insert) == SHORT_OF_MEMORY
        do_all(editor, [f"delete s{number}" for number in range(1, 20_001)])
        reply = editor.ask(insert)
        assert reply == "error not_a_list title: a link can only be inserted into a list", reply


def a_link_in_every_shape_is_removed_when_memory_is_short():
    """Even a removal takes memory, to draft the change to every shape that followed the link."""
    for removal in ['publish r {"lead":null}', "delete r"]:
        with broker("256M") as editor:
            pages = pages_with_largest_shapes(26)
            editor.publish("r", {"lead": {"link": "a" * 128}})
            fill_memory(editor)
            editor.do(removal)
            for page in pages:
                page.do("sync")
                assert all(result == {"lead": None} for result in page.results.values())


def a_link_is_taken_out_of_the_largest_record():
    """Its lists take most of the broker's memory, and each is drafted again."""
    names, ids = [f"f{i}" for i in range(256)], [f"{i:0128}" for i in range(1000)]
    with broker("64M") as editor:
        for name in names:
            editor.publish("r", {name: {"links": ids}})
        editor.publish("r", dict.fromkeys(names, {"insert": ids[1], "at": 0}))
        fill_memory(editor)
        editor.publish("r", dict.fromkeys(names, {"remove": ids[0]}))
        for name in names:
            result = editor.query(f"get r {{ {name}[2] {{ @id }} }}")
            assert result == {name: [{"@id": ids[1]}, {"@id": ids[2]}]}


def a_link_moves_beside_the_last_in_every_list_of_the_largest_record():
    names, ids = [f"f{i}" for i in range(256)], [f"{i:0128}" for i in range(1000)]
    with broker("64M") as editor:
        for name in names:
            editor.publish("r", {name: {"links": ids}})
        editor.publish("r", dict.fromkeys(names, {"insert": ids[0], "after": ids[-1]}))
        editor.publish("r", dict.fromkeys(names, {"insert": ids[1], "before": ids[0]}))

        # Only the start of a list can be read, so bring the end there.
        for taken in ids[2:-1]:
            editor.publish("r", {names[-1]: {"remove": taken}})
        result = editor.query(f"get r {{ {names[-1]}[9] {{ @id }} }}")
        assert result == {names[-1]: [{"@id": each} for each in [ids[-1], ids[1], ids[0]]]}


def a_link_fills_every_shape_when_memory_is_nearly_short():
    with broker("64M") as editor:
        pages = pages_with_largest_shapes(6)
        fill_memory(editor)
        link = json.dumps({"lead": {"link": "a" * 128}})
        deleted = 0
        while (reply := editor.ask(f"publish r {link}")) == SHORT_OF_MEMORY:
            editor.do(f"delete r{deleted}")
            deleted += 1
        assert reply == "ok", reply
        pages[0].do("sync")
        assert all(len(result["lead"]) == 998 for result in pages[0].results.values())


def a_link_in_every_shape_is_removed_among_many_subscribers():
    with broker("64M") as editor:
        pages = pages_with_largest_shapes(5)
        editor.publish("r", {"lead": {"link": "a" * 128}})
        pages += busy_pages(400, 100, lambda i: f"subscribe s{i} story{i} {{ title }}")
        fill_memory(editor)
        editor.do("delete r")
        pages[0].do("sync")
        assert all(result == {"lead": None} for result in pages[0].results.values())


def whatever_filled_the_broker_a_removal_goes_through():
    """Records fill what drawn crowds of subscribers and of slow readers have left."""
    for seed in range(6):
        rng = random.Random(seed)
        name_size, distinct = rng.choice([3, 64]), rng.choice([1, 256])
        with broker("64M") as editor:
            pages = pages_with_largest_shapes(5)
            editor.publish("r", {"lead": {"link": "a" * 128}})
            long_list = publish_long_list(editor, 499)
            pages += busy_pages(
                rng.choice([30, 250]),
                rng.choice([1, 100, 256]),
                lambda i: f"subscribe {i:0{name_size}} story{i % distinct} {{ title }}",
            )
            pages += Crowd(rng.choice([0, 100]), receive_buffer=None).stall_on(f"get {long_list}")
            fill_memory(editor)
            editor.do(rng.choice(["delete r", 'publish r {"lead":null}']))
            pages[0].do("sync")
            assert all(result == {"lead": None} for result in pages[0].results.values()), seed
            for page in pages:
                page.close()  # Or the broker would wait for the slow ones as it stops.


run(
    memory_runs_short,
    a_tool_that_forgot_to_sign_in_is_not_told_to_wait,
    an_insert_into_a_string_gets_full_until_there_is_room,
    a_link_in_every_shape_is_removed_when_memory_is_short,
    a_link_is_taken_out_of_the_largest_record,
    a_link_moves_beside_the_last_in_every_list_of_the_largest_record,
    a_link_fills_every_shape_when_memory_is_nearly_short,
    a_link_in_every_shape_is_removed_among_many_subscribers,
    whatever_filled_the_broker_a_removal_goes_through,
)
