#!/usr/bin/env python3
"""What a broker that's full refuses, what it still does, and what waits for room."""
import json
from concurrent.futures import ThreadPoolExecutor, wait

from harness import (
    LONG_STORY,
    MAX_TEXT,
    SHORT_OF_MEMORY,
    TOKEN,
    Client,
    broker,
    do_all,
    fill_memory,
    headlines_from,
    new_editor,
    pages_with_largest_shapes,
    run,
    send_until_full,
    update_line,
    within_a_second,
)


def memory_runs_short():
    with broker("64M") as editor:
        page = Client()
        page.subscribe("box", "r0 { body }")
        page.subscribe("title", "r0 { title }")
        fill_memory(editor)

        # Whatever adds is refused, even a shape that's open or a publish that also removes.
        assert page.ask("subscribe new r1 { title }") == SHORT_OF_MEMORY
        assert page.ask("subscribe shared r0 { title }") == SHORT_OF_MEMORY
        assert editor.ask('publish r0 {"body":null,"title":"Sun"}') == SHORT_OF_MEMORY
        page.do("sync")
        assert page.results == {"box": {"body": "x" * MAX_TEXT}, "title": {"title": "Rain"}}

        # Reading and removing go on.
        assert page.query("get r1 { title }") == {"title": "Rain"}
        editor.publish("r0", {"title": None})
        page.do("sync")
        assert page.results["title"] == {"title": None}
        page.do("unsubscribe title")

        for i in range(500):
            editor.do(f"delete r{i}")
        editor.publish("r0", {"body": "short"})
        page.do("sync")
        assert page.results["box"] == {"body": "short"}
        page.subscribe("new", "r1 { title }")


def a_tool_that_forgot_to_sign_in_is_not_told_to_wait():
    with broker("64M") as editor:
        editor.publish("s1", {"title": "Rain"})
        fill_memory(editor)
        tool = Client()
        reply = tool.ask('publish s1 {"title":"x"}')
        assert reply.startswith("error not_an_editor "), reply
        tool.do(f"editor {TOKEN}")
        assert tool.ask('publish s1 {"title":"x"}') == SHORT_OF_MEMORY
        assert tool.query("get s1 { title }") == {"title": "Rain"}


def an_insert_into_a_string_gets_full_until_there_is_room():
    insert = 'publish s0 {"title":{"insert":"x","at":0}}'
    with broker("64M") as editor:
        send_until_full(editor, headlines_from(0))
        assert editor.ask(insert) == SHORT_OF_MEMORY
        do_all(editor, [f"delete s{number}" for number in range(1, 20_001)])
        reply = editor.ask(insert)
        assert reply == "error not_a_list title: a link can only be inserted into a list", reply


def a_link_fills_every_shape_when_memory_is_nearly_short():
    with broker("64M") as editor:
        pages = pages_with_largest_shapes(6)
        fill_memory(editor)
        link = json.dumps({"lead": {"link": "a" * 128}})
        deleted = 0
        while (reply := editor.ask(f"publish r {link}")) == SHORT_OF_MEMORY:
            editor.do(f"delete r{deleted}")
            deleted += 1
        assert reply == "ok", reply
        pages[0].do("sync")
        assert all(len(result["lead"]) == 998 for result in pages[0].results.values())


def an_editor_who_waits_for_tidying_is_still_sent_updates():
    """A removal goes ahead meanwhile, and tidying itself sends nothing and counts no evaluation."""
    with ThreadPoolExecutor(1) as pool, broker("64M") as editor:
        waiter, page = new_editor(), Client()
        waiter.subscribe("own", "s0 { title }")
        page.subscribe("box", "s10 { title }")
        count = send_until_full(editor, headlines_from(0))
        do_all(editor, [f"delete s{number}" for number in range(count) if number % 10])
        for client, name, number in [(waiter, "own", 0), (page, "box", 10)]:
            title = f"Headline number {number} of the day"
            assert client.lines.readline().encode() == update_line(name, "/title", title)
        assert editor.query("stats")["evaluations"] == 4

        has_waited = False
        for i in range(1000):
            waiter.send(f"publish long{i} {json.dumps(LONG_STORY)}\nget long{i} {{ @id }}")
            line = pool.submit(waiter.lines.readline)
            if not has_waited and wait([line], timeout=0.5).not_done:
                has_waited = True
                with within_a_second():
                    editor.do("delete s0")
                assert line.result().encode() == update_line("own", "/title", None)
                line = pool.submit(waiter.lines.readline)
            assert line.result() == "ok\n"
            assert waiter.lines.readline() == f'result {{"@id":"long{i}"}}\n'

        assert has_waited
        page.send("sync")
        assert page.lines.readline() == "ok\n"
        assert editor.query("stats")["evaluations"] == 5


run(
    memory_runs_short,
    a_tool_that_forgot_to_sign_in_is_not_told_to_wait,
    an_insert_into_a_string_gets_full_until_there_is_room,
    a_link_fills_every_shape_when_memory_is_nearly_short,
    an_editor_who_waits_for_tidying_is_still_sent_updates,
)
