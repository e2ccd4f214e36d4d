#!/usr/bin/env python3
"""Runs the built broker at its limits, for what a simulation can't show: real sockets and speed."""
import socket
import time
from concurrent.futures import ThreadPoolExecutor

from harness import MAX_TEXT, Client, broker, new_editor, pages_with_largest_shapes, run


def largest_result():
    names = [f"{i:064}" for i in range(249)]
    with broker("256M") as editor:
        for record in "ab":
            for name in names:
                editor.publish(record, {name: record * MAX_TEXT})
        editor.publish("r", {"all": {"links": ["a"] * 1000}})

        page = Client()
        shape = f"r {{ all[499] {{ {names[0]} }} }}"
        page.subscribe("long", shape)
        page.subscribe("wide", f"r {{ all[4] {{ {' '.join(names[1:])} }} }}")
        editor.publish("r", {"all": {"links": ["b".ljust(128, "b")] + ["b"] * 999}})
        page.do("sync")
        assert page.results["long"] == page.query(f"get {shape}")
        assert page.results["wide"]["all"] == [dict.fromkeys(names[1:])] + 3 * [
            dict.fromkeys(names[1:], "b" * MAX_TEXT)
        ]


def many_pages_and_editors():
    shape = "front { lead { title author { name } related[3] { title } } }"

    def edit(story):
        editor = new_editor()
        for i in range(200):
            related = [f"s{(story + step) % 4}" for step in range(i % 5)]
            editor.publish(f"p{story}", {"name": f"Zoë {i}"})
            editor.publish(f"s{story}", {"title": f"{story}/{i}", "related": {"links": related}})
            editor.publish(f"s{story}", {"author": {"link": f"p{i % 4}"}})
            editor.publish("front", {"lead": {"link": f"s{story}"}})

    with broker("256M") as editor:
        pages = [Client() for _ in range(300)]
        for page in pages:
            page.subscribe("box", shape)
        with ThreadPoolExecutor(4) as pool:
            list(pool.map(edit, range(4)))

        fresh = editor.query(f"get {shape}")
        for page in pages:
            page.do("sync")
            assert page.results["box"] == fresh
        stats = editor.query("stats")
        assert stats["shapes"] == 1 and stats["evaluations"] <= 1 + 4 * 200 * 4, stats


def one_link_moves_a_full_broker(memory="2G", shapes=200):
    with broker(memory) as editor:
        pages = pages_with_largest_shapes(shapes)
        assert Client().ask("subscribe more r { all[499] { x } }").startswith("error full")

        for target in "ab":
            started = time.monotonic()
            editor.publish("r", {"lead": {"link": target * 128}})
            print(f"  moving {shapes} shapes took {time.monotonic() - started:.2f}s")
            assert editor.query("stats")["watched_fields"] == 1 + shapes * 998

        editor.publish("a" * 128, {"0" * 64: "old"})
        editor.publish("b" * 128, {"0" * 63 + "1": "new"})
        for page in pages:
            page.do("sync")
        assert [value for value in pages[0].results["s0"]["lead"].values() if value] == ["new"]


def subscribers_cannot_crowd_out_an_editor():
    one_link_moves_a_full_broker(memory="256M", shapes=26)


def a_page_closes_its_sending_side():
    with broker("64M") as editor:
        page = Client()
        page.subscribe("box", "r { x }")
        page.socket.shutdown(socket.SHUT_WR)
        assert page.lines.read() == ""
        assert editor.query("stats")["shapes"] == 0


run(
    largest_result,
    many_pages_and_editors,
    one_link_moves_a_full_broker,
    subscribers_cannot_crowd_out_an_editor,
    a_page_closes_its_sending_side,
)
