#!/usr/bin/env python3
"""Runs the built broker at its limits, for what a simulation can't show: real sockets and speed."""
import json
import time
from concurrent.futures import ThreadPoolExecutor

from harness import (
    MAX_TEXT,
    Client,
    apply_operation,
    broker,
    new_editor,
    pages_with_largest_shapes,
    run,
)


def largest_result():
    names = [f"{i:064}" for i in range(249)]
    with broker("256M") as editor:
        for record in "ab":
            for name in names:
                editor.publish(record, {name: record * MAX_TEXT})
        editor.publish("r", {"all": {"links": ["a"] * 1000}})

        page = Client()
        shape = f"r {{ all[499] {{ {names[0]} }} }}"
        page.subscribe("long", shape)
        page.subscribe("wide", f"r {{ all[4] {{ {' '.join(names[1:])} }} }}")
        editor.publish("r", {"all": {"links": ["b".ljust(128, "b")] + ["b"] * 999}})
        page.do("sync")
        assert page.results["long"] == page.query(f"get {shape}")
        assert page.results["wide"]["all"] == [dict.fromkeys(names[1:])] + 3 * [
            dict.fromkeys(names[1:], "b" * MAX_TEXT)
        ]


def many_pages_and_editors():
    shape = "front { lead { title author { name } related[3] { title } } }"

    def edit(story):
        editor = new_editor()
        for i in range(200):
            related = [f"s{(story + step) % 4}" for step in range(i % 5)]
            editor.publish(f"p{story}", {"name": f"Zoë {i}"})
            editor.publish(f"s{story}", {"title": f"{story}/{i}", "related": {"links": related}})
            editor.publish(f"s{story}", {"author": {"link": f"p{i % 4}"}})
            editor.publish("front", {"lead": {"link": f"s{story}"}})

    with broker("256M") as editor:
        pages = [Client() for _ in range(300)]
        for page in pages:
            page.subscribe("box", shape)
        with ThreadPoolExecutor(4) as pool:
            list(pool.map(edit, range(4)))

        fresh = editor.query(f"get {shape}")
        for page in pages:
            page.do("sync")
            assert page.results["box"] == fresh
        stats = editor.query("stats")
        assert stats["shapes"] == 1 and stats["evaluations"] <= 1 + 4 * 200 * 4, stats


def editors_race_to_insert():
    shape = "wire { all[30] { @id } }"

    def insert_all(name):
        editor = new_editor()
        for i in range(100):
            editor.publish("wire", {"all": {"insert": f"{name}{i}", "at": 0}})

    with broker("64M") as editor, ThreadPoolExecutor(4) as pool:
        page = Client()
        page.subscribe("box", shape)
        list(pool.map(insert_all, "abcd"))

        ids = [item["@id"] for item in editor.query("get wire { all[499] { @id } }")["all"]]
        assert len(ids) == 400
        for name in "abcd":
            own = [each for each in ids if each.startswith(name)]
            assert own == [f"{name}{i}" for i in reversed(range(100))]

        page.send("sync")
        while (line := page.lines.readline()) != "ok\n":
            for operation in json.loads(line.removeprefix("update box ")):
                apply_operation(page.results["box"], operation)
                assert len(page.results["box"]["all"]) <= 30
        assert page.results["box"] == editor.query(f"get {shape}")


def the_longest_list_is_reordered_in_every_shape():
    ids = [f"{i:0128}" for i in range(1000)]
    with broker("2G") as editor:
        pages = [Client() for _ in range(10)]
        for i in range(200):
            pages[i // 20].subscribe(f"s{i}", f"r {{ all[498] {{ @id }} own{i} }}")

        for links in [ids, ids[497::-1], ids[0:498:2] + ids[1:498:2], ids[::-1]]:
            started = time.monotonic()
            editor.publish("r", {"all": {"links": links}})
            print(f"  changing 200 lists took {time.monotonic() - started:.2f}s")
            pages[0].do("sync")
            for result in pages[0].results.values():
                assert result["all"] == [{"@id": each} for each in links[:498]]
        for page in pages:
            page.close()


def one_link_moves_a_full_broker(memory="2G", shapes=200):
    with broker(memory) as editor:
        pages = pages_with_largest_shapes(shapes)
        assert Client().ask("subscribe more r { all[499] { x } }").startswith("error full")

        for target in "ab":
            started = time.monotonic()
            editor.publish("r", {"lead": {"link": target * 128}})
            print(f"  moving {shapes} shapes took {time.monotonic() - started:.2f}s")
            assert editor.query("stats")["watched_fields"] == 1 + shapes * 998

        editor.publish("a" * 128, {"0" * 64: "old"})
        editor.publish("b" * 128, {"0" * 63 + "1": "new"})
        for page in pages:
            page.do("sync")
        assert [value for value in pages[0].results["s0"]["lead"].values() if value] == ["new"]


def subscribers_cannot_crowd_out_an_editor():
    one_link_moves_a_full_broker(memory="256M", shapes=26)


def a_link_moves_beside_the_last_in_every_list_of_the_largest_record():
    names, ids = [f"f{i}" for i in range(256)], [f"{i:0128}" for i in range(1000)]
    with broker("64M") as editor:
        for name in names:
            editor.publish("r", {name: {"links": ids}})
        editor.publish("r", dict.fromkeys(names, {"insert": ids[0], "after": ids[-1]}))
        editor.publish("r", dict.fromkeys(names, {"insert": ids[1], "before": ids[0]}))

        # Only the start of a list can be read, so bring the end there.
        for taken in ids[2:-1]:
            editor.publish("r", {names[-1]: {"remove": taken}})
        result = editor.query(f"get r {{ {names[-1]}[9] {{ @id }} }}")
        assert result == {names[-1]: [{"@id": each} for each in [ids[-1], ids[1], ids[0]]]}


run(
    largest_result,
    many_pages_and_editors,
    editors_race_to_insert,
    the_longest_list_is_reordered_in_every_shape,
    one_link_moves_a_full_broker,
    subscribers_cannot_crowd_out_an_editor,
    a_link_moves_beside_the_last_in_every_list_of_the_largest_record,
)
