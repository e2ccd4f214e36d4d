#!/usr/bin/env python3
"""Rule 7: a removal goes through on a full broker, however much it changes and whoever stalls.
These are the chosen cases, and removals_drawn.py has the drawn ones."""
import json

from harness import (
    FRONT_BODIES,
    SHORT_OF_MEMORY,
    Client,
    Crowd,
    broker,
    busy_pages,
    fill_memory,
    locate,
    long_names,
    nearly_fill,
    pages_that_show_the_lead,
    pages_with_largest_shapes,
    publish_front_page,
    publish_long_list,
    run,
)

NO_ROOM = "error full the broker has no room for a new shape"


def assert_told(pages, path):
    for page in pages:
        update = page.lines.readline()
        assert update == f'update box [{{"op":"replace","path":"{path}","value":null}}]\n', update
        page.do("sync")


def pages_in_all_the_room(shape):
    """Returns a page for each i, for as long as there's room for shape(i)."""
    pages = []
    while (reply := (page := Client()).ask(f"subscribe box {shape(len(pages))}")) != NO_ROOM:
        page.results["box"] = json.loads(reply.removeprefix("snapshot box "))
        pages.append(page)
    page.close()
    return pages


def as_many_idle_clients_as_fit():
    """They hold memory, but have read all that they were sent, so nobody cuts them off."""
    clients = []
    while (client := Client()).ask("sync") == "ok":
        clients.append(client)
    return clients


def a_link_in_every_shape_is_removed_when_memory_is_short():
    """Even a removal takes memory, to draft the change to every shape that followed the link."""
    for removal in ['publish r {"lead":null}', "delete r"]:
        with broker("256M") as editor:
            pages = pages_with_largest_shapes(26)
            editor.publish("r", {"lead": {"link": "a" * 128}})
            fill_memory(editor)
            editor.do(removal)
            for page in pages:
                page.do("sync")
                assert all(result == {"lead": None} for result in page.results.values())


def a_link_is_taken_out_of_the_largest_record():
    """Its lists take most of the broker's memory, and each is drafted again."""
    names, ids = [f"f{i}" for i in range(256)], [f"{i:0128}" for i in range(1000)]
    with broker("64M") as editor:
        for name in names:
            editor.publish("r", {name: {"links": ids}})
        editor.publish("r", dict.fromkeys(names, {"insert": ids[1], "at": 0}))
        fill_memory(editor)
        editor.publish("r", dict.fromkeys(names, {"remove": ids[0]}))
        for name in names:
            result = editor.query(f"get r {{ {name}[2] {{ @id }} }}")
            assert result == {name: [{"@id": ids[1]}, {"@id": ids[2]}]}


def a_link_in_every_shape_is_removed_among_many_subscribers():
    with broker("64M") as editor:
        pages = pages_with_largest_shapes(5)
        editor.publish("r", {"lead": {"link": "a" * 128}})
        pages += busy_pages(400, 100, lambda i: f"subscribe s{i} story{i} {{ title }}")
        fill_memory(editor)
        editor.do("delete r")
        pages[0].do("sync")
        assert all(result == {"lead": None} for result in pages[0].results.values())


def takedowns_fill_every_shape_and_then_move_all_its_interests():
    """With the longest ids and names, that's the most memory that removals can need."""
    stories = [f"s{i}" for i in range(6)]
    with broker("32M") as editor:
        for story in stories[1:]:
            editor.publish(story, {"lead": {"link": story.ljust(128, "x")}})
        editor.publish("front", {"latest": {"links": stories}})
        pages = pages_in_all_the_room(
            lambda i: f"front {{ latest[1] {{ @id lead {{ {long_names(995, i)} }} }} }}"
        )
        fill_memory(editor)
        idlers = as_many_idle_clients_as_fit()
        for story, following in zip(stories, stories[1:]):
            editor.publish("front", {"latest": {"remove": story}})
            for page in pages:
                page.do("sync")
                [shown] = page.results["box"]["latest"]
                assert shown["@id"] == following and len(shown["lead"]) == 995
        for client in idlers:
            client.close()


def takedowns_change_every_value_at_the_longest_paths():
    """The list links to each story many times, so taking one out changes all of its items."""
    with broker("32M") as editor:
        links = ["a"] * 466 + ["b"] * 466 + ["c"] * 68
        editor.publish("r", {"down": {"links": ["r"]}, "all": {"links": links}})
        pages = pages_in_all_the_room(
            lambda i: f"r {{ own{i} {'down[1] { ' * 30} all[466] {{ @id }} {'} ' * 30}}}"
        )
        fill_memory(editor)
        idlers = as_many_idle_clients_as_fit()
        for story, left in [("a", ["b"] * 466), ("b", ["c"] * 68), ("c", [])]:
            editor.publish("r", {"all": {"remove": story}})
            for page in pages:
                page.do("sync")
                items, _ = locate(page.results["box"], "/down/0" * 30 + "/all/0")
                assert items == [{"@id": each} for each in left]
        for client in idlers:
            client.close()


def a_link_in_every_shape_is_removed_while_strangers_stall():
    with broker("64M") as editor:
        pages = pages_with_largest_shapes(6)
        editor.publish("r", {"lead": {"link": "a" * 128}})
        long_list = publish_long_list(editor)
        strangers = Crowd(50, receive_buffer=None).stall_on(f"get {long_list}")
        editor.do("delete r")
        pages[0].do("sync")
        assert all(result == {"lead": None} for result in pages[0].results.values())
        assert all(stranger.reply().startswith("result") for stranger in strangers)


def take_down_the_lead(removal, deleted_share=0, trickles=False):
    with broker("64M") as editor:
        publish_front_page(editor)
        pages = pages_that_show_the_lead()
        nearly_fill(editor, deleted=0, deleted_share=deleted_share)
        with Crowd(450) as crowd:
            crowd.stall_on(f"get {FRONT_BODIES}", 4, trickles)
            editor.do(removal)
            assert_told(pages, "/lead/title")


def readers_stall_on_a_full_broker():
    take_down_the_lead("delete s0")


def readers_stall_on_a_half_full_broker():
    take_down_the_lead("delete s0", deleted_share=0.5)


def readers_trickle():
    take_down_the_lead('publish s0 {"title":null}', trickles=True)


def take_down_every_shape(request, seconds):
    with broker("64M") as editor:
        publish_front_page(editor)
        pages = pages_that_show_the_lead()
        for i in range(6):
            pages.append(Client())
            pages[-1].subscribe("box", f"front {{ lead {{ {long_names(998, i)} }} }}")
        assert Client().ask("subscribe box r { all[499] { x } }").startswith("error full")
        fill_memory(editor)
        with Crowd(450) as crowd:
            crowd.stall_on(request, seconds)
            editor.do("delete front")
            assert_told(pages, "/lead")


def readers_stall_and_the_removal_touches_every_shape():
    take_down_every_shape(f"get {FRONT_BODIES}", 4)


def the_removal_comes_before_any_reader_has_fallen_behind():
    shape = f"front {{ latest[90] {{ body }} lead {{ {long_names(150)} }} }}"
    take_down_every_shape(f"get {shape}", 0.5)


def a_takedown_brings_another_story_into_view():
    related = [f"story{i}" for i in range(400)]
    with broker("64M") as editor:
        large = publish_long_list(editor, 400)
        editor.publish("front", {"latest": {"links": ["s1", "s2"]}})
        editor.publish("s2", {"related": {"links": related}})
        pages = pages_in_all_the_room(
            lambda i: f"front {{ latest[1] {{ @id related[400] {{ f{i} }} }} }}"
        )
        assert len(pages) == 8
        fill_memory(editor)
        assert editor.ask('publish front {"latest":{"insert":"s3","at":0}}') == SHORT_OF_MEMORY
        with Crowd(450) as crowd:
            crowd.stall_on(f"get {large}", 2)
            editor.publish("front", {"latest": {"remove": "s1"}})
            for i, page in enumerate(pages):
                story = {"@id": "s2", "related": [{f"f{i}": None}] * 400}
                assert json.loads(page.lines.readline().removeprefix("update box ")) == [
                    {"op": "remove", "path": "/latest/0"},
                    {"op": "add", "path": "/latest/0", "value": story},
                ]
                page.send("sync")
                assert page.lines.readline() == "ok\n"


run(
    a_link_in_every_shape_is_removed_when_memory_is_short,
    a_link_is_taken_out_of_the_largest_record,
    a_link_in_every_shape_is_removed_among_many_subscribers,
    takedowns_fill_every_shape_and_then_move_all_its_interests,
    takedowns_change_every_value_at_the_longest_paths,
    a_link_in_every_shape_is_removed_while_strangers_stall,
    readers_stall_on_a_full_broker,
    readers_stall_on_a_half_full_broker,
    readers_trickle,
    readers_stall_and_the_removal_touches_every_shape,
    the_removal_comes_before_any_reader_has_fallen_behind,
    a_takedown_brings_another_story_into_view,
)
