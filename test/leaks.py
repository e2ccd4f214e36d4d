#!/usr/bin/env python3
"""Checks that the built broker gives back the memory of what has gone."""
import itertools
import json
import random

from harness import (
    MAX_TEXT,
    Client,
    broker,
    busy_pages,
    numbered_publishes,
    run,
    send_until_full,
    wait_for_shapes,
)


def subscriptions_that_have_ended_leave_room_for_records():
    """Hundreds of shapes read each story for a moment, and one goes on reading it."""
    with broker("64M") as editor:
        stayer, *passers = [Client() for _ in range(4)]
        for story in range(250):
            stayer.subscribe(f"s{story}", f"story{story} {{ a b c d e f g h }}")
            for at, page in enumerate(passers):
                shape = f"story{story} {{ a b c d e f g h x{at}_"
                page.ask_all([f"subscribe s{i} {shape}{i} }}" for i in range(200)])
            for page in passers:
                page.ask_all([f"unsubscribe s{i}" for i in range(200)])
        for i in range(1000):
            editor.publish(f"r{i}", {"body": "x" * MAX_TEXT})


def fields_that_were_removed_leave_room_for_records():
    names = [f"f{i}" for i in range(255)]
    with broker("32M") as editor:
        for i in range(6000):
            editor.publish(f"r{i}", dict.fromkeys(["title", *names], 1))
            editor.publish(f"r{i}", dict.fromkeys(names))


def swell_and_shrink(editor, kind, story, fields):
    """For a moment, the story has many more readers of its fields, watchers of its shapes or fields
    in its tags."""
    crowd = []
    if kind == "fields":
        for value in [{"links": ["a"] * 3}, None]:
            extras = json.dumps({f"f{i}": value for i in range(255)})
            replies = editor.ask_all([f"publish {story}:{i} {extras}" for i in range(50)])
            assert set(replies) == {"ok"}
    elif kind == "watchers":
        crowd = busy_pages(200, 5, lambda i: f"subscribe s{i} {story} {{ {fields} own{i} }}")
    else:
        editor.publish("front", {"lead": {"link": story}})
        unique = itertools.count()
        request = f"subscribe s%d front {{ x%d lead {{ {fields} }} }}"
        crowd = busy_pages(2, 200, lambda i: request % (i, next(unique)))
        if kind == "moved readers":
            editor.publish("front", {"lead": {"link": "elsewhere"}})
    for page in crowd:
        page.close()


def room_after_crowds(seed, crowded):
    """Returns how much fits beside 40 stories and their shapes. Each time, a drawn crowd has come
    and gone at the story whose id begins with `crowded`."""
    rng = random.Random(seed)
    with broker("64M") as editor:
        stayer = Client()
        for at in range(40):
            fields = " ".join(f"f{i}" for i in range(rng.choice([4, 8])))
            for i in range(5):
                stayer.subscribe(f"s{at}_{i}", f"story{at} {{ {fields} own{i} }}")
            editor.ask_all([f'publish story{at}:{i} {{"title":1}}' for i in range(50)])
            kind = rng.choice(["readers", "moved readers", "watchers", "fields"])
            swell_and_shrink(editor, kind, f"{crowded}{at}", fields)
            wait_for_shapes(editor, 5 * (at + 1))

        return send_until_full(editor, numbered_publishes("r", {"body": "x" * MAX_TEXT}), at_once=1)


def what_stays_is_no_larger_for_having_been_crowded():
    """The runtime keeps a few MB after any crowd, so the same ones go to other ids to compare."""
    for seed in range(2):
        apart, crowded = room_after_crowds(seed, "other"), room_after_crowds(seed, "story")
        print(f"  room for {apart} stories, or {crowded} if those that stay were crowded")
        assert crowded >= 0.98 * apart, seed


run(
    subscriptions_that_have_ended_leave_room_for_records,
    fields_that_were_removed_leave_room_for_records,
    what_stays_is_no_larger_for_having_been_crowded,
)
