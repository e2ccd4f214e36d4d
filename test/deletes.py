#!/usr/bin/env python3
"""Rule 12: deleting records gives their room back, however they were scattered."""
import json
import random
from functools import partial

from harness import (
    LONG_STORY,
    Client,
    broker,
    do_all,
    headline,
    headlines_from,
    numbered_publishes,
    run,
    send_until_full,
    side_by_side,
)


def long_stories_that_fit(editor):
    return send_until_full(editor, numbered_publishes("long", LONG_STORY))


def thin_out_a_full_broker(letters, kept_one_in):
    with broker("64M") as editor:
        count = send_until_full(editor, headlines_from(0, letters))
        deletes = [f"delete s{number}" for number in range(count) if number % kept_one_in]
        do_all(editor, deletes)

        editor.do('publish s0 {"title":"Fix"}')
        editor.do(headline(1, letters))
        assert Client().ask("subscribe a s0 { title }") == 'snapshot a {"title":"Fix"}'
        assert editor.query("get s10 { title }") == {"title": "Headline number 10 of the day"}
        refilled = send_until_full(editor, headlines_from(count, letters))
        print(f"  {len(deletes)} of {count} were deleted, and {refilled} more fitted")
        assert refilled >= len(deletes) / 2


def nine_headlines_in_ten_are_deleted():
    thin_out_a_full_broker(0, 10)


def every_other_longer_story_is_deleted():
    for letters in [1000, 3000]:
        thin_out_a_full_broker(letters, 2)


def headlines_make_way_for_long_stories_on_a_broker_that_never_filled():
    with broker("64M") as editor:
        do_all(editor, [headline(number) for number in range(100_000)])
        do_all(editor, [f"delete s{number}" for number in range(100_000) if number % 10])
        fitted = long_stories_that_fit(editor)
        print(f"  {fitted} fitted")
        assert fitted >= 1000


def a_few_deletes_make_room_for_more_of_their_kind():
    """Even when they're too few for tidying to help, and long stories have taken what they can."""
    for step in [100, 12]:
        with broker("64M") as editor:
            count = send_until_full(editor, headlines_from(0))
            deletes = [f"delete s{number}" for number in range(0, count, step)]
            do_all(editor, deletes)
            long_stories = long_stories_that_fit(editor)
            again = send_until_full(editor, headlines_from(count))
            print(f"  {len(deletes)} made way for {long_stories} long stories and {again} more")
            assert long_stories * 16_384 + again * 400 >= len(deletes) * 400 * 0.75


def draw_story(rng, lengths):
    related = [f"s{rng.randrange(1000)}" for _ in range(rng.choice([0, 0, 5]))]
    return {"title": "t" * rng.randrange(1, rng.choice(lengths)), "related": {"links": related}}


def publishes(stories):
    return [f"publish {name} {json.dumps(fields)}" for name, fields in stories]


def follow(page, name):
    page.subscribe(name, f"{name} {{ title related[2] {{ @id }} }}")


def room_left(editor, page, stories):
    """Returns how many long stories fit, and checks that making room for them changed nothing."""
    room = long_stories_that_fit(editor)
    page.send("sync")
    assert page.lines.readline() == "ok\n"
    for name in list(stories)[::100]:
        assert editor.query(f"get {name} {{ title }}") == {"title": stories[name]["title"]}
    return room


def compare_with_a_broker_that_only_had_the_rest(seed, lengths):
    """A broker with a drawn past has about the room of one that only ever had what's left. Pages
    subscribed as it filled, and corrections have moved the stories about in memory."""
    rng = random.Random(seed)
    count = 22_000_000 // (600 + sum(lengths) // len(lengths) // 2)
    stories = {f"s{i}": draw_story(rng, lengths) for i in range(count)}
    names = list(stories)
    shown = rng.sample(names, rng.choice([0, 200]))
    gone = list(set(rng.sample(names, int(count * rng.choice([0.3, 0.6, 0.95])))) - set(shown))
    gone.sort()
    rng.shuffle(gone)

    with broker("64M") as editor:
        page = Client()
        for at in range(0, count, 100):
            batch = names[at : at + 100]
            do_all(editor, publishes((name, stories[name]) for name in batch))
            for name in sorted(set(batch).intersection(shown)):
                follow(page, name)
        corrected = rng.sample(names, rng.choice([0, count]))
        stories.update((name, draw_story(rng, lengths)) for name in corrected)
        do_all(editor, publishes((name, stories[name]) for name in corrected))
        do_all(editor, [f"delete {name}" for name in gone])
        for name in gone:
            del stories[name]
        page.do("sync")
        room = room_left(editor, page, stories)

    with broker("64M") as editor:
        page = Client()
        do_all(editor, publishes(stories.items()))
        for name in shown:
            follow(page, name)
        best = room_left(editor, page, stories)

    print(f"  {len(gone)} of {count} went, which left room for {room}, against {best}")
    assert (best - room) * 16_384 <= 50 * len(gone) + 0.08 * (64 << 20), seed


def whichever_records_go_their_room_comes_back():
    mixed = [30] * 30 + [16_000]
    lengths = [[30], [30], [300], [300], [2000], [6000], [12_000], mixed, mixed]
    check = compare_with_a_broker_that_only_had_the_rest
    side_by_side(partial(check, seed, each) for seed, each in enumerate(lengths))


run(
    nine_headlines_in_ten_are_deleted,
    every_other_longer_story_is_deleted,
    headlines_make_way_for_long_stories_on_a_broker_that_never_filled,
    a_few_deletes_make_room_for_more_of_their_kind,
    whichever_records_go_their_room_comes_back,
)
