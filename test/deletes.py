#!/usr/bin/env python3
"""Deletes scattered records from the built broker, to see that their room comes back."""
import itertools
import json

from harness import Client, broker, do_all, headline, run, send_until_full

LONG_STORY = json.dumps({"body": "x" * 15_000})


def headlines_from(first, letters):
    return (headline(number, letters) for number in itertools.count(first))


def long_stories_that_fit(editor):
    return send_until_full(editor, (f"publish long{i} {LONG_STORY}" for i in itertools.count()))


def thin_out_a_full_broker(letters, kept_one_in):
    with broker("64M") as editor:
        count = send_until_full(editor, headlines_from(0, letters))
        deletes = [f"delete s{number}" for number in range(count) if number % kept_one_in]
        do_all(editor, deletes)

        editor.do('publish s0 {"title":"Fix"}')
        editor.do(headline(1, letters))
        assert Client().ask("subscribe a s0 { title }") == 'snapshot a {"title":"Fix"}'
        assert editor.query("get s10 { title }") == {"title": "Headline number 10 of the day"}
        refilled = send_until_full(editor, headlines_from(count, letters))
        print(f"  {len(deletes)} of {count} were deleted, and {refilled} more fitted")
        assert refilled >= len(deletes) / 2


def nine_headlines_in_ten_are_deleted():
    thin_out_a_full_broker(0, 10)


def every_other_longer_story_is_deleted():
    for letters in [1000, 3000]:
        thin_out_a_full_broker(letters, 2)


def headlines_make_way_for_long_stories_on_a_broker_that_never_filled():
    with broker("64M") as editor:
        do_all(editor, [headline(number) for number in range(100_000)])
        do_all(editor, [f"delete s{number}" for number in range(100_000) if number % 10])
        fitted = long_stories_that_fit(editor)
        print(f"  {fitted} fitted")
        assert fitted >= 1000


run(
    nine_headlines_in_ten_are_deleted,
    every_other_longer_story_is_deleted,
    headlines_make_way_for_long_stories_on_a_broker_that_never_filled,
)
