#!/usr/bin/env python3
"""Rule 7: a removal goes through, whatever filled the broker and whatever a crowd stalls on.
These cases are drawn, and removals.py has the chosen ones."""
import contextlib
import random
from concurrent.futures import ThreadPoolExecutor

from harness import (
    FRONT_BODIES,
    LIST_BODIES,
    LONG_STORY,
    Client,
    Crowd,
    broker,
    busy_pages,
    fill_memory,
    first_answer_to_a_newcomer,
    long_names,
    nearly_fill,
    pages_with_largest_shapes,
    publish_front_page,
    publish_large_updates,
    publish_long_list,
    run,
    wait_for_shapes,
)


def wide_request(fields):
    return f"get front {{ latest[90] {{ body }} lead {{ {long_names(fields)} }} }}"


# Each client subscribes to the shapes while they're empty, and sends the request when it stalls.
STALLS = {
    "a result": ([], f"get {FRONT_BODIES}"),
    "a wide result": ([], wide_request(150)),
    "the widest result": ([], wide_request(800)),
    "many results": ([], "\n".join(["get s1 { body }"] * 5000)),
    "a snapshot": ([], f"subscribe box {FRONT_BODIES}"),
    "an update": ([LIST_BODIES], "sync"),
    "many updates": (["list { first { body } }"] * 30, "sync"),
    "updates for several edits": (["list { label all[400] { body } }"] * 20, "sync"),
}


def subscribe_all(crowd, shapes):
    requests = [f"subscribe {i:064} {shape}" for i, shape in enumerate(shapes)]
    for client in crowd:
        for reply in client.ask_all(requests):
            assert reply.startswith("snapshot"), reply


def follow_until_told(page):
    """Reads updates as they come, until one takes the lead or its title away."""
    while (page.results["box"]["lead"] or {}).get("title"):
        page.apply(page.lines.readline())


def a_removal_goes_through(stall, rng):
    shapes, request = STALLS[stall]
    wide_shapes, comes_early = rng.choice([0, 2, 5]), shapes or rng.choice([False, True])
    with ThreadPoolExecutor(20) as pool, broker("64M") as editor, contextlib.ExitStack() as stack:
        publish_front_page(editor)
        editor.publish("story", LONG_STORY)
        editor.publish("list", {"label": "Latest"})
        pages = [Client() for _ in range(10 + wide_shapes)]
        for page in pages[wide_shapes:]:
            page.subscribe("box", "front { lead { title } }")
        pages[-1].subscribe("large", LIST_BODIES)

        slots = 512 - 1 - len(pages)
        if comes_early:
            crowd = stack.enter_context(Crowd(slots))
            subscribe_all(crowd, shapes)
        for i, page in enumerate(pages[:wide_shapes]):
            page.subscribe("box", f"front {{ lead {{ title {long_names(997, i)} }} }}")
        told = [pool.submit(follow_until_told, page) for page in pages]

        nearly_fill(editor, deleted_share=rng.choice([0, 0, 0.5]))
        publish_large_updates(editor)
        if not comes_early:
            crowd = stack.enter_context(Crowd(slots))
        crowd.stall_on(request, rng.choice([0, 0.5, 2]), trickles=rng.choice([False, True]))

        editor.do(rng.choice(["delete front", "delete s0", 'publish front {"lead":null}']))
        for page, reading in zip(pages, told):
            reading.result()
            page.do("sync")
        assert pages[-1].results["large"] == {"all": [LONG_STORY] * 400}

        stack.close()
        wait_for_shapes(editor, wide_shapes + 2)
        assert first_answer_to_a_newcomer("get s1 { title }") == 'result {"title":"Rain"}'


def whatever_a_crowd_stalls_on_a_removal_goes_through():
    for seed in range(2):
        for stall in STALLS:
            print(f"  {stall}, seed {seed}", flush=True)
            a_removal_goes_through(stall, random.Random(f"{stall} {seed}"))


def whatever_filled_the_broker_a_removal_goes_through():
    """Records fill what drawn crowds of subscribers and of slow readers have left."""
    for seed in range(6):
        rng = random.Random(seed)
        name_size, distinct = rng.choice([3, 64]), rng.choice([1, 256])
        with broker("64M") as editor:
            pages = pages_with_largest_shapes(5)
            editor.publish("r", {"lead": {"link": "a" * 128}})
            long_list = publish_long_list(editor, 499)
            pages += busy_pages(
                rng.choice([30, 250]),
                rng.choice([1, 100, 256]),
                lambda i: f"subscribe {i:0{name_size}} story{i % distinct} {{ title }}",
            )
            pages += Crowd(rng.choice([0, 100]), receive_buffer=None).stall_on(f"get {long_list}")
            fill_memory(editor)
            editor.do(rng.choice(["delete r", 'publish r {"lead":null}']))
            pages[0].do("sync")
            assert all(result == {"lead": None} for result in pages[0].results.values()), seed
            for page in pages:
                page.close()  # Or the broker would wait for the slow ones as it stops.


run(
    whatever_a_crowd_stalls_on_a_removal_goes_through,
    whatever_filled_the_broker_a_removal_goes_through,
)
