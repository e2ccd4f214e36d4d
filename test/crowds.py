#!/usr/bin/env python3
"""Whatever a crowd stalls on, a removal goes through, and the pages that keep up are served."""
import contextlib
import json
import random
import resource
import time
from concurrent.futures import ThreadPoolExecutor

from harness import (
    FRONT_BODIES,
    SHORT_OF_MEMORY,
    Client,
    Crowd,
    broker,
    busy_pages,
    fill_memory,
    long_names,
    nearly_fill,
    publish_front_page,
    run,
    wait_for_shapes,
)

LONG_LIST = "list { all[400] { body } }"
BODY = "y" * 15_000


def wide_request(fields):
    return f"get front {{ latest[90] {{ body }} lead {{ {long_names(fields)} }} }}"


# Each client subscribes to the shapes while they're empty, and sends the request when it stalls.
STALLS = {
    "a result": ([], f"get {FRONT_BODIES}"),
    "a wide result": ([], wide_request(150)),
    "the widest result": ([], wide_request(800)),
    "many results": ([], "\n".join(["get s1 { body }"] * 5000)),
    "a snapshot": ([], f"subscribe box {FRONT_BODIES}"),
    "an update": ([LONG_LIST], "sync"),
    "many updates": (["list { first { body } }"] * 30, "sync"),
    "updates for several edits": (["list { label all[400] { body } }"] * 20, "sync"),
}


def subscribe_all(crowd, shapes):
    requests = [f"subscribe {i:064} {shape}" for i, shape in enumerate(shapes)]
    for client in crowd:
        for reply in client.ask_all(requests):
            assert reply.startswith("snapshot"), reply


def publish_large_updates(editor):
    """The second edit follows at once, so a subscriber to `label` has two to catch up on."""
    links = json.dumps({"first": {"link": "story"}, "all": {"links": ["story"] * 400}})
    replies = editor.ask_all([f"publish list {links}", 'publish list {"label":null}'])
    assert replies == ["ok", "ok"], replies


def follow_until_told(page):
    """Reads updates as they come, until one takes the lead or its title away."""
    while (page.results["box"]["lead"] or {}).get("title"):
        page.apply(page.lines.readline())


def first_answer_to_a_newcomer(request):
    """Tries again while the broker is full, since a crowd's memory takes a moment to come back."""
    deadline = time.monotonic() + 10
    while (reply := Client().ask(request)) in ["bye full", SHORT_OF_MEMORY]:
        assert time.monotonic() < deadline, reply
        time.sleep(0.2)
    return reply


def a_removal_goes_through(stall, rng):
    shapes, request = STALLS[stall]
    wide_shapes, comes_early = rng.choice([0, 2, 5]), shapes or rng.choice([False, True])
    with ThreadPoolExecutor(20) as pool, broker("64M") as editor, contextlib.ExitStack() as stack:
        publish_front_page(editor)
        editor.publish("story", {"body": BODY})
        editor.publish("list", {"label": "Latest"})
        pages = [Client() for _ in range(10 + wide_shapes)]
        for page in pages[wide_shapes:]:
            page.subscribe("box", "front { lead { title } }")
        pages[-1].subscribe("large", LONG_LIST)

        slots = 512 - 1 - len(pages)
        if comes_early:
            crowd = stack.enter_context(Crowd(slots))
            subscribe_all(crowd, shapes)
        for i, page in enumerate(pages[:wide_shapes]):
            page.subscribe("box", f"front {{ lead {{ title {long_names(997, i)} }} }}")
        told = [pool.submit(follow_until_told, page) for page in pages]

        nearly_fill(editor, deleted_share=rng.choice([0, 0, 0.5]))
        publish_large_updates(editor)
        if not comes_early:
            crowd = stack.enter_context(Crowd(slots))
        crowd.stall_on(request, rng.choice([0, 0.5, 2]), trickles=rng.choice([False, True]))

        editor.do(rng.choice(["delete front", "delete s0", 'publish front {"lead":null}']))
        for page, reading in zip(pages, told):
            reading.result()
            page.do("sync")
        assert pages[-1].results["large"] == {"all": [{"body": BODY}] * 400}

        stack.close()
        wait_for_shapes(editor, wide_shapes + 2)
        assert first_answer_to_a_newcomer("get s1 { title }") == 'result {"title":"Rain"}'


def whatever_a_crowd_stalls_on_a_removal_goes_through():
    for seed in range(2):
        for stall in STALLS:
            print(f"  {stall}, seed {seed}", flush=True)
            a_removal_goes_through(stall, random.Random(f"{stall} {seed}"))


def no_more_are_cut_off_than_memory_calls_for():
    """About a quarter of the crowd has to go. Each has a shape that ends with it."""
    with broker("64M") as editor:
        editor.publish("story", {"body": BODY})
        pages = Crowd(480)
        for i, page in enumerate(pages):
            page.subscribe("large", LONG_LIST)
            page.subscribe("own", f"page{i} {{ title }}")
        time.sleep(2)  # The runtime reclaims what those requests took.
        nearly_fill(editor)
        publish_large_updates(editor)
        time.sleep(4)
        left = editor.query("stats")["shapes"] - 1
        assert 200 < left < 480, left
        pages.close()


def nobody_is_shut_out_once_a_flood_has_gone():
    """The runtime keeps some memory for each connection that it has had, even one it refused."""
    _, most_files = resource.getrlimit(resource.RLIMIT_NOFILE)
    resource.setrlimit(resource.RLIMIT_NOFILE, (most_files, most_files))
    with broker("64M") as editor:
        publish_front_page(editor)
        pages = busy_pages(200, 1, lambda _: "subscribe box front { lead { title } }")
        fill_memory(editor)
        with Crowd(3000) as crowd:
            crowd.stall_on(f"get {FRONT_BODIES}", 2)
        time.sleep(2)
        assert first_answer_to_a_newcomer("get s1 { title }") == 'result {"title":"Rain"}'
        for page in pages:
            page.do("sync")


run(
    whatever_a_crowd_stalls_on_a_removal_goes_through,
    no_more_are_cut_off_than_memory_calls_for,
    nobody_is_shut_out_once_a_flood_has_gone,
)
