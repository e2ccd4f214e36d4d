#!/usr/bin/env python3
"""A shape closes when its last subscriber has left, however it left and however short memory is."""
import contextlib
import random
import socket

from harness import (
    Client,
    Crowd,
    broker,
    fill_memory,
    long_names,
    new_editor,
    pages_with_largest_shapes,
    run,
    wait_for_shapes,
)


def a_page_closes_its_sending_side():
    with broker("64M") as editor:
        page = Client()
        page.subscribe("box", "r { x }")
        page.socket.shutdown(socket.SHUT_WR)
        assert page.lines.read() == ""
        assert editor.query("stats")["shapes"] == 0


def leave_while_a_crowd_has_all_the_memory(editor, leave):
    """Fills the broker, and takes what's left for several seconds. Only editors can, since their
    requests don't wait for memory. Returns how many shapes were still open just after the call of
    `leave`."""
    crowd = Crowd(480, receive_buffer=None, connect=new_editor)
    fill_memory(editor)

    def keep_busy(seconds):
        for _ in range(int(seconds * 4)):
            crowd.stall_on(f"get r {{ {long_names(200)} }}", 0.25)

    keep_busy(1)
    leave()
    keep_busy(0.5)
    still_open = editor.query("stats")["shapes"]
    keep_busy(5.5)
    crowd.close()
    return still_open


def repeat_until_shapes_had_to_wait(scenario):
    """Closing a shape only fails from 7/8 of the limit, and a run that stays below that shows
    nothing. The crowd gets there while the shapes' sizes add up to 5,000 or less. A full broker
    keeps too much free for more than that."""
    assert any(scenario() for _ in range(4)), "there was always memory to close a shape"


def a_page_leaves_while_a_crowd_has_all_the_memory():
    def scenario():
        with broker("64M") as editor:
            pages = pages_with_largest_shapes(5)
            editor.publish("r", {"lead": {"link": "a" * 128}})
            still_open = leave_while_a_crowd_has_all_the_memory(editor, pages[0].close)
            wait_for_shapes(editor, 0)
            return still_open == 5

    repeat_until_shapes_had_to_wait(scenario)


def pages_leave_in_every_way(connect):
    """Two pages go in each way. They have a large shape that's only theirs, so that one of them has
    to close it, and draw small ones that they share with the others."""
    ways_to_go = [
        Client.close,
        lambda page: page.socket.shutdown(socket.SHUT_WR),
        lambda page: page.send("nonsense"),
        lambda page: page.send("unsubscribe s0\nunsubscribe s1\nunsubscribe s2"),
        # It runs out of memory, or else its next line closes the connection.
        lambda page: page.send(f"get r {{ {' '.join(f'f{i}' for i in range(30_000))} }}\n"),
    ]
    rng = random.Random(0)
    sizes = [1, 10, 100] + [900] * 5
    shapes = [f"r {{ lead {{ {long_names(size, i)} }} }}" for i, size in enumerate(sizes)]
    small, large = shapes[:3], shapes[3:]
    with broker("64M") as editor:
        stayer = Client()
        stayer.subscribe("box", shapes[1])
        pages = []
        for go, own in list(zip(ways_to_go, large)) * 2:
            page = connect()
            for i, shape in enumerate(rng.sample(small, 2) + [own]):
                page.subscribe(f"s{i}", shape)
            pages.append((page, go))
        editor.publish("r", {"lead": {"link": "a" * 128}})

        def leave():
            for page, go in pages:
                with contextlib.suppress(ConnectionResetError):  # That's a way to go too.
                    go(page)

        still_open = leave_while_a_crowd_has_all_the_memory(editor, leave)
        assert wait_for_shapes(editor, 1)["watched_fields"] == 1 + sizes[1]
        stayer.do("unsubscribe box")
        return still_open > len(large)


def only_the_shapes_of_those_who_stay_are_left():
    """A stranger's last request waits until there's memory, and an editor's doesn't."""
    for connect in [Client, new_editor]:
        repeat_until_shapes_had_to_wait(lambda: pages_leave_in_every_way(connect))


run(
    a_page_closes_its_sending_side,
    a_page_leaves_while_a_crowd_has_all_the_memory,
    only_the_shapes_of_those_who_stay_are_left,
)
