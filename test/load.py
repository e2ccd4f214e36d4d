#!/usr/bin/env python3
"""Runs the built broker at its limits, for what a simulation can't show: real sockets, speed and
memory. It's also a client with a JSON parser that isn't the broker's."""
import contextlib
import itertools
import json
import os
import random
import socket
import subprocess
import time
from concurrent.futures import ThreadPoolExecutor

PORT = int(os.environ["PORT"])
TOKEN = os.urandom(16).hex()
MAX_TEXT = 16 * 1024 - 2  # The quotes count too.
SHORT_OF_MEMORY = "error full the broker is short of memory"


class Client:
    def __init__(self):
        self.socket = socket.create_connection(("127.0.0.1", PORT), timeout=60)
        self.lines = self.socket.makefile("r", encoding="utf-8")
        self.results = {}

    def send(self, request):
        self.socket.sendall(request.encode() + b"\n")

    def ask(self, request):
        self.send(request)
        return self.reply()

    def reply(self):
        """Returns the next reply, having applied the updates that came before it."""
        while (line := self.lines.readline()).startswith("update "):
            _, name, patch = line.split(" ", 2)
            for operation in json.loads(patch):
                replace(self.results[name], operation["path"], operation["value"])
        return line.rstrip("\n")

    def close(self):
        self.lines.close()
        self.socket.close()

    def ask_all(self, requests):
        self.send("\n".join(requests))
        return [self.reply() for _ in requests]

    def do(self, request):
        reply = self.ask(request)
        assert reply == "ok", reply

    def publish(self, record, fields):
        self.do(f"publish {record} {json.dumps(fields)}")

    def subscribe(self, name, shape):
        kind, _, result = self.ask(f"subscribe {name} {shape}").split(" ", 2)
        assert kind == "snapshot", result
        self.results[name] = json.loads(result)

    def query(self, request):
        return json.loads(self.ask(request).split(" ", 1)[1])


def replace(place, pointer, value):
    for step in pointer.split("/")[1:]:
        parent, key = place, int(step) if isinstance(place, list) else step
        place = parent[key]
    assert place != value
    parent[key] = value


@contextlib.contextmanager
def broker(memory):
    """Starts a broker, and yields a client who has signed in as an editor."""
    server = subprocess.Popen(
        [os.environ["PROGRAM"], "--listen", f"127.0.0.1:{PORT}"],
        env={**os.environ, "EDITOR_TOKENS": f"desk:{TOKEN}", "STET_MEMORY": memory},
        stdout=subprocess.PIPE,
    )
    try:
        assert server.stdout.readline().startswith(b"listening")
        yield new_editor()
        server.terminate()
        assert server.wait(10) == 0
    finally:
        server.kill()


def new_editor():
    editor = Client()
    editor.do(f"editor {TOKEN}")
    return editor


def largest_result():
    names = [f"{i:064}" for i in range(249)]
    with broker("256M") as editor:
        for record in "ab":
            for name in names:
                editor.publish(record, {name: record * MAX_TEXT})
        editor.publish("r", {"all": {"links": ["a"] * 1000}})

        page = Client()
        shape = f"r {{ all[499] {{ {names[0]} }} }}"
        page.subscribe("long", shape)
        page.subscribe("wide", f"r {{ all[4] {{ {' '.join(names[1:])} }} }}")
        editor.publish("r", {"all": {"links": ["b".ljust(128, "b")] + ["b"] * 999}})
        page.do("sync")
        assert page.results["long"] == page.query(f"get {shape}")
        assert page.results["wide"]["all"] == [dict.fromkeys(names[1:])] + 3 * [
            dict.fromkeys(names[1:], "b" * MAX_TEXT)
        ]


def many_pages_and_editors():
    shape = "front { lead { title author { name } related[3] { title } } }"

    def edit(story):
        editor = new_editor()
        for i in range(200):
            related = [f"s{(story + step) % 4}" for step in range(i % 5)]
            editor.publish(f"p{story}", {"name": f"Zoë {i}"})
            editor.publish(f"s{story}", {"title": f"{story}/{i}", "related": {"links": related}})
            editor.publish(f"s{story}", {"author": {"link": f"p{i % 4}"}})
            editor.publish("front", {"lead": {"link": f"s{story}"}})

    with broker("256M") as editor:
        pages = [Client() for _ in range(300)]
        for page in pages:
            page.subscribe("box", shape)
        with ThreadPoolExecutor(4) as pool:
            list(pool.map(edit, range(4)))

        fresh = editor.query(f"get {shape}")
        for page in pages:
            page.do("sync")
            assert page.results["box"] == fresh
        stats = editor.query("stats")
        assert stats["shapes"] == 1 and stats["evaluations"] <= 1 + 4 * 200 * 4, stats


def pages_with_largest_shapes(shapes):
    """Each shape is as large as it can be, with long names that no other shape has."""
    pages = [Client() for _ in range(10)]
    for i in range(shapes):
        names = " ".join(f"{i:032}{field:032}" for field in range(998))
        pages[i // 20].subscribe(f"s{i}", f"r {{ lead {{ {names} }} }}")
    return pages


def one_link_moves_a_full_broker(memory="2G", shapes=200):
    with broker(memory) as editor:
        pages = pages_with_largest_shapes(shapes)
        assert Client().ask("subscribe more r { all[499] { x } }").startswith("error full")

        for target in "ab":
            started = time.monotonic()
            editor.publish("r", {"lead": {"link": target * 128}})
            print(f"  moving {shapes} shapes took {time.monotonic() - started:.2f}s")
            assert editor.query("stats")["watched_fields"] == 1 + shapes * 998

        editor.publish("a" * 128, {"0" * 64: "old"})
        editor.publish("b" * 128, {"0" * 63 + "1": "new"})
        for page in pages:
            page.do("sync")
        assert [value for value in pages[0].results["s0"]["lead"].values() if value] == ["new"]


def subscribers_cannot_crowd_out_an_editor():
    one_link_moves_a_full_broker(memory="256M", shapes=26)


def a_page_closes_its_sending_side():
    with broker("64M") as editor:
        page = Client()
        page.subscribe("box", "r { x }")
        page.socket.shutdown(socket.SHUT_WR)
        assert page.lines.read() == ""
        assert editor.query("stats")["shapes"] == 0


def fill_memory(editor):
    """A large publish can be refused while there's still room for a small one, so both are sent."""
    stories = {"body": "x" * MAX_TEXT, "title": "Rain"}
    for prefix, fields in [("r", stories), ("small", {"next": {"link": "r0"}})]:
        replies = (editor.ask(f"publish {prefix}{i} {json.dumps(fields)}") for i in range(100_000))
        assert next(reply for reply in replies if reply != "ok") == SHORT_OF_MEMORY


def memory_runs_short():
    with broker("64M") as editor:
        page = Client()
        page.subscribe("box", "r0 { body }")
        page.subscribe("title", "r0 { title }")
        fill_memory(editor)

        # Whatever adds is refused, even a shape that's open or a publish that also removes.
        assert page.ask("subscribe new r1 { title }") == SHORT_OF_MEMORY
        assert page.ask("subscribe shared r0 { title }") == SHORT_OF_MEMORY
        assert editor.ask('publish r0 {"body":null,"title":"Sun"}') == SHORT_OF_MEMORY
        page.do("sync")
        assert page.results == {"box": {"body": "x" * MAX_TEXT}, "title": {"title": "Rain"}}

        # Reading and removing go on.
        assert page.query("get r1 { title }") == {"title": "Rain"}
        editor.publish("r0", {"title": None})
        page.do("sync")
        assert page.results["title"] == {"title": None}
        page.do("unsubscribe title")

        for i in range(500):
            editor.do(f"delete r{i}")
        editor.publish("r0", {"body": "short"})
        page.do("sync")
        assert page.results["box"] == {"body": "short"}
        page.subscribe("new", "r1 { title }")


def a_link_in_every_shape_is_removed_when_memory_is_short():
    """Even a removal takes memory, to draft the change to every shape that followed the link."""
    for removal in ['publish r {"lead":null}', "delete r"]:
        with broker("256M") as editor:
            pages = pages_with_largest_shapes(26)
            editor.publish("r", {"lead": {"link": "a" * 128}})
            fill_memory(editor)
            editor.do(removal)
            for page in pages:
                page.do("sync")
                assert all(result == {"lead": None} for result in page.results.values())


def a_link_fills_every_shape_when_memory_is_nearly_short():
    with broker("64M") as editor:
        pages = pages_with_largest_shapes(6)
        fill_memory(editor)
        link = json.dumps({"lead": {"link": "a" * 128}})
        deleted = 0
        while (reply := editor.ask(f"publish r {link}")) == SHORT_OF_MEMORY:
            editor.do(f"delete r{deleted}")
            deleted += 1
        assert reply == "ok", reply
        pages[0].do("sync")
        assert all(len(result["lead"]) == 998 for result in pages[0].results.values())


def publish_long_list(editor, items=125):
    """Returns a shape whose result is 16 KB for each item."""
    editor.publish("story", {"body": "x" * MAX_TEXT})
    editor.publish("list", {"all": {"links": ["story"] * items}})
    return f"list {{ all[{items}] {{ body }} }}"


def stalled_clients(count, request):
    """Each has sent the request, and isn't reading the reply."""
    clients = [Client() for _ in range(count)]
    for client in clients:
        client.send(request)
    time.sleep(0.2)
    return clients


def a_link_in_every_shape_is_removed_while_strangers_stall():
    with broker("64M") as editor:
        pages = pages_with_largest_shapes(6)
        editor.publish("r", {"lead": {"link": "a" * 128}})
        strangers = stalled_clients(50, f"get {publish_long_list(editor)}")
        editor.do("delete r")
        pages[0].do("sync")
        assert all(result == {"lead": None} for result in pages[0].results.values())
        assert all(stranger.reply().startswith("result") for stranger in strangers)


def a_large_update_arrives_when_memory_is_short():
    with broker("64M") as editor:
        page = Client()
        page.subscribe("box", publish_long_list(editor))
        editor.publish("other", {"body": "y" * MAX_TEXT})
        fill_memory(editor)
        for i in range(20):
            editor.do(f"delete r{i}")
        editor.publish("list", {"all": {"links": ["other"] * 125}})
        page.do("sync")
        assert page.results["box"] == {"all": [{"body": "y" * MAX_TEXT}] * 125}


def draw_large_shape(rng, name):
    """Returns a shape from r, whose links all lead back to r, and its result for each r.body."""
    depth = rng.choice([0, 3, 30])
    count = rng.choice([30, 200, 480])

    def result(body):
        inner = {"all": [{"body": body}] * count}
        for _ in range(depth):
            inner = {name: inner}
        return inner

    return f"r {{ {f'{name} {{ ' * depth}all[{count}] {{ body }} {'} ' * depth}}}", result


def no_message_is_too_large_to_wait_for_its_client():
    """Long values or long paths may make a snapshot, an update or a result large. Each can wait to
    be read on a broker that's short of memory, and then arrives whole."""
    for seed in range(12):
        rng = random.Random(seed)
        name = "n" * rng.choice([1, 64])
        shape, result = draw_large_shape(rng, name)
        old, new = (letter * rng.choice([1, 1000, MAX_TEXT]) for letter in "ab")
        with broker("64M") as editor:
            editor.publish("r", {name: {"link": "r"}, "all": {"links": ["r"] * 480}, "body": old})
            pages = [Client() for _ in range(5)]
            for page in pages:
                page.subscribe("box", shape)
            joiners = stalled_clients(4, f"subscribe box {shape}")
            fill_memory(editor)
            for i in range(20):
                editor.do(f"delete r{i}")
            editor.publish("r", {"body": new})
            readers = stalled_clients(4, f"get {shape}")

            for joiner in joiners:
                joiner.results["box"] = json.loads(joiner.reply().removeprefix("snapshot box "))
                assert joiner.results["box"] == result(old), seed
            for page in pages + joiners:
                page.do("sync")
                assert page.results["box"] == result(new), seed
            for reader in readers:
                assert json.loads(reader.reply().removeprefix("result ")) == result(new), seed


def wait_for_shapes(count):
    """Returns the stats, once the broker has noticed who has left."""
    client = Client()
    deadline = time.monotonic() + 20
    while (stats := client.query("stats"))["shapes"] != count:
        assert time.monotonic() < deadline, stats
        time.sleep(0.02)
    return stats


@contextlib.contextmanager
def crowd_with_all_the_memory(editor):
    """Fills the broker, and takes what's left for longer than the runtime retries a cleanup."""
    shape = publish_long_list(editor, 499)
    fill_memory(editor)
    crowd = stalled_clients(480, f"get {shape}")
    time.sleep(1)
    yield
    time.sleep(6)
    for client in crowd:
        client.close()


def a_page_leaves_while_a_crowd_has_all_the_memory():
    with broker("64M") as editor:
        pages = pages_with_largest_shapes(6)
        editor.publish("r", {"lead": {"link": "a" * 128}})
        with crowd_with_all_the_memory(editor):
            pages[0].close()
        wait_for_shapes(0)


def only_the_shapes_of_those_who_stay_are_left():
    """Pages with drawn shapes, some of them shared, go in every way while there's no memory."""
    ways_to_go = [
        Client.close,
        lambda page: page.socket.shutdown(socket.SHUT_WR),
        lambda page: page.send("nonsense"),
        lambda page: page.send("unsubscribe s0\nunsubscribe s1\nunsubscribe s2"),
        # It runs out of memory, or else its next line closes the connection.
        lambda page: page.send(f"get r {{ {' '.join(f'f{i}' for i in range(30_000))} }}\n"),
    ]
    rng = random.Random(0)
    sizes = [1, 10, 100] + [998] * 5
    shapes = [
        f"r {{ lead {{ {' '.join(f'{i:032}{field:032}' for field in range(size))} }} }}"
        for i, size in enumerate(sizes)
    ]
    with broker("64M") as editor:
        stayer = Client()
        stayer.subscribe("box", shapes[1])
        pages = [(Client(), go) for go in ways_to_go * 2]
        for page, _ in pages:
            for i, shape in enumerate(rng.sample(shapes, 3)):
                page.subscribe(f"s{i}", shape)
        editor.publish("r", {"lead": {"link": "a" * 128}})
        with crowd_with_all_the_memory(editor):
            for page, go in pages:
                with contextlib.suppress(ConnectionResetError):  # That's a way to go too.
                    go(page)
        assert wait_for_shapes(1)["watched_fields"] == 1 + sizes[1]
        stayer.do("unsubscribe box")


def busy_pages(count, subscriptions, request):
    """Each sends request(i) for each i below `subscriptions`. Those may find memory short."""
    pages = [Client() for _ in range(count)]
    for page in pages:
        for reply in page.ask_all([request(i) for i in range(subscriptions)]):
            assert reply.startswith("snapshot") or reply == SHORT_OF_MEMORY, reply
    return pages


def a_link_in_every_shape_is_removed_among_many_subscribers():
    with broker("64M") as editor:
        pages = pages_with_largest_shapes(5)
        editor.publish("r", {"lead": {"link": "a" * 128}})
        pages += busy_pages(400, 100, lambda i: f"subscribe s{i} story{i} {{ title }}")
        fill_memory(editor)
        editor.do("delete r")
        pages[0].do("sync")
        assert all(result == {"lead": None} for result in pages[0].results.values())


def whatever_filled_the_broker_a_removal_goes_through():
    """Records fill what drawn crowds of subscribers and of slow readers have left."""
    for seed in range(6):
        rng = random.Random(seed)
        name_size, distinct = rng.choice([3, 64]), rng.choice([1, 256])
        with broker("64M") as editor:
            pages = pages_with_largest_shapes(5)
            editor.publish("r", {"lead": {"link": "a" * 128}})
            long_list = publish_long_list(editor, 499)
            pages += busy_pages(
                rng.choice([30, 250]),
                rng.choice([1, 100, 256]),
                lambda i: f"subscribe {i:0{name_size}} story{i % distinct} {{ title }}",
            )
            pages += stalled_clients(rng.choice([0, 100]), f"get {long_list}")
            fill_memory(editor)
            editor.do(rng.choice(["delete r", 'publish r {"lead":null}']))
            pages[0].do("sync")
            assert all(result == {"lead": None} for result in pages[0].results.values()), seed
            for page in pages:
                page.close()  # Or the broker would wait for the slow ones as it stops.


def subscriptions_that_have_ended_leave_room_for_records():
    """Hundreds of shapes read each story for a moment, and one goes on reading it."""
    with broker("64M") as editor:
        stayer, *passers = [Client() for _ in range(4)]
        for story in range(250):
            stayer.subscribe(f"s{story}", f"story{story} {{ a b c d e f g h }}")
            for at, page in enumerate(passers):
                shape = f"story{story} {{ a b c d e f g h x{at}_"
                page.ask_all([f"subscribe s{i} {shape}{i} }}" for i in range(200)])
            for page in passers:
                page.ask_all([f"unsubscribe s{i}" for i in range(200)])
        for i in range(1000):
            editor.publish(f"r{i}", {"body": "x" * MAX_TEXT})


def fields_that_were_removed_leave_room_for_records():
    names = [f"f{i}" for i in range(255)]
    with broker("32M") as editor:
        for i in range(6000):
            editor.publish(f"r{i}", dict.fromkeys(["title", *names], 1))
            editor.publish(f"r{i}", dict.fromkeys(names))


def swell_and_shrink(editor, kind, story, fields):
    """For a moment, the story has many more readers of its fields, watchers of its shapes or fields
    in its tags."""
    crowd = []
    if kind == "fields":
        for value in [{"links": ["a"] * 3}, None]:
            extras = json.dumps({f"f{i}": value for i in range(255)})
            replies = editor.ask_all([f"publish {story}:{i} {extras}" for i in range(50)])
            assert set(replies) == {"ok"}
    elif kind == "watchers":
        crowd = busy_pages(200, 5, lambda i: f"subscribe s{i} {story} {{ {fields} own{i} }}")
    else:
        editor.publish("front", {"lead": {"link": story}})
        unique = itertools.count()
        request = f"subscribe s%d front {{ x%d lead {{ {fields} }} }}"
        crowd = busy_pages(2, 200, lambda i: request % (i, next(unique)))
        if kind == "moved readers":
            editor.publish("front", {"lead": {"link": "elsewhere"}})
    for page in crowd:
        page.close()


def room_after_crowds(seed, crowded):
    """Returns how much fits beside 40 stories and their shapes. Each time, a drawn crowd has come
    and gone at the story whose id begins with `crowded`."""
    rng = random.Random(seed)
    with broker("64M") as editor:
        stayer = Client()
        for at in range(40):
            fields = " ".join(f"f{i}" for i in range(rng.choice([4, 8])))
            for i in range(5):
                stayer.subscribe(f"s{at}_{i}", f"story{at} {{ {fields} own{i} }}")
            editor.ask_all([f'publish story{at}:{i} {{"title":1}}' for i in range(50)])
            kind = rng.choice(["readers", "moved readers", "watchers", "fields"])
            swell_and_shrink(editor, kind, f"{crowded}{at}", fields)
            wait_for_shapes(5 * (at + 1))

        body = json.dumps({"body": "x" * MAX_TEXT})
        return next(i for i in itertools.count() if editor.ask(f"publish r{i} {body}") != "ok")


def what_stays_is_no_larger_for_having_been_crowded():
    """The runtime keeps a few MB after any crowd, so the same ones go to other ids to compare."""
    for seed in range(2):
        apart, crowded = room_after_crowds(seed, "other"), room_after_crowds(seed, "story")
        print(f"  room for {apart} stories, or {crowded} if those that stay were crowded")
        assert crowded >= 0.98 * apart, seed


for check in [
    largest_result,
    many_pages_and_editors,
    one_link_moves_a_full_broker,
    subscribers_cannot_crowd_out_an_editor,
    a_page_closes_its_sending_side,
    memory_runs_short,
    a_link_in_every_shape_is_removed_when_memory_is_short,
    a_link_fills_every_shape_when_memory_is_nearly_short,
    a_link_in_every_shape_is_removed_while_strangers_stall,
    a_large_update_arrives_when_memory_is_short,
    no_message_is_too_large_to_wait_for_its_client,
    a_page_leaves_while_a_crowd_has_all_the_memory,
    only_the_shapes_of_those_who_stay_are_left,
    a_link_in_every_shape_is_removed_among_many_subscribers,
    whatever_filled_the_broker_a_removal_goes_through,
    subscriptions_that_have_ended_leave_room_for_records,
    fields_that_were_removed_leave_room_for_records,
    what_stays_is_no_larger_for_having_been_crowded,
]:
    started = time.monotonic()
    check()
    print(f"{check.__name__}: {time.monotonic() - started:.1f}s")
