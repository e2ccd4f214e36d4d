"""What the scripts here share: a way to start the built broker, and a client with a JSON parser
that isn't the broker's."""
import contextlib
import functools
import itertools
import json
import math
import multiprocessing
import os
import socket
import subprocess
import time
import zlib

TOKEN = os.urandom(16).hex()
TIMEOUT = 60
MAX_TEXT = 16 * 1024 - 2  # The quotes count too.
SHORT_OF_MEMORY = "error full the broker is short of memory"
FRONT_BODIES = "front { latest[400] { body } }"
LIST_BODIES = "list { all[400] { body } }"
LONG_STORY = {"body": "y" * 15_000}

port = None  # Where the latest broker is listening.


class Client:
    def __init__(self, receive_buffer=None):
        self.socket = socket.socket()
        if receive_buffer:
            self.socket.setsockopt(socket.SOL_SOCKET, socket.SO_RCVBUF, receive_buffer)
        self.socket.settimeout(TIMEOUT)
        self.socket.connect(("127.0.0.1", port))
        self.lines = self.socket.makefile("r", encoding="utf-8")
        self.results = {}

    def send(self, request):
        self.socket.sendall(request.encode() + b"\n")

    def ask(self, request):
        self.send(request)
        return self.reply()

    def reply(self):
        """Returns the next reply, having applied the updates that came before it."""
        while (line := self.lines.readline()).startswith("update "):
            self.apply(line)
        return line.rstrip("\n")

    def apply(self, update):
        _, name, patch = update.split(" ", 2)
        for operation in json.loads(patch):
            apply_operation(self.results[name], operation)

    def close(self):
        self.lines.close()
        self.socket.close()

    def ask_all(self, requests):
        self.socket.sendall("".join(f"{request}\n" for request in requests).encode())
        return [self.reply() for _ in requests]

    def do(self, request):
        reply = self.ask(request)
        assert reply == "ok", reply

    def publish(self, record, fields):
        self.do(f"publish {record} {json.dumps(fields)}")

    def subscribe(self, name, shape):
        kind, _, result = self.ask(f"subscribe {name} {shape}").split(" ", 2)
        assert kind == "snapshot", result
        self.results[name] = json.loads(result)

    def query(self, request):
        return json.loads(self.ask(request).split(" ", 1)[1])


class Crowd(contextlib.AbstractContextManager):
    """Clients that don't read until a check has them do so, and don't mind being refused or cut
    off meanwhile. With None for `receive_buffer`, the system chooses it."""

    def __init__(self, count, receive_buffer=4096, connect=Client):
        self.clients = [connect(receive_buffer) for _ in range(count)]

    def __iter__(self):
        return iter(self.clients)

    def stall_on(self, request, seconds=0.2, trickles=False):
        """Each sends the request, and then that long passes. Those who trickle read 4 KB about
        twice a second."""
        self.try_each(lambda connection: connection.send(request.encode() + b"\n"))
        steps = math.ceil(seconds * 2)
        for _ in range(steps):
            time.sleep(seconds / steps)
            if trickles:
                self.try_each(lambda connection: connection.recv(4096))
        return self

    def try_each(self, action):
        for client in self:
            client.socket.setblocking(False)
            with contextlib.suppress(ConnectionError, BlockingIOError):
                action(client.socket)
            client.socket.settimeout(TIMEOUT)

    def close(self):
        for client in self:
            client.close()

    def __exit__(self, *_):
        self.close()


class Reader:
    """Reads a number of lines at a steady pace, 16 KB to a call, from their first byte on."""

    def __init__(self, client, kib_per_second, lines=1):
        self.socket, self.pace, self.lines_left = client.socket, kib_per_second * 1024, lines
        self.socket.setblocking(False)
        self.began, self.size, self.checksum, self.was_cut_off = None, 0, 0, False

    def is_reading(self):
        return self.lines_left > 0 and not self.was_cut_off

    def read_what_is_due(self):
        while self.is_reading() and self.size <= self.due():
            try:
                piece = self.socket.recv(16_384)
            except BlockingIOError:
                return
            except ConnectionError:
                piece = b""
            self.began = self.began or time.monotonic()
            self.was_cut_off = not piece
            self.size += len(piece)
            self.lines_left -= piece.count(b"\n")
            self.checksum = zlib.crc32(piece, self.checksum)

    def due(self):
        return (time.monotonic() - self.began) * self.pace if self.began else 0

    def got(self, text):
        return (self.size, self.checksum) == (len(text), checksum_of(text))


checksum_of = functools.cache(zlib.crc32)


def read_steadily(readers, is_over=lambda: False):
    deadline = time.monotonic() + 200
    while (readers := [each for each in readers if each.is_reading()]) and not is_over():
        assert time.monotonic() < deadline
        for reader in readers:
            reader.read_what_is_due()
        time.sleep(0.03)


def update_line(name, path, value):
    patch = json.dumps([{"op": "replace", "path": path, "value": value}], separators=(",", ":"))
    return f"update {name} {patch}\n".encode()


def apply_operation(result, operation):
    kind = operation["op"]
    if kind == "move":
        items, at = locate(result, operation["from"])
        value = items.pop(at)
    else:
        value = operation.get("value")

    parent, key = locate(result, operation["path"])
    if kind == "replace":
        assert parent[key] != value
        parent[key] = value
    elif kind == "remove":
        del parent[key]
    else:
        assert kind in ["add", "move"] and key <= len(parent), operation
        parent.insert(key, value)


def locate(place, pointer):
    """Returns the object or list that the pointer ends in, and its last step."""
    step, slash, rest = pointer[1:].partition("/")
    key = int(step) if isinstance(place, list) else step
    return locate(place[key], slash + rest) if slash else (place, key)


@contextlib.contextmanager
def broker(memory):
    """Starts a broker, and yields a client who has signed in as an editor."""
    global port
    server = subprocess.Popen(
        [os.environ["PROGRAM"], "--listen", "127.0.0.1:0"],
        env={**os.environ, "EDITOR_TOKENS": f"desk:{TOKEN}", "STET_MEMORY": memory},
        stdout=subprocess.PIPE,
    )
    try:
        port = int(server.stdout.readline().removeprefix(b"listening on 127.0.0.1:"))
        yield new_editor()
        server.terminate()
        assert server.wait(10) == 0
    finally:
        server.kill()
        server.wait()


def new_editor(receive_buffer=None):
    editor = Client(receive_buffer)
    editor.do(f"editor {TOKEN}")
    return editor


def pages_with_largest_shapes(shapes):
    """Each shape is as large as it can be, with long names that no other shape has."""
    pages = [Client() for _ in range(10)]
    for i in range(shapes):
        pages[i // 20].subscribe(f"s{i}", f"r {{ lead {{ {long_names(998, i)} }} }}")
    return pages


def busy_pages(count, subscriptions, request):
    """Each sends request(i) for each i below `subscriptions`. Those may find memory short."""
    pages = [Client() for _ in range(count)]
    for page in pages:
        for reply in page.ask_all([request(i) for i in range(subscriptions)]):
            assert reply.startswith("snapshot") or reply == SHORT_OF_MEMORY, reply
    return pages


def publish_long_list(editor, items=125):
    """Returns a shape whose result is 16 KB for each item."""
    editor.publish("story", {"body": "x" * MAX_TEXT})
    editor.publish("list", {"all": {"links": ["story"] * items}})
    return f"list {{ all[{items}] {{ body }} }}"


def long_names(count, shape=0):
    """Returns fields for a shape. They're as long as they can be, and no other shape has them."""
    return " ".join(f"{shape:032}{field:032}" for field in range(count))


def publish_front_page(editor):
    """Its lead is s0, and FRONT_BODIES has a result of 6 MB."""
    stories = [f"s{i}" for i in range(400)]
    for story in stories:
        editor.publish(story, {"title": "Rain", "body": "x" * 15_000})
    editor.publish("front", {"lead": {"link": "s0"}, "latest": {"links": stories}})


def pages_that_show_the_lead():
    pages = [Client() for _ in range(40)]
    for page in pages:
        page.subscribe("box", "front { lead { title } }")
    return pages


def publish_large_updates(editor):
    """Gives LIST_BODIES 400 links to `story`. A second edit follows at once, so a subscriber to
    `label` has two to catch up on."""
    links = json.dumps({"first": {"link": "story"}, "all": {"links": ["story"] * 400}})
    replies = editor.ask_all([f"publish list {links}", 'publish list {"label":null}'])
    assert replies == ["ok", "ok"], replies


def numbered_publishes(prefix, fields):
    text = json.dumps(fields)
    return (f"publish {prefix}{number} {text}" for number in itertools.count())


def headline(number, letters=0):
    fields = {"title": f"Headline number {number} of the day", "author": {"link": "ann"}}
    if letters:
        fields["body"] = "x" * letters
    return f"publish s{number} {json.dumps(fields)}"


def headlines_from(first, letters=0):
    return (headline(number, letters) for number in itertools.count(first))


def send_until_full(editor, requests, at_once=50):
    """Returns how many went through before the first was refused, if any was. Those that were sent
    along with that one may have gone through too."""
    count, requests = 0, iter(requests)
    while batch := list(itertools.islice(requests, at_once)):
        for reply in editor.ask_all(batch):
            if reply != "ok":
                assert reply == SHORT_OF_MEMORY, reply
                return count
            count += 1
    return count


def fill_memory(editor):
    """Returns how many stories fit, from r0 on. A large publish can be refused while there's still
    room for a small one, so both are sent."""
    stories = numbered_publishes("r", {"body": "x" * MAX_TEXT, "title": "Rain"})
    count = send_until_full(editor, stories, at_once=1)
    send_until_full(editor, numbered_publishes("small", {"next": {"link": "r0"}}), at_once=1)
    return count


def nearly_fill(editor, deleted=60, deleted_share=0):
    """Fills memory, and then deletes that many of its stories, or that share if it's more."""
    count = fill_memory(editor)
    for i in range(max(deleted, int(count * deleted_share))):
        editor.do(f"delete r{i}")


def do_all(editor, requests):
    done = send_until_full(editor, requests)
    assert done == len(requests), f"{done} of {len(requests)} went through"


def first_answer_to_a_newcomer(request):
    """Tries again while the broker is full, since a crowd's memory takes a moment to come back."""
    deadline = time.monotonic() + 10
    while (reply := Client().ask(request)) in ["bye full", SHORT_OF_MEMORY]:
        assert time.monotonic() < deadline, reply
        time.sleep(0.2)
    return reply


def wait_for_shapes(client, count):
    """Returns the stats, once the broker has noticed who has left."""
    deadline = time.monotonic() + 20
    while (stats := client.query("stats"))["shapes"] != count:
        assert time.monotonic() < deadline, stats
        time.sleep(0.02)
    return stats


@contextlib.contextmanager
def within_a_second():
    started = time.monotonic()
    yield
    assert time.monotonic() - started < 1, time.monotonic() - started


def side_by_side(checks):
    """Calls each in a process of its own, since they mostly wait."""
    checks = list(checks)
    with multiprocessing.get_context("fork").Pool(len(checks)) as pool:
        outcomes = [pool.apply_async(check) for check in checks]
        for outcome in outcomes:
            outcome.wait()  # Even if another has failed, so that each stops its broker.
        for outcome in outcomes:
            outcome.get()


def run(*checks):
    for check in checks:
        started = time.monotonic()
        check()
        print(f"{check.__name__}: {time.monotonic() - started:.1f}s")
