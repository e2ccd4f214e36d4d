"""What the scripts here share: a way to start the built broker, and a client with a JSON parser
that isn't the broker's."""
import contextlib
import json
import os
import socket
import subprocess
import time

PORT = int(os.environ["PORT"])
TOKEN = os.urandom(16).hex()
MAX_TEXT = 16 * 1024 - 2  # The quotes count too.
SHORT_OF_MEMORY = "error full the broker is short of memory"


class Client:
    def __init__(self):
        self.socket = socket.create_connection(("127.0.0.1", PORT), timeout=60)
        self.lines = self.socket.makefile("r", encoding="utf-8")
        self.results = {}

    def send(self, request):
        self.socket.sendall(request.encode() + b"\n")

    def ask(self, request):
        self.send(request)
        return self.reply()

    def reply(self):
        """Returns the next reply, having applied the updates that came before it."""
        while (line := self.lines.readline()).startswith("update "):
            _, name, patch = line.split(" ", 2)
            for operation in json.loads(patch):
                replace(self.results[name], operation["path"], operation["value"])
        return line.rstrip("\n")

    def close(self):
        self.lines.close()
        self.socket.close()

    def ask_all(self, requests):
        self.send("\n".join(requests))
        return [self.reply() for _ in requests]

    def do(self, request):
        reply = self.ask(request)
        assert reply == "ok", reply

    def publish(self, record, fields):
        self.do(f"publish {record} {json.dumps(fields)}")

    def subscribe(self, name, shape):
        kind, _, result = self.ask(f"subscribe {name} {shape}").split(" ", 2)
        assert kind == "snapshot", result
        self.results[name] = json.loads(result)

    def query(self, request):
        return json.loads(self.ask(request).split(" ", 1)[1])


def replace(place, pointer, value):
    for step in pointer.split("/")[1:]:
        parent, key = place, int(step) if isinstance(place, list) else step
        place = parent[key]
    assert place != value
    parent[key] = value


@contextlib.contextmanager
def broker(memory):
    """Starts a broker, and yields a client who has signed in as an editor."""
    server = subprocess.Popen(
        [os.environ["PROGRAM"], "--listen", f"127.0.0.1:{PORT}"],
        env={**os.environ, "EDITOR_TOKENS": f"desk:{TOKEN}", "STET_MEMORY": memory},
        stdout=subprocess.PIPE,
    )
    try:
        assert server.stdout.readline().startswith(b"listening")
        yield new_editor()
        server.terminate()
        assert server.wait(10) == 0
    finally:
        server.kill()


def new_editor():
    editor = Client()
    editor.do(f"editor {TOKEN}")
    return editor


def pages_with_largest_shapes(shapes):
    """Each shape is as large as it can be, with long names that no other shape has."""
    pages = [Client() for _ in range(10)]
    for i in range(shapes):
        names = " ".join(f"{i:032}{field:032}" for field in range(998))
        pages[i // 20].subscribe(f"s{i}", f"r {{ lead {{ {names} }} }}")
    return pages


def busy_pages(count, subscriptions, request):
    """Each sends request(i) for each i below `subscriptions`. Those may find memory short."""
    pages = [Client() for _ in range(count)]
    for page in pages:
        for reply in page.ask_all([request(i) for i in range(subscriptions)]):
            assert reply.startswith("snapshot") or reply == SHORT_OF_MEMORY, reply
    return pages


def publish_long_list(editor, items=125):
    """Returns a shape whose result is 16 KB for each item."""
    editor.publish("story", {"body": "x" * MAX_TEXT})
    editor.publish("list", {"all": {"links": ["story"] * items}})
    return f"list {{ all[{items}] {{ body }} }}"


def stalled_clients(count, request):
    """Each has sent the request, and isn't reading the reply."""
    clients = [Client() for _ in range(count)]
    for client in clients:
        client.send(request)
    time.sleep(0.2)
    return clients


def fill_memory(editor):
    """A large publish can be refused while there's still room for a small one, so both are sent."""
    stories = {"body": "x" * MAX_TEXT, "title": "Rain"}
    for prefix, fields in [("r", stories), ("small", {"next": {"link": "r0"}})]:
        replies = (editor.ask(f"publish {prefix}{i} {json.dumps(fields)}") for i in range(100_000))
        assert next(reply for reply in replies if reply != "ok") == SHORT_OF_MEMORY


def wait_for_shapes(count):
    """Returns the stats, once the broker has noticed who has left."""
    client = Client()
    deadline = time.monotonic() + 20
    while (stats := client.query("stats"))["shapes"] != count:
        assert time.monotonic() < deadline, stats
        time.sleep(0.02)
    return stats


def run(*checks):
    for check in checks:
        started = time.monotonic()
        check()
        print(f"{check.__name__}: {time.monotonic() - started:.1f}s")
