"""Starts the built relay, whose path is in PROGRAM, and talks to it over real sockets."""
import contextlib
import os
import queue
import socket
import subprocess
import tempfile
import threading

TOKEN, LONGEST_TEXT = "nora-0123456789abcdef", "x" * 16_000
PATIENCE = 60  # how many seconds a client waits for a line


class Client:
    """Takes lines only while it waits for a reply, so it falls behind unless it's kept busy."""

    def __init__(self, port):
        self.socket = socket.create_connection(("127.0.0.1", port), timeout=PATIENCE)
        self.lines = self.socket.makefile("rb", buffering=64 << 10)
        self.notices = []  # the event of each one that it has passed on the way to a reply

    def hang_up(self):
        self.lines.close()
        self.socket.close()

    def post(self, request):
        self.socket.sendall(f"{request}\n".encode())

    def next_line(self):
        """This is empty once the connection has ended."""
        return self.lines.readline().decode().rstrip("\n")

    def next_reply(self):
        while (line := self.next_line()).startswith("* "):
            self.note(line.split(" ", 3)[3])

        return line

    def note(self, event):
        self.notices.append(event)

    def send(self, request):
        self.post(request)
        return self.next_reply()

    def ok(self, request):
        reply = self.send(request)
        assert reply.startswith("OK"), f"{request[:40]} gave {reply}"
        return reply[3:]

    def refused(self, request, word):
        reply = self.send(request)
        assert reply.startswith(f"ERR {word} "), f"{request[:40]} gave {reply}"
        return reply

    def listing(self, request):
        return [self.next_reply() for _ in range(int(self.ok(request)))]


class AttentiveClient(Client):
    """Takes each line as it comes, on a thread. It only counts the clauses that it hears, since the
    notices of a large reading wouldn't fit in memory."""

    def __init__(self, port):
        super().__init__(port)
        self.replies, self.clauses_heard = queue.SimpleQueue(), 0
        self.start_listening()

    def start_listening(self):
        self.socket.settimeout(None)
        self.is_stopping = False
        threading.Thread(target=self.listen, daemon=True).start()

    def stop_listening(self):
        """Takes every notice so far, and leaves what follows to `next_line`."""
        self.is_stopping = True
        self.ok("PING")
        self.socket.settimeout(PATIENCE)

    def listen(self):
        is_last = False
        with contextlib.suppress(ConnectionResetError):
            while not is_last and (reply := super().next_reply()):
                is_last = self.is_stopping
                self.replies.put(reply)

    def next_reply(self):
        return self.replies.get(timeout=PATIENCE)

    def note(self, event):
        self.clauses_heard += event.startswith("read ")


class Relay:
    """Runs the relay for the length of a `with`, with a new folder of data. Port 0 is any free one."""

    def __init__(self, port=0, silence="1h", **settings):
        self.port, self.silence, self.settings = port, silence, settings

    def __enter__(self):
        self.folder = tempfile.TemporaryDirectory(dir=".")
        self.start()
        return self

    def __exit__(self, *_):
        self.kill()
        self.folder.cleanup()

    def start(self):
        settings = {"NOTARIES": f"nora:{TOKEN}", "DATA": self.folder.name, **self.settings}
        self.process = subprocess.Popen(
            [os.environ["PROGRAM"], "--listen", f"127.0.0.1:{self.port}", "--silence", self.silence],
            env={**os.environ, **settings},
            stdout=subprocess.PIPE,
        )
        announcement = self.process.stdout.readline()
        assert announcement.startswith(b"listening"), "the relay didn't start"
        self.port = int(announcement.split(b":")[-1])

    def kill(self):
        self.process.kill()
        self.process.wait()

    def connect(self, greeting, kind):
        """Sends a first line that has to be accepted."""
        client = kind(self.port)
        client.ok(greeting)
        return client

    def sign_in(self, kind=Client):
        return self.connect(f"NOTARY {TOKEN}", kind)

    def join(self, code, kind=Client):
        return self.connect(f"JOIN {code}", kind)
