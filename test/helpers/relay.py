"""A link to the database that's as slow as a script asks. It drops nothing."""
import socket
import threading
import time
from urllib.parse import urlsplit


class Relay:
    """A relay on the loopback address. Its connections share its speed, in each direction."""

    def __init__(self, database_url, megabits):
        database = urlsplit(database_url)
        self.database = (database.hostname, database.port)
        self.bytes_per_second = megabits * 1e6 / 8
        self.upward, self.downward = threading.Lock(), threading.Lock()
        self.listener = socket.create_server(("127.0.0.1", 0))
        user, port = database.netloc.rpartition("@")[0], self.listener.getsockname()[1]
        self.url = database._replace(netloc=f"{user}@127.0.0.1:{port}").geturl()
        threading.Thread(target=self.accept, daemon=True).start()

    def accept(self):
        while True:
            near, _ = self.listener.accept()
            far = socket.create_connection(self.database)
            for ends in [(near, far, self.upward), (far, near, self.downward)]:
                ends[0].setsockopt(socket.IPPROTO_TCP, socket.TCP_NODELAY, 1)
                threading.Thread(target=self.carry, args=ends, daemon=True).start()

    def carry(self, source, target, wire):
        try:
            while data := source.recv(1 << 16):
                with wire:
                    time.sleep(len(data) / self.bytes_per_second)
                target.sendall(data)
            target.shutdown(socket.SHUT_WR)
        except OSError:
            pass
