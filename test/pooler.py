#!/usr/bin/env python3
"""Checks that the server works through a connection pooler, which won't take its JIT setting. The
pooler is a stand-in, with the two habits of PgBouncer's that show as a connection opens."""
import contextlib
import socket
import tempfile
import threading
import urllib.parse

from service import DATABASE_URL, Team, call, running

DATABASE = urllib.parse.urlsplit(DATABASE_URL)
BACKEND_KEY = b"K\0\0\0\x0c"  # begins the message that has the session's process id
REFUSAL = b"SFATAL\0C08P01\0Munsupported startup parameter in options: jit\0\0"


def forward(source, sink, change=lambda data: data):
    with contextlib.suppress(OSError):
        while data := source.recv(65536):
            sink.sendall(change(data))
    with contextlib.suppress(OSError):
        sink.shutdown(socket.SHUT_RDWR)


def with_other_process_id(data):
    before, key, after = data.partition(BACKEND_KEY)
    return before + key + b"\x11\x22\x33\x44" + after[4:] if key else data


def relay(client, refuses_settings):
    with client, socket.create_connection((DATABASE.hostname, DATABASE.port)) as database:
        startup = client.recv(65536)
        if refuses_settings and b"jit" in startup:
            return client.sendall(b"E" + (4 + len(REFUSAL)).to_bytes(4, "big") + REFUSAL)

        database.sendall(startup)
        threading.Thread(target=forward, args=(client, database), daemon=True).start()
        forward(database, client, with_other_process_id)


def start_pooler(refuses_settings):
    """Returns the database's URL by way of the pooler."""
    listener = socket.create_server(("127.0.0.1", 0))

    def accept():
        while True:
            client, _ = listener.accept()
            threading.Thread(target=relay, args=(client, refuses_settings), daemon=True).start()

    threading.Thread(target=accept, daemon=True).start()
    user = DATABASE.netloc.rpartition("@")[0]
    return DATABASE._replace(netloc=f"{user}@127.0.0.1:{listener.getsockname()[1]}").geturl()


def check(database_url, warns):
    with tempfile.TemporaryFile("w+") as log:
        try:
            with running([database_url], log=log):
                assert call(Team().token, "/events") == {"items": [], "total_cents": 0}
        finally:
            log.seek(0)
            logged = log.read()
            print(logged)
    assert "listening on" in logged and ("couldn't turn off the JIT" in logged) == warns


check(start_pooler(refuses_settings=True), warns=True)
check(start_pooler(refuses_settings=False), warns=True)
check(start_pooler(refuses_settings=True) + "&pgbouncer=true", warns=True)
check(DATABASE_URL, warns=False)
