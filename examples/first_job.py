#!/usr/bin/env python3
"""first_job.py PORT

Plays a researcher, Ann, and two workers, a and b, on a new server, and prints what they all say.
README.md shows how to run it."""
import socket
import sys
import time


class Client:
    def __init__(self, name):
        self.name = name
        self.lines = connect(int(sys.argv[1])).makefile("rw", encoding="utf-8")

    def ask(self, line):
        print(f"{self.name:3} > {line}")
        print(line, file=self.lines, flush=True)
        self.listen()

    def listen(self):
        print(f"{self.name:3} < {self.lines.readline().rstrip()}")


def connect(port):
    """The server may still be starting."""
    for _ in range(100):
        try:
            return socket.create_connection(("127.0.0.1", port), timeout=10)
        except ConnectionRefusedError:
            time.sleep(0.1)
    sys.exit(f"No server is listening on port {port}.")


ann, a, b = Client("ann"), Client("a"), Client("b")
ann.ask("RESEARCHER ann-0123456789abcdef")
for worker in a, b:
    worker.ask(f"WORKER cluster-0123456789abcdef {worker.name} 65536")

ann.ask("SUBMIT north-sea 2 32768 3600 migrate --survey 7")
for worker in a, b:
    worker.listen()  # for its OFFER
for worker in a, b:
    worker.ask("ACCEPT 1 1")
for worker in a, b:
    worker.listen()  # for its START
for worker in a, b:
    worker.ask("DONE 1 1")

ann.ask("QUEUE")
