"""What the scripts use to start the built server and talk to it."""
import asyncio
import os
import resource
import subprocess
import time

PORT = int(os.environ["PORT"])
OWNERS = [f"researcher{i}" for i in range(11)]


def token(name):
    return f"{name}-0123456789abcdef"


class Client:
    async def connect(self, greeting):
        self.reader, self.writer = await asyncio.open_connection("127.0.0.1", PORT, limit=1 << 20)
        return await self.ask(greeting)

    def send(self, line):
        self.writer.write(f"{line}\n".encode())

    async def receive(self):
        return (await self.reader.readline()).decode().rstrip("\n")

    async def ask(self, line):
        self.send(line)
        return await self.receive()

    async def listing(self, line):
        count = int((await self.ask(line)).removeprefix("OK "))
        return [await self.receive() for _ in range(count)]


async def sign_in(greeting):
    client = Client()
    assert await client.connect(greeting) == "OK"
    return client


async def keep_alive(agents):
    while True:
        await asyncio.sleep(10)
        for agent in agents:
            agent.send("PING")


def order(name, machines, memory, seconds=3600):
    return f"SUBMIT {name:x>64} {machines} {memory} {seconds} {'t' * 1024}"


async def wait_for_state(researcher, job, state):
    while f"state={state}" not in await researcher.ask(f"STATUS {job}"):
        await asyncio.sleep(0.1)


async def fields_of(researcher, job):
    return dict(word.split("=") for word in (await researcher.ask(f"STATUS {job}")).split()[1:])


def report(stage, since):
    print(f"{stage}: {time.monotonic() - since:.1f} s", flush=True)
    return time.monotonic()


async def read_start(agent):
    while not (line := await agent.receive()).startswith("START "):
        if line.startswith("OFFER "):
            agent.send(f"ACCEPT {' '.join(line.split(' ')[1:3])}")
        else:
            assert line == "OK", line
    return line


async def in_batches(items, act):
    results = []
    for batch in range(0, len(items), 128):
        results += await asyncio.gather(*map(act, items[batch : batch + 128]))
    return results


def allow_many_connections():
    _, most_files = resource.getrlimit(resource.RLIMIT_NOFILE)
    resource.setrlimit(resource.RLIMIT_NOFILE, (min(most_files, 16384), most_files))


def limit_files():
    """Many systems allow a process only this many open files."""
    resource.setrlimit(resource.RLIMIT_NOFILE, (1024, 4096))


class Server:
    def __init__(self, data):
        self.data = data

    def __enter__(self):
        self.start()
        return self

    def __exit__(self, *_):
        self.kill()

    def start(self):
        settings = {
            "RESEARCHER_TOKENS": ",".join(f"{owner}:{token(owner)}" for owner in OWNERS),
            "WORKER_TOKENS": f"cluster:{token('cluster')}",
        }
        command = [os.environ["PROGRAM"], "--listen", f"127.0.0.1:{PORT}", "--data", self.data]
        self.process = subprocess.Popen(
            command, env=os.environ | settings, stdout=subprocess.PIPE, preexec_fn=limit_files
        )
        assert self.process.stdout.readline().startswith(b"listening on ")

    def kill(self):
        self.process.kill()
        self.process.wait()

    def restart(self):
        self.kill()
        self.start()

    def stop(self):
        self.process.terminate()
        assert self.process.wait(30) == 0
