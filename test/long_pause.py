#!/usr/bin/env python3
"""Pauses the built server through the whole of four members' time to stop. A scene can't show this,
since there a pause of 30 seconds ends every worker's connection, whatever it has sent."""
import asyncio
import signal

from helpers import OWNERS, Server, fields_of, order, read_start, sign_in, token, wait_for_state


async def start_gang(researcher, job):
    gang = [await sign_in(f"WORKER {token('cluster')} {name}{job} 1 20") for name in "ab"]
    assert await researcher.ask(order(job, 2, 1)) == f"OK {job}"
    await asyncio.gather(*map(read_start, gang))
    return gang


async def flood_until_dropped(agent):
    """The server always has more of this agent's lines to read."""
    agent.writer.write(b"PING\n" * 20_000)
    while (line := await agent.receive()) == "OK":
        agent.send("PING")
    assert line == "DROPPED", line


async def pause(process):
    researcher = await sign_in(f"RESEARCHER {token(OWNERS[0])}")
    gangs = [await start_gang(researcher, job) for job in (1, 2, 3, 4)]
    for job, (a, b) in enumerate(gangs, 1):
        assert await a.ask(f"FAILED {job} 1") == "OK"
        assert await b.receive() == f"RECALL {job} 1 failed"
    lost, stopped, slow, noisy = [b for _, b in gangs]

    await asyncio.sleep(1)
    process.send_signal(signal.SIGSTOP)
    await asyncio.sleep(4)
    for agent in (lost, stopped, slow, slow):
        agent.send("PING")
    stopped.send("STOPPED 2 1")
    for agent in (lost, stopped):
        agent.writer.close()
    flood = asyncio.create_task(flood_until_dropped(noisy))
    await asyncio.sleep(27)
    process.send_signal(signal.SIGCONT)

    await asyncio.sleep(3)
    states = [(await fields_of(researcher, job))["state"] for job in (1, 2, 3)]
    assert states == ["waiting", "failed", "failing"], states
    assert (await researcher.ask("STATUS 1")).endswith("recalled=disappeared by=b1")
    slow.send("PING")
    assert [await slow.receive() for _ in range(4)] == ["OK", "OK", "OK", "DROPPED"]
    await flood
    for job in (3, 4):
        await wait_for_state(researcher, job, "failed")


with Server("data") as server:
    asyncio.run(asyncio.wait_for(pause(server.process), 100))
    server.stop()
