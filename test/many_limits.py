#!/usr/bin/env python3
"""Sends 60 longer limits at once to a full cluster whose order is strict. They have to be quick, or
they hold up another job's DONE until its deadline has passed."""
import asyncio
import datetime
import math
import time

from helpers import (
    OWNERS, Server, allow_many_connections, fields_of, in_batches, keep_alive, order, read_start,
    report, sign_in, token, wait_for_state,
)


async def make_order_strict(researcher, agent, greeting):
    """Has job 1's only member stop and go away."""
    agent.writer.close()
    await wait_for_state(researcher, 1, "waiting")
    agent = await sign_in(greeting)
    assert await agent.receive() == "RECALL 1 1 disappeared"
    assert await agent.ask("STOPPED 1 1") == "OK"
    agent.writer.close()


async def wait_until_time_left(owner, job, seconds):
    """Shortens the job's limit, so that the wait is short."""
    fields = await fields_of(owner, job)
    deadline = datetime.datetime.strptime(fields["deadline"], "%Y-%m-%dT%H:%M:%S.%f%z").timestamp()
    began = deadline - int(fields["seconds"])
    limit = math.ceil(time.time() - began) + seconds + 1
    assert await owner.ask(f"LIMIT {job} {limit}") == "OK"
    await asyncio.sleep(began + limit - seconds - time.time())


async def change_limits_at_once():
    hours = [2 + 22 * i / 1983 for i in range(1984)]
    memories = [65536] * 1984 + [1024] * 60
    needs = [(1, 32768, int(3600 * length)) for length in hours]
    needs += [(1 + i % 64, 32768, 3600) for i in range(7500)]

    researchers = [await sign_in(f"RESEARCHER {token(owner)}") for owner in OWNERS[:-1]]
    ann = researchers[0]
    bobs = await in_batches([f"RESEARCHER {token(OWNERS[-1])}"] * 60, sign_in)
    greetings = [f"WORKER {token('cluster')} w{i:04} {memory}" for i, memory in enumerate(memories)]
    agents, started = [], []
    pings = asyncio.create_task(keep_alive(agents))
    for greeting in greetings:
        agents.append(await sign_in(greeting))
        started.append(asyncio.create_task(read_start(agents[-1])))
    for i, need in enumerate(needs):
        assert await researchers[i // 1000].ask(order(i, *need)) == f"OK {i + 1}"
    jobs = [(await bob.ask(order(i, 1, 1024))).removeprefix("OK ") for i, bob in enumerate(bobs)]
    running = [int(line.split(" ")[1]) for line in await asyncio.gather(*started)]

    member, lost = agents[running.index(2)], running.index(1)
    await make_order_strict(ann, agents.pop(lost), greetings[lost])
    await wait_until_time_left(ann, 2, 6)
    assert "reserved" in await fields_of(ann, 1)

    since = time.monotonic()
    asyncio.get_running_loop().call_later(1, member.send, "DONE 2 1")
    replies = await asyncio.gather(*(bob.ask(f"LIMIT {job} 7200") for bob, job in zip(bobs, jobs)))
    taken = report("60 longer limits while the order is strict", since) - since
    while (state := (await fields_of(ann, 2))["state"]) == "running":
        await asyncio.sleep(0.1)
    assert state == "completed" and taken < 5, f"job 2 is {state}, and they took {taken:.1f} s"
    assert replies == ["OK"] * 60
    pings.cancel()


def main():
    allow_many_connections()
    with Server("limits") as server:
        asyncio.run(asyncio.wait_for(change_limits_at_once(), 200))
        server.stop()


main()
