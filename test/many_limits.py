#!/usr/bin/env python3
"""Sends 60 longer limits at once to a full cluster whose order is strict. They have to be quick, or
they hold up another job's DONE until its deadline has passed."""
import asyncio
import dataclasses
import datetime
import math
import random
import time

from helpers import (
    OWNERS, Server, allow_many_connections, fields_of, in_batches, keep_alive, order, read_start,
    report, sign_in, token, wait_for_state,
)


@dataclasses.dataclass
class Cluster:
    """Each worker ends up running a job of its own."""

    name: str
    memories: list  # One for each worker.
    needs: list     # Each job's machines, memory and seconds, oldest first.
    oldest: int     # The first job that runs, which loses its member. The next is about to finish.
    bobs: range     # The jobs that ask for twice their limit.
    refusals: int


def hours_apart(count):
    """Limits from 2 to 24 hours."""
    return [7200 + 79_200 * i // (count - 1) for i in range(count)]


def uniform_cluster():
    """Bob's jobs are the youngest, and no queued job can use their machines."""
    needs = [(1, 32768, seconds) for seconds in hours_apart(1984)]
    needs += [(1 + i % 64, 32768, 3600) for i in range(7500)]
    needs += [(1, 1024, 3600)] * 60
    return Cluster("uniform", [65536] * 1984 + [1024] * 60, needs, 1, range(9485, 9545), 0)


def varied_cluster():
    """This leaves no shortcut. The machines all differ, and so do the needs. The oldest jobs can
    never run. Each of the others could use Bob's machines, and just one can't do without some."""
    draw = random.Random(0)
    limits = draw.sample(hours_apart(1984), 1984)
    needs = [(draw.randint(100, 1024), draw.randint(2000, 2044), 3600) for _ in range(2000)]
    needs += [(1, 1, seconds) for seconds in limits]
    needs += [(1, 1985, 100_000)] * 60
    needs += [(draw.randint(1, 1024), draw.randint(1, 900), 3600) for _ in range(5900)]
    needs.insert(9000, (30, 2015, 3600))
    return Cluster("varied", list(range(1, 2045)), needs, 2001, range(3985, 4045), 30)


async def make_order_strict(researcher, job, agent, greeting):
    """Has the job's only member stop and go away."""
    agent.writer.close()
    await wait_for_state(researcher, job, "waiting")
    agent = await sign_in(greeting)
    assert await agent.receive() == f"RECALL {job} 1 disappeared"
    assert await agent.ask(f"STOPPED {job} 1") == "OK"
    agent.writer.close()


async def wait_until_time_left(owner, job, seconds):
    """Shortens the job's limit, so that the wait is short."""
    fields = await fields_of(owner, job)
    deadline = datetime.datetime.strptime(fields["deadline"], "%Y-%m-%dT%H:%M:%S.%f%z").timestamp()
    began = deadline - int(fields["seconds"])
    limit = math.ceil(time.time() - began) + seconds + 1
    assert await owner.ask(f"LIMIT {job} {limit}") == "OK"
    await asyncio.sleep(began + limit - seconds - time.time())


async def change_limits_at_once(cluster):
    researchers = [await sign_in(f"RESEARCHER {token(owner)}") for owner in OWNERS[:-1]]
    bobs = await in_batches([f"RESEARCHER {token(OWNERS[-1])}"] * len(cluster.bobs), sign_in)
    greetings = [f"WORKER {token('cluster')} w{i} {size}" for i, size in enumerate(cluster.memories)]
    agents = await in_batches(greetings, sign_in)
    pings = asyncio.create_task(keep_alive(agents))
    starts = asyncio.gather(*map(read_start, agents))
    for job, need in enumerate(cluster.needs, 1):
        owner = bobs[0] if job in cluster.bobs else researchers[job // 1000]
        assert await owner.ask(order(job, *need)) == f"OK {job}"
    running = [int(line.split(" ")[1]) for line in await starts]

    ending = cluster.oldest + 1
    ann, member = researchers[ending // 1000], agents[running.index(ending)]
    lost = running.index(cluster.oldest)
    await make_order_strict(ann, cluster.oldest, agents.pop(lost), greetings[lost])
    await wait_until_time_left(ann, ending, 6)
    assert "reserved" in await fields_of(ann, cluster.oldest)

    lines = [f"LIMIT {job} {2 * cluster.needs[job - 1][2]}" for job in cluster.bobs]
    since = time.monotonic()
    asyncio.get_running_loop().call_later(1, member.send, f"DONE {ending} 1")
    replies = await asyncio.gather(*(bob.ask(line) for bob, line in zip(bobs, lines)))
    taken = report(f"60 longer limits on a {cluster.name} cluster", since) - since
    while (state := (await fields_of(ann, ending))["state"]) == "running":
        await asyncio.sleep(0.1)
    assert state == "completed" and taken < 5, f"the job is {state}, and they took {taken:.1f} s"
    assert sorted(replies) == ["ERR refused"] * cluster.refusals + ["OK"] * (60 - cluster.refusals)
    pings.cancel()


def main():
    allow_many_connections()
    for cluster in (varied_cluster(), uniform_cluster()):
        with Server(cluster.name) as server:
            asyncio.run(asyncio.wait_for(change_limits_at_once(cluster), 300))
            server.stop()


main()
