#!/usr/bin/env python3
"""Runs the built server at its limits: 2,048 workers, gangs of 1,024, and 10,000 open jobs with the
longest names and tasks. The backlog is the planner's worst case, since each job in it has machines
enough, and has to be turned down for delaying the reservation. Limits are changed beside it. Then a
whole gang overruns, and two fail. Last, two gangs ride out a restart, and one is then lost."""
import asyncio
import collections
import time

from helpers import (
    OWNERS, Client, Server, allow_many_connections, fields_of, in_batches, keep_alive, order,
    read_start, report, sign_in, token, wait_for_state,
)

GANG = 1024
SMALL, LARGE = 1024, 2048
BLOCKER, BIG, SIDE, OVERRUN, BROKEN, CUT_OFF = 1, 2, 10_000, 10_001, 10_002, 10_003

may_end = {BLOCKER: asyncio.Event(), SIDE: asyncio.Event()}
starts = collections.defaultdict(list)  # The ranks that each job was started with, oldest job first.


async def work(agent):
    while True:
        match (await agent.receive()).split(" "):
            case ["OK"]:
                pass
            case ["OFFER", job, attempt, *_]:
                agent.send(f"ACCEPT {job} {attempt}")
            case ["START", job, attempt, rank, _]:
                starts[int(job)].append(int(rank))
                if int(job) in may_end:
                    await may_end[int(job)].wait()
                if int(job) not in (OVERRUN, BROKEN, CUT_OFF):
                    agent.send(f"DONE {job} {attempt}")
                elif rank == "0" and int(job) != OVERRUN:
                    agent.send(f"FAILED {job} {attempt}")
            case ["RECALL", job, attempt, "timed_out"] if int(job) == OVERRUN:
                agent.send(f"STOPPED {job} {attempt}")
            case ["RECALL", job, attempt, "failed"] if int(job) == BROKEN:
                agent.send(f"STOPPED {job} {attempt}")
            case ["RECALL", job, _, "failed"] if int(job) == CUT_OFF:
                agent.writer.close()
                await asyncio.Event().wait()
            case words:
                raise AssertionError(f"a worker was sent {words}")


async def submit_backlog(researcher, count):
    for i in range(count):
        assert (await researcher.ask(order(i, 1, LARGE))).startswith("OK ")


async def run_jobs():
    since = time.monotonic()
    researchers = [await sign_in(f"RESEARCHER {token(owner)}") for owner in OWNERS]
    first, last = researchers[0], researchers[-1]
    assert len(await first.listing("WORKERS")) == 2 * GANG
    assert await Client().connect(f"WORKER {token('cluster')} extra 1") == "ERR full"
    assert await first.ask(order("blocker", 1, LARGE)) == f"OK {BLOCKER}"
    # A job that's offered in the same pass as the blocker would end in time to fill its gap.
    await wait_for_state(first, BLOCKER, "running")
    assert await first.ask(order("big", GANG, LARGE)) == f"OK {BIG}"
    await asyncio.gather(
        submit_backlog(first, 997), *(submit_backlog(other, 1000) for other in researchers[1:10])
    )
    since = report("submitting 9,999 jobs", since)

    assert len(await first.listing("QUEUE")) == 1000
    assert await last.ask(order("side", GANG, SMALL)) == f"OK {SIDE}"
    assert await last.ask(order("extra", 1, SMALL)) == "ERR full"
    await wait_for_state(first, SIDE, "running")
    since = report("a gang of 1,024 beside that backlog", since)

    reserved = (await fields_of(first, BIG))["reserved"]
    assert await last.ask(f"LIMIT {SIDE} 31622400") == "OK"
    assert (await fields_of(first, BIG))["reserved"] == reserved
    assert await first.ask(f"LIMIT {BLOCKER} 1800") == "OK"
    assert (await fields_of(first, BIG))["reserved"] < reserved
    may_end[SIDE].set()
    await wait_for_state(first, SIDE, "completed")
    since = report("changing limits, and that gang completing", since)

    assert list(starts) == [BLOCKER, SIDE]
    may_end[BLOCKER].set()
    await wait_for_state(first, BIG, "completed")
    since = report("the reserved gang of 1,024", since)

    while await first.listing("QUEUE"):
        await asyncio.sleep(0.5)
    since = report("running the backlog", since)

    assert list(starts)[2] == BIG and len(starts) == 10_000
    for job, ranks in starts.items():
        assert sorted(ranks) == list(range(GANG if job in (BIG, SIDE) else 1))

    assert await first.ask(order("overrun", GANG, LARGE, seconds=2)) == f"OK {OVERRUN}"
    await wait_for_state(first, OVERRUN, "timed_out")
    since = report("a gang of 1,024 that overruns and stops", since)

    assert await first.ask(order("broken", GANG, LARGE)) == f"OK {BROKEN}"
    await wait_for_state(first, BROKEN, "failed")
    since = report("a gang of 1,024 that fails and stops", since)

    assert await first.ask(order("cut-off", GANG, LARGE)) == f"OK {CUT_OFF}"
    while sum("link=away" in line for line in await first.listing("WORKERS")) < GANG - 1:
        await asyncio.sleep(0.1)
    status = await first.ask(f"STATUS {CUT_OFF}")
    assert "state=waiting" in status and "recalled=disappeared" in status
    assert sum("rests_until=" in line for line in await first.listing("WORKERS")) == GANG - 1
    report("a gang of 1,024 that fails and hangs up", since)


async def run_cluster():
    agents, helpers = [], []
    helpers.append(asyncio.create_task(keep_alive(agents)))
    since = time.monotonic()
    for batch in range(0, 2 * GANG, 128):
        memory = SMALL if batch < GANG else LARGE
        greetings = [f"WORKER {token('cluster')} {batch + i:w>64} {memory}" for i in range(128)]
        agents += await asyncio.gather(*map(sign_in, greetings))
    report("2,048 workers calling in", since)

    # The helpers only end by failing.
    helpers += [asyncio.create_task(work(agent)) for agent in agents]
    jobs = asyncio.create_task(run_jobs())
    done, _ = await asyncio.wait([jobs, *helpers], timeout=400, return_when=asyncio.FIRST_COMPLETED)
    for task in done:
        task.result()
    assert jobs in done, "it took too long"


async def count_absent(researcher, job):
    fields = await fields_of(researcher, job)
    return len(fields["absent"].split(",")) if "absent" in fields else 0


async def resume(member):
    name, start = member
    _, job, attempt, *_ = start.split(" ")
    agent = await sign_in(f"RESUME {token('cluster')} {name} {job} {attempt}")
    assert await agent.receive() == start
    return agent


async def ride_out(restart):
    names = sorted(f"{i:w>64}" for i in range(2 * GANG))  # Equal machines are used in this order.
    greetings = [f"WORKER {token('cluster')} {name} 1 900" for name in names]
    agents = await in_batches(greetings, sign_in)
    researcher = await sign_in(f"RESEARCHER {token(OWNERS[0])}")
    started = []
    for job, gang in ((1, agents[:GANG]), (2, agents[GANG:])):
        assert await researcher.ask(order(job, GANG, 1)) == f"OK {job}"
        started += await asyncio.gather(*map(read_start, gang))

    since = time.monotonic()
    restart()
    for agent in agents:
        agent.writer.close()
    researcher = await sign_in(f"RESEARCHER {token(OWNERS[0])}")
    while [await count_absent(researcher, job) for job in (1, 2)] != [GANG, GANG]:
        await asyncio.sleep(0.1)
    since = report("a restart with two gangs of 1,024 running", since)

    agents = await in_batches(list(zip(names, started)), resume)
    assert [await count_absent(researcher, job) for job in (1, 2)] == [0, 0]
    since = report("2,048 members resuming", since)

    for agent in agents[:GANG]:
        agent.send("DONE 1 1")
    await wait_for_state(researcher, 1, "completed")
    assert "recalled=" not in await researcher.ask("STATUS 1")
    since = report("one of those gangs completing", since)

    for agent in agents[GANG + 1 :]:
        agent.writer.close()
    while await count_absent(researcher, 2) < GANG - 1:
        await asyncio.sleep(0.1)
    assert await agents[GANG].ask("FAILED 2 1") == "OK"
    status = await researcher.ask("STATUS 2")
    assert "attempt=1 state=waiting" in status
    assert status.endswith(f"recalled=disappeared by={names[GANG + 1]}")
    assert sum("link=away" in line for line in await researcher.listing("WORKERS")) == GANG - 1
    report("the other failing while 1,023 are absent", since)


def main():
    allow_many_connections()
    with Server("backlog") as server:
        asyncio.run(run_cluster())
        server.stop()
    with Server("graces") as server:
        asyncio.run(asyncio.wait_for(ride_out(server.restart), 100))
        server.stop()


main()
