"""What the scripts here share. This has no #! line, so it isn't run as a test."""
import json
import os
import pathlib
import resource
import subprocess
import sys

sys.path.insert(0, str(pathlib.Path(__file__).resolve().parent.parent / "demo"))
import city as demo_city
import day as demo_day
import routing_service

PROGRAM = os.environ["PROGRAM"]
PROCESSOR_SECONDS_FOR_A_HISTORY = 10


def place_in_city(rng):
    return {"lat": rng.gauss(51.5, 0.03), "lon": rng.gauss(0, 0.05)}


def line_of(event):
    return json.dumps(event) + "\n"


def position_lines(rng, count, prefix="d"):
    return [line_of(dict(type="position", driver=f"{prefix}{n}", at=place_in_city(rng))) for n in range(count)]


def request_lines(rng, count):
    return [line_of(dict(type="request", rider=f"r{n}", at=place_in_city(rng))) for n in range(count)]


def start_worker(options, stderr=None):
    """Starts the worker, with a routing service of its own, and pipes to its input and output."""
    return subprocess.Popen(
        [PROGRAM, *options.split()],
        stdin=subprocess.PIPE,
        stdout=subprocess.PIPE,
        stderr=stderr,
        env=dict(os.environ, ROUTING_URL=routing_service.start()),
        text=True,
    )


def run_worker(options, lines):
    """Gives the worker all of its input at once, and returns its notices."""
    worker = start_worker(options)
    output, _ = worker.communicate("".join(lines))
    assert worker.returncode == 0, worker.returncode
    return [json.loads(line) for line in output.splitlines()]


def processor_seconds():
    usage = resource.getrusage(resource.RUSAGE_CHILDREN)
    return usage.ru_utime + usage.ru_stime


def replay(name, events, windows="3s", options=""):
    """Returns each history's line, once it has checked that they were quick and count every request."""
    count = 1 + len(windows.split(","))
    limit = PROCESSOR_SECONDS_FOR_A_HISTORY * count
    started = processor_seconds()
    run = subprocess.run(
        [PROGRAM, "replay", "--windows", windows, *options.split()],
        input="".join(map(line_of, sorted(events, key=lambda event: event["ms"]))),
        stdout=subprocess.PIPE,
        text=True,
        preexec_fn=lambda: resource.setrlimit(resource.RLIMIT_CPU, (limit, limit)),
    )
    took = processor_seconds() - started
    print(f"{name}: {count} histories in {took:.1f} s")
    assert run.returncode == 0 and took < limit, f"{name}: failed, or was stopped after {limit} s"

    histories = [json.loads(line) for line in run.stdout.splitlines()]
    assert len(histories) == count, histories
    requests = sum(event["type"] == "request" for event in events)
    for history in histories:
        assert history["served"] + history["canceled"] + history["unserved"] == requests, history
    return histories
