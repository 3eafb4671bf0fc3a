#!/usr/bin/env python3
"""Tries the built program, $PROGRAM, with real sockets, commands and signals."""
import contextlib
import hashlib
import itertools
import json
import os
import re
import resource
import signal
import socket
import struct
import subprocess
import sys
import threading
import time

PROGRAM = os.environ["PROGRAM"]
PORT = int(os.environ["PORT"])
BACKEND_PORT = PORT + 1
OPTIONS = ["--config", "retirer.json", "--data", "data"]
MONITOR = "127.0.0.9"


def reset(connection):
    connection.setsockopt(socket.SOL_SOCKET, socket.SO_LINGER, struct.pack("ii", 1, 0))
    connection.close()


def serve_backend():
    """The service. It echoes, unless it's sent "crash", "upload" or "refuse"."""
    def take_upload(client):
        client.sendall(b"go on")
        ending = "broken" if is_reset(client.makefile("rb").read) else "finished"
        with open("upload.new", "w") as file:
            file.write(ending)
        os.rename("upload.new", "upload")

    def echo(client):
        with client, contextlib.suppress(OSError):
            while chunk := client.recv(1 << 16):
                if chunk == b"crash":
                    return reset(client)
                if chunk == b"upload":
                    return take_upload(client)
                if chunk == b"refuse":
                    client.sendall(b"go on")
                    time.sleep(0.1)  # The relay is stuck writing to it by then.
                    return client.sendall(b"too large")
                client.sendall(chunk)

    signal.alarm(300)  # It ends by itself, even if the test is killed.
    with open("backend.pid", "w") as file:
        file.write(str(os.getpid()))
    listener = socket.create_server(("127.0.0.1", BACKEND_PORT), backlog=4096)
    while True:
        threading.Thread(target=echo, args=(listener.accept()[0],), daemon=True).start()


def is_listening(port):
    try:
        socket.create_connection(("127.0.0.1", port), 10, (MONITOR, 0)).close()
        return True
    except (ConnectionRefusedError, ConnectionResetError):
        return False


def wait_until(condition):
    deadline = time.monotonic() + 60
    while not condition():
        assert time.monotonic() < deadline, "gave up waiting"
        time.sleep(0.05)


def connect(source="127.0.0.2"):
    return socket.create_connection(("127.0.0.1", PORT), 60, (source, 0))


def call(source="127.0.0.2"):
    with connect(source) as connection:
        connection.sendall(b"hello")
        connection.shutdown(socket.SHUT_WR)
        return connection.makefile("rb").read()


def is_reset(action):
    try:
        action()
    except TimeoutError:
        raise
    except OSError:
        return True
    return False


def report():
    return subprocess.check_output([PROGRAM, "report", *OPTIONS], text=True)


START = f"'{sys.executable}' '{os.path.abspath(__file__)}' backend >/dev/null 2>&1 &"
STOP = "kill $(cat backend.pid) && rm backend.pid"


def service_at(host, name):
    ports = [{"listen": f"{host}:{PORT}", "backend": f"{host}:{BACKEND_PORT}"}]
    return {"name": name, "ports": ports, "stop": STOP, "start": START}


@contextlib.contextmanager
def retirer(quiet_period, between_trials="500ms", other_services=(), log=None, **more_policy):
    policy = {
        "health_checkers": [MONITOR],
        "quiet_period": quiet_period,
        "first_trial": "1s",
        "between_trials": between_trials,
        "trials": 2,
        **more_policy,
    }
    services = [*other_services, service_at("127.0.0.1", "payroll")]
    with open("retirer.json", "w") as file:
        json.dump({"check_every": "100ms", "policy": policy, "services": services}, file)
    process = subprocess.Popen([PROGRAM, "run", *OPTIONS], stderr=log)
    try:
        wait_until(lambda: is_listening(PORT))
        yield process
    finally:
        process.kill()
        process.wait()


def test_retiring_and_waking():
    with retirer("2s") as process:
        assert call() == b"hello"
        wait_until(lambda: report().startswith("Ready for removal: payroll\n"))
        assert is_reset(lambda: call(MONITOR)) and not is_listening(BACKEND_PORT)
        process.terminate()
        assert process.wait(30) == 0

    with retirer("2s", between_trials="1h"):
        assert not is_listening(BACKEND_PORT)
        assert call("127.0.0.3") == b"hello"
        assert report().startswith("Ready for removal: none\n") and "127.0.0.3" in report()

    time.sleep(0.5)
    assert is_listening(BACKEND_PORT), "the service died with the retirer that started it"


def test_a_large_stream_to_a_slow_reader():
    block, blocks = os.urandom(1 << 20), 256

    def send(connection):
        for _ in range(blocks):
            connection.sendall(block)
        connection.shutdown(socket.SHUT_WR)

    sent, received = hashlib.sha256(), hashlib.sha256()
    for _ in range(blocks):
        sent.update(block)
    with connect() as connection:
        threading.Thread(target=send, args=(connection,)).start()
        left = blocks * len(block)
        while chunk := connection.recv(1 << 16):
            received.update(chunk)
            left -= len(chunk)
            if left < len(block):
                time.sleep(0.05)  # The relay has closed by now, with the end still on its way.
    assert received.digest() == sent.digest()


def test_a_broken_connection_is_passed_on():
    with connect() as connection:
        connection.sendall(b"crash")
        assert is_reset(lambda: connection.recv(1))


def ending_of_upload(end):
    """How an upload looks to the service, if `end` is called in the middle of it."""
    with connect() as connection:
        connection.sendall(b"upload")
        assert connection.recv(100) == b"go on"
        connection.sendall(b"the first half")
        end(connection)
        wait_until(lambda: os.path.exists("upload"))
    with open("upload") as file:
        os.remove("upload")
        return file.read()


def test_only_a_finished_upload_looks_finished():
    with retirer("1h") as process:
        assert ending_of_upload(lambda caller: caller.shutdown(socket.SHUT_WR)) == "finished"
        assert ending_of_upload(reset) == "broken"
        assert ending_of_upload(lambda _: process.kill()) == "broken"


def test_the_answer_to_a_refused_upload_is_passed_on():
    def upload(connection):
        with contextlib.suppress(OSError):
            while True:
                connection.sendall(bytes(1 << 16))

    for _ in range(10):
        with connect() as connection:
            connection.sendall(b"refuse")
            assert connection.recv(5) == b"go on"
            uploader = threading.Thread(target=upload, args=(connection,))
            uploader.start()
            assert connection.recv(100) == b"too large"
            uploader.join()


def both_ends(host):
    """The caller's and the service's ends of a call to the service at `host`."""
    with socket.create_server((host, BACKEND_PORT)) as listener:
        listener.settimeout(60)
        caller = socket.create_connection((host, PORT), 60)
        return caller, listener.accept()[0]


def services_in_use():
    return set(re.findall(r"(\S+): running\n.*: quiet for 0s", report()))


def test_a_connection_is_use_while_one_end_can_still_send():
    """Gives each pair of endings, in each order, a service of its own."""
    endings = ["stays", "finishes", "resets", "finishes_and_resets"]
    cases = list(itertools.product(["caller", "service"], endings, endings))
    services = [service_at(f"127.2.0.{n + 1}", "-".join(case)) for n, case in enumerate(cases)]
    with retirer("1h", other_services=services):
        calls = [both_ends(f"127.2.0.{n + 1}") for n in range(len(cases))]
        calls = [ends if case[0] == "caller" else ends[::-1] for case, ends in zip(cases, calls)]
        for side in [0, 1]:
            for (_, *ending), ends in zip(cases, calls):
                if "finishes" in ending[side]:
                    with contextlib.suppress(OSError):  # The other end may have reset it.
                        ends[side].sendall(b"last words")
                        ends[side].shutdown(socket.SHUT_WR)
            time.sleep(0.5)  # The relay has passed that on by then.
            for (_, *ending), ends in zip(cases, calls):
                if "resets" in ending[side]:
                    reset(ends[side])

        still_open = [("stays", "stays"), ("stays", "finishes"), ("finishes", "stays")]
        in_use = {"-".join(case) for case in cases if case[1:] in still_open}
        wait_until(lambda: services_in_use() == in_use)
        time.sleep(2)
        assert services_in_use() == in_use
        for (_, one, other), (_, second) in zip(cases, calls):
            if "finishes" in one and other == "stays":
                assert second.makefile("rb").read() == b"last words"


def test_a_log_that_nobody_reads_holds_up_no_call():
    with retirer("1h", other_services=[service_at("127.3.0.1", "down")], log=subprocess.PIPE):
        for _ in range(2000):  # Each gets a line in the log, and a pipe holds about a thousand.
            assert is_reset(lambda: socket.create_connection(("127.3.0.1", PORT), 20).recv(1))
        assert call() == b"hello"


def test_many_callers():
    at_once = min(2000, resource.getrlimit(resource.RLIMIT_NOFILE)[0] // 4)
    sources = [f"127.1.{index // 250}.{index % 250 + 1}" for index in range(10_000)]
    for first in range(0, len(sources), at_once):
        connections = [(source, connect(source)) for source in sources[first:first + at_once]]
        for source, connection in connections:
            connection.sendall(source.encode())
        for source, connection in connections:
            assert connection.recv(100) == source.encode()
        for _, connection in connections:
            connection.close()
    wait_until(lambda: report().count("  127.1.") == len(sources))


def test_many_declared_callers():
    """The history is the one with 10,000 callers. As many again are declared, and never called."""
    due = ["weekly Mon", "monthly 31", "quarterly Apr 5", "half-yearly Jan 5", "yearly Jan 20"]
    sources = [f"127.{net}.{n // 250}.{n % 250 + 1}" for net in [1, 2] for n in range(10_000)]
    callers = [{"name": f"job-{n}", "address": at, "due": due} for n, at in enumerate(sources)]
    callers[-1]["missed_visits"] = 2**63 - 1
    with open("retirer.json", "w") as file:
        json.dump({"services": [{**service_at("127.0.0.1", "payroll"), "callers": callers}]}, file)
    text = report()
    assert text.count("declared weekly (Mon)") == 20_000 and text.count(" never ") == 10_000
    assert "\n  No verdict before 9999-12-31, waiting for job-19999 (127.2.39.250)\n" in text


def test_a_rename_is_refused_among_odd_leftovers():
    """The history is the one with 10,000 callers."""
    with open("data/junk.history", "w") as file:
        file.write("not a history\n")
    os.mkfifo("data/fifo.history")
    os.symlink("nowhere", "data/link.history")
    before = sorted(os.listdir("data"))
    with open("retirer.json", "w") as file:
        json.dump({"services": [service_at("localhost", "wages")]}, file)
    result = subprocess.run([PROGRAM, "run", *OPTIONS], capture_output=True, text=True, timeout=60)
    assert result.returncode == 1 and "data/payroll.history" in result.stderr, result
    assert sorted(os.listdir("data")) == before
    assert report() == "Ready for removal: none\n\nwages: not watched yet\n"


def test_many_callers_are_forgotten():
    """The history is the one with 10,000 callers, and two more from the other tests."""
    assert os.path.getsize("data/payroll.history") > 100_000
    with retirer("1h", forget_after="1ms"):
        last_lines = f"\n  Forgotten callers: 10,002\n  Health checkers, not counted: {MONITOR}\n"
        wait_until(lambda: report().endswith("(2 needed)" + last_lines))
        assert os.path.getsize("data/payroll.history") < 1000


def main():
    _, most_files = resource.getrlimit(resource.RLIMIT_NOFILE)
    resource.setrlimit(resource.RLIMIT_NOFILE, (min(most_files, 16384), most_files))
    subprocess.run(START, shell=True, check=True)
    try:
        wait_until(lambda: is_listening(BACKEND_PORT))
        test_retiring_and_waking()
        test_only_a_finished_upload_looks_finished()
        test_a_connection_is_use_while_one_end_can_still_send()
        test_a_log_that_nobody_reads_holds_up_no_call()
        with retirer("1h"):
            test_a_large_stream_to_a_slow_reader()
            test_a_broken_connection_is_passed_on()
            test_the_answer_to_a_refused_upload_is_passed_on()
            test_many_callers()
        test_many_declared_callers()
        test_a_rename_is_refused_among_odd_leftovers()
        test_many_callers_are_forgotten()
    finally:
        subprocess.run(STOP, shell=True)


if sys.argv[1:] == ["backend"]:
    serve_backend()
else:
    main()
