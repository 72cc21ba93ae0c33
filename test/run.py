#!/usr/bin/env python3
"""Runs the built broker over real sockets, with the fullest car, the longest notes and lists, and a kill.

The test runner sets PROGRAM and PORT. With an argument, each of the 48 parents fills that many
rides with notes, and 10 is the most that their quotas allow.
"""
import datetime
import os
import shutil
import socket
import subprocess
import sys
import time
from concurrent.futures import ThreadPoolExecutor

PORT = int(os.environ["PORT"])
RIDES = int(sys.argv[1]) if len(sys.argv) > 1 else 1
NOTES_EACH = 50
PARENTS = [f"parent-{n}" for n in range(48)]
NEWCOMERS = [f"newcomer-{n}" for n in range(6)]
NOTES_PER_RIDE = len(PARENTS) * NOTES_EACH
PEOPLE = ["olga", "gran", "pat", "zed"] + PARENTS + NEWCOMERS


# Today's ride has at least twelve hours to go in the first of these, and is over in the second.
EARLY = ["--zone", "Etc/GMT+12"]
LATE = ["--zone", "UTC", "--over-at", "00:00"]
TODAY = datetime.datetime.now(datetime.timezone.utc).date()
DATES = [TODAY + datetime.timedelta(weeks=week) for week in range(RIDES)]
YEAR = f"{TODAY} {TODAY + datetime.timedelta(days=365)}"


def command(calendar, organizer="olga", port=PORT):
    options = ["--listen", f"127.0.0.1:{port}", "--organizer", organizer]
    return [os.environ["PROGRAM"], *options, *calendar]


def environment(missing=()):
    tokens = [f"{name}:{name}-0123456789abcdef" for name in PEOPLE if name not in missing]
    return os.environ | {"TOKENS": ",".join(tokens)}


def start(calendar=EARLY, missing=()):
    global server
    server = subprocess.Popen(command(calendar), env=environment(missing), stdout=subprocess.PIPE)
    assert server.stdout.readline().startswith(b"listening on ")


class Client:
    def __init__(self, name):
        self.socket = socket.create_connection(("127.0.0.1", PORT), timeout=120)
        self.lines = self.socket.makefile(encoding="utf-8")
        self.ok(f"LOGIN {name}-0123456789abcdef")

    def ok(self, request):
        self.socket.sendall(f"{request}\n".encode())
        reply = self.lines.readline().split()
        assert reply[:1] == ["OK"], (request[:60], reply)
        return reply[1:]

    def expect_every_note(self, dates):
        """Reads mail until it has each note of those rides, once and in order."""
        counts = {str(date): 0 for date in dates}
        while any(count < NOTES_PER_RIDE for count in counts.values()):
            _, _, _, date, kind, *rest = self.lines.readline().split()
            if kind == "NOTE":
                counts[date] += 1
                assert int(rest[0]) == counts[date] and len(rest[3]) == 1000, rest[:3]

    def expect_list(self, date):
        """Asks for a ride's notes, and reads them with no mail among them."""
        assert self.ok(f"NOTES oak {date}") == [str(NOTES_PER_RIDE)]
        counts = {parent: 0 for parent in PARENTS}
        for number in range(1, NOTES_PER_RIDE + 1):
            line = self.lines.readline()
            sender = line.split()[3]
            assert line == f"NOTE {number} child-0 {sender} {counts[sender]:x>1000}\n", line[:60]
            counts[sender] += 1


def timed(label, work):
    began = time.monotonic()
    work()
    print(f"{label}: {time.monotonic() - began:.2f} s")


def listener(name):
    client = Client(name)
    client.ok("LISTEN 0")
    return client


def post_notes(parent):
    client = Client(parent)
    for date in DATES:
        for n in range(NOTES_EACH):
            client.ok(f"POST child-0 {date} {n:x>1000}")


def post_while_driver_listens():
    gran = listener("gran")
    with ThreadPoolExecutor(len(PARENTS)) as pool:
        posting = pool.map(post_notes, PARENTS)
        gran.expect_every_note(DATES)
        list(posting)


def list_notes_all_at_once():
    with ThreadPoolExecutor(len(PARENTS)) as pool:
        list(pool.map(lambda parent: Client(parent).expect_list(DATES[0]), PARENTS))


def stop():
    waiting = listener("zed")  # He has no mail.
    server.terminate()
    assert waiting.lines.readline() == "BYE stopping\n"
    assert server.wait(timeout=60) == 0


def end_today_and_reopen_it():
    start(LATE)
    client = Client("olga")
    client.socket.sendall(f"CAR oak {TODAY}\n".encode())
    assert client.lines.readline().startswith("ERR over ")
    time.sleep(1)  # The sweeper has its turn.
    stop()

    start()
    assert Client("olga").ok(f"CAR oak {TODAY}")[2] == "driver=pat"
    listener("pat").expect_every_note(DATES[:1])
    stop()


def lose_tokens_and_restore_them():
    timed("a start without the drivers", lambda: start(missing=["gran", "pat"]))
    assert Client("olga").ok(f"CAR oak {TODAY}")[2] == "no-driver=gone:pat"
    stop()

    timed("a start with them again", start)
    assert Client("olga").ok(f"CAR oak {TODAY}")[2] == "driver=pat"
    stop()


def find_cover_for_the_fullest_car():
    start()
    assert Client("pat").ok(f"ASK oak {TODAY}") == []
    stop()

    start()
    olga = Client("olga")
    timed("a volunteer", lambda: olga.ok(f"VOLUNTEER oak {TODAY}"))
    assert olga.ok(f"CAR oak {TODAY}")[2] == "driver=olga"
    listener("olga").expect_every_note(DATES[:1])


def list_every_ride_of_the_largest_school():
    """Oak and 199 more full pools, with the longest names, ride on each of 31 days."""
    olga = Client("olga")
    month = [TODAY + datetime.timedelta(days=n) for n in range(31)]
    pools = ["oak"] + [f"{n:p>32}" for n in range(199)]
    homes = ",".join(f"home-{n % 8}" for n in range(12))
    for pool in pools:
        for date in month[:7]:
            olga.ok(f"TURN {pool} {date} gran")
    for n in range(8 * 199):
        olga.ok(f"CHILD {n:c>32} {pools[1 + n // 8]} {homes} {TODAY}")

    def expect_every_ride(name, word, skipped=0):
        client = Client(name)
        rides = [["RIDE", pool, str(date)] for date in month for pool in sorted(pools)][skipped:]
        assert client.ok(f"{word} {month[0]} {month[-1]}") == [str(len(rides))]
        assert [client.lines.readline().split()[:3] for _ in rides] == rides

    # Olga drives the first of them, which is today's Oak.
    timed("every ride", lambda: expect_every_ride("gran", "RIDES", skipped=1))
    stop()
    start(missing=["gran"])
    timed("every uncovered ride", lambda: expect_every_ride(NEWCOMERS[0], "UNCOVERED", skipped=1))
    stop()


def correct_a_year_of_notes():
    """A child comes back to the fullest car, whose every ride says that they won't be riding."""
    start()
    olga, dates = Client("olga"), [TODAY + datetime.timedelta(days=n) for n in range(366)]
    olga.ok(f"LEAVE {0:c>32}")
    for parent, pool, word in [(NEWCOMERS[0], "oak", "ABSENT"), (NEWCOMERS[1], f"{0:p>32}", "PRESENT")]:
        olga.ok(f"CHILD child-0 {pool} home-0")
        client = Client(parent)
        for date in dates:
            client.ok(f"{word} child-0 {date}")

    timed("a year of corrections", lambda: olga.ok("CHILD child-0 oak home-0"))
    parent = Client(PARENTS[-1])
    for date in dates:
        [count] = parent.ok(f"NOTES oak {date}")
        notes = [parent.lines.readline() for _ in range(int(count))]
        assert notes[-1] == f"NOTE {count} child-0 olga (is riding after all)\n", notes[-1][:60]
    stop()


def refuse_second_brokers():
    """None of them starts, and the first carries on."""
    start()
    olga = Client("olga")
    for line in [f"HOUSEHOLD lee {PARENTS[0]}", f"TURN oak {TODAY} gran", "CHILD child-0 oak lee"]:
        olga.ok(line)

    capital = environment() | {"TOKENS": environment()["TOKENS"] + ",Sam:sam-0123456789abcdef"}
    for line, env, code in [
        (command(EARLY, port=PORT + 1), environment(), 3),
        (command(EARLY) + ["--data", "other"], environment(), 1),
        (command(EARLY, port=PORT + 1) + ["--data", "other"], capital, 2),
    ]:
        assert subprocess.run(line, env=env, timeout=60).returncode == code, line
    assert Client(PARENTS[0]).ok(f"POST child-0 {TODAY} Cello") == ["1", "driver=gran"]
    stop()
    shutil.rmtree("data")


def check():
    olga = Client("olga")
    olga.ok(f"TURN oak {DATES[0]} gran")
    for n in range(8):
        olga.ok(f"HOUSEHOLD home-{n} {','.join(PARENTS[6 * n:6 * n + 6])}")
        olga.ok(f"CHILD child-{n} oak home-{n}")

    olga.socket.sendall(f"POST child-0 {DATES[0]} café\n".encode("latin-1"))
    assert olga.lines.readline().startswith("ERR encoding ")

    # This client never reads, which mustn't hold anyone else up.
    stalled = listener(PARENTS[0])
    timed("posting", post_while_driver_listens)
    stalled.socket.close()

    gran = Client("gran")
    timed("a ride's notes", lambda: gran.expect_list(DATES[0]))
    timed("every parent's list at once", list_notes_all_at_once)
    olga.socket.sendall(f"NOTES oak {DATES[0]}\n".encode())
    assert olga.lines.readline().startswith("ERR audience ")

    timed("a year away", lambda: gran.ok(f"AWAY {YEAR}"))
    [swap] = gran.ok(f"SWAP oak {DATES[0]} pat")
    timed("a swap", lambda: Client("pat").ok(f"ACCEPT {swap}"))
    timed("the former driver's notes", lambda: gran.expect_list(DATES[0]))
    # A household has to keep one of its parents at each step.
    timed("five newcomers", lambda: olga.ok(f"HOUSEHOLD home-0 {','.join(PARENTS[:1] + NEWCOMERS[:5])}"))
    olga.ok(f"HOUSEHOLD home-0 {','.join(NEWCOMERS)}")
    timed("a year's holiday", lambda: olga.ok(f"HOLIDAY {YEAR}"))
    timed("calling it off", lambda: olga.ok(f"SCHOOLDAY {YEAR}"))

    server.kill()
    server.wait()
    timed("a restart", start)
    assert Client("pat").ok(f"CAR oak {DATES[0]}")[2] == "driver=pat"
    listener("pat").expect_every_note(DATES[:1])
    timed("catching up", lambda: listener(NEWCOMERS[0]).expect_every_note(DATES))

    Client("gran").ok(f"BACK {YEAR}")
    stop()
    lose_tokens_and_restore_them()
    end_today_and_reopen_it()
    find_cover_for_the_fullest_car()
    list_every_ride_of_the_largest_school()
    correct_a_year_of_notes()


for bad in [command(EARLY, organizer="nobody"), command(["--zone", "Mars/Olympus"])]:
    assert subprocess.run(bad, env=environment(), timeout=20).returncode == 2

try:
    refuse_second_brokers()
    start()
    check()
finally:
    server.kill()
