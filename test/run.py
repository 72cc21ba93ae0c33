#!/usr/bin/env python3
"""Runs the built broker over real sockets, with the fullest car, the longest notes and lists, and a kill.

Each check has a broker and a folder of data to itself, and sets up all that it relies on. Most begin
with a copy of FULL_CAR or LARGEST_SCHOOL, which are slow to make, and so are made once.

The test runner sets PROGRAM and PORT. With an argument, each of the 48 parents fills that many
rides with notes, and 10 is the most that their quotas allow.
"""
import contextlib
import datetime
import os
import shutil
import socket
import subprocess
import sys
import time
from concurrent.futures import ThreadPoolExecutor

PORT = int(os.environ["PORT"])
RIDES = int(sys.argv[1]) if len(sys.argv) > 1 else 1
NOTES_EACH = 50
PARENTS = [f"parent-{n}" for n in range(48)]
NEWCOMERS = [f"newcomer-{n}" for n in range(6)]
NOTES_PER_RIDE = len(PARENTS) * NOTES_EACH
PEOPLE = ["olga", "gran", "pat", "zed"] + PARENTS + NEWCOMERS
POOLS = ["oak"] + [f"{n:p>32}" for n in range(199)]

# Today's ride has at least twelve hours to go in the first of these, and is over in the second.
EARLY = ["--zone", "Etc/GMT+12"]
LATE = ["--zone", "UTC", "--over-at", "00:00"]
TODAY = datetime.datetime.now(datetime.timezone.utc).date()
DATES = [TODAY + datetime.timedelta(weeks=week) for week in range(RIDES)]
DAYS = [TODAY + datetime.timedelta(days=n) for n in range(366)]
YEAR = f"{DAYS[0]} {DAYS[-1]}"

# The folders that `make_full_car` and `make_largest_school` leave.
FULL_CAR = "full-car"
LARGEST_SCHOOL = "largest-school"


# The broker and its clients


def command(calendar=EARLY, organizer="olga", port=PORT, data="data"):
    options = ["--listen", f"127.0.0.1:{port}", "--organizer", organizer, "--data", data]
    return [os.environ["PROGRAM"], *options, *calendar]


def environment(people=PEOPLE):
    return os.environ | {"TOKENS": ",".join(f"{name}:{name}-0123456789abcdef" for name in people)}


class Broker:
    def start(self, calendar=EARLY, missing=()):
        people = [name for name in PEOPLE if name not in missing]
        self.process = subprocess.Popen(command(calendar), env=environment(people), stdout=subprocess.PIPE)
        assert self.process.stdout.readline().startswith(b"listening on ")

    def stop(self):
        waiting = listener("zed")  # No check sends him mail.
        self.process.terminate()
        assert waiting.lines.readline() == "BYE stopping\n"
        assert self.process.wait(timeout=60) == 0

    def kill(self):
        self.process.kill()
        self.process.wait()


@contextlib.contextmanager
def running(copy_of=None, keep_as=None):
    """Runs a broker on a copy of a folder, or else on no data. It has to stop cleanly at the end."""
    if copy_of:
        shutil.copytree(copy_of, "data")

    broker = Broker()
    try:
        broker.start()
        yield broker
        broker.stop()
    finally:
        broker.kill()

    if keep_as:
        os.rename("data", keep_as)
    else:
        shutil.rmtree("data")


class Client:
    def __init__(self, name):
        self.socket = socket.create_connection(("127.0.0.1", PORT), timeout=120)
        self.lines = self.socket.makefile(encoding="utf-8")
        self.ok(f"LOGIN {name}-0123456789abcdef")

    def send(self, request, encoding="utf-8"):
        self.socket.sendall(f"{request}\n".encode(encoding))
        return self.lines.readline()

    def ok(self, request):
        reply = self.send(request).split()
        assert reply[:1] == ["OK"], (request[:60], reply)
        return reply[1:]

    def expect_every_note(self, dates):
        """Reads mail until it has each note of those rides, once and in order."""
        counts = {str(date): 0 for date in dates}
        while any(count < NOTES_PER_RIDE for count in counts.values()):
            _, _, _, date, kind, *rest = self.lines.readline().split()
            if kind == "NOTE":
                counts[date] += 1
                assert int(rest[0]) == counts[date] and len(rest[3]) == 1000, rest[:3]

    def expect_list(self, date):
        """Asks for a ride's notes, and reads them with no mail among them."""
        assert self.ok(f"NOTES oak {date}") == [str(NOTES_PER_RIDE)]
        counts = {parent: 0 for parent in PARENTS}
        for number in range(1, NOTES_PER_RIDE + 1):
            line = self.lines.readline()
            sender = line.split()[3]
            assert line == f"NOTE {number} child-0 {sender} {counts[sender]:x>1000}\n", line[:60]
            counts[sender] += 1


def listener(name):
    client = Client(name)
    client.ok("LISTEN 0")
    return client


def timed(label, work):
    began = time.monotonic()
    work()
    print(f"{label}: {time.monotonic() - began:.2f} s")


def duty_today(asker="olga"):
    return Client(asker).ok(f"CAR oak {TODAY}")[2]


def hand_today_to_pat():
    [swap] = Client("gran").ok(f"SWAP oak {TODAY} pat")
    Client("pat").ok(f"ACCEPT {swap}")


def save_a_year_of_rides():
    for word in ["AWAY", "BACK"]:
        Client("gran").ok(f"{word} {YEAR}")


# The data that checks begin with


def make_full_car():
    """Gran drives Oak's 8 children each week, and their 48 parents fill DATES with the longest notes."""

    def post_notes(parent):
        client = Client(parent)
        for date in DATES:
            for n in range(NOTES_EACH):
                client.ok(f"POST child-0 {date} {n:x>1000}")

    def post_while_driver_listens():
        gran = listener("gran")
        with ThreadPoolExecutor(len(PARENTS)) as pool:
            posting = pool.map(post_notes, PARENTS)
            gran.expect_every_note(DATES)
            list(posting)

    with running(keep_as=FULL_CAR) as broker:
        olga = Client("olga")
        olga.ok(f"TURN oak {TODAY} gran")
        for n in range(8):
            olga.ok(f"HOUSEHOLD home-{n} {','.join(PARENTS[6 * n:6 * n + 6])}")
            olga.ok(f"CHILD child-{n} oak home-{n}")

        # This client never reads, which mustn't hold anyone else up.
        stalled = listener(PARENTS[0])
        timed("posting", post_while_driver_listens)
        stalled.socket.close()

        # So each note that a check finds has outlasted a kill.
        broker.kill()
        broker.start()


def make_largest_school():
    """FULL_CAR and 199 more full pools, with the longest names. Gran drives them all every day, but
    for today's Oak, which is Pat's."""
    with running(FULL_CAR, keep_as=LARGEST_SCHOOL):
        olga = Client("olga")
        homes = ",".join(f"home-{n % 8}" for n in range(12))
        for pool in POOLS:
            for date in DAYS[:7]:
                olga.ok(f"TURN {pool} {date} gran")
        for n in range(8 * 199):
            olga.ok(f"CHILD {n:c>32} {POOLS[1 + n // 8]} {homes} {TODAY}")
        hand_today_to_pat()


# The checks


def refuse_bad_starts():
    """None of them starts, and the broker that's running carries on."""
    with running():
        olga = Client("olga")
        for line in [f"HOUSEHOLD lee {PARENTS[0]}", f"TURN oak {TODAY} gran", "CHILD mia oak lee"]:
            olga.ok(line)

        apart = {"port": PORT + 1, "data": "other"}
        for line, people, code in [
            (command(port=PORT + 1), PEOPLE, 3),
            (command(data="other"), PEOPLE, 1),
            (command(**apart), PEOPLE + ["Sam"], 2),
            (command(organizer="nobody", **apart), PEOPLE, 2),
            (command(["--zone", "Mars/Olympus"], **apart), PEOPLE, 2),
        ]:
            assert subprocess.run(line, env=environment(people), timeout=60).returncode == code, line

        assert Client(PARENTS[0]).ok(f"POST mia {TODAY} Cello") == ["1", "driver=gran"]


def list_a_full_rides_notes():
    def list_all_at_once():
        with ThreadPoolExecutor(len(PARENTS)) as pool:
            list(pool.map(lambda parent: Client(parent).expect_list(TODAY), PARENTS))

    with running(FULL_CAR):
        # A note in the wrong encoding isn't added to the list, and leaves the connection open.
        olga = Client("olga")
        assert olga.send(f"POST child-0 {TODAY} café", encoding="latin-1").startswith("ERR encoding ")

        timed("a ride's notes", lambda: Client("gran").expect_list(TODAY))
        timed("every parent's list at once", list_all_at_once)
        assert olga.send(f"NOTES oak {TODAY}").startswith("ERR audience ")


def keep_the_largest_changes_through_a_kill():
    with running(FULL_CAR) as broker:
        olga, gran = Client("olga"), Client("gran")
        timed("a year away", lambda: gran.ok(f"AWAY {YEAR}"))
        timed("a swap", hand_today_to_pat)
        timed("the former driver's notes", lambda: gran.expect_list(TODAY))

        # A household has to keep one of its parents at each step.
        timed("five newcomers", lambda: olga.ok(f"HOUSEHOLD home-0 {','.join(PARENTS[:1] + NEWCOMERS[:5])}"))
        olga.ok(f"HOUSEHOLD home-0 {','.join(NEWCOMERS)}")
        timed("a year's holiday", lambda: olga.ok(f"HOLIDAY {YEAR}"))
        timed("calling it off", lambda: olga.ok(f"SCHOOLDAY {YEAR}"))

        broker.kill()
        timed("a restart", broker.start)
        assert duty_today("pat") == "driver=pat"
        listener("pat").expect_every_note([TODAY])
        timed("catching up", lambda: listener(NEWCOMERS[0]).expect_every_note(DATES))


def lose_tokens_and_restore_them():
    with running(FULL_CAR) as broker:
        save_a_year_of_rides()
        hand_today_to_pat()
        broker.stop()
        timed("a start without the drivers", lambda: broker.start(missing=["gran", "pat"]))
        assert duty_today() == "no-driver=gone:pat"

        broker.stop()
        timed("a start with them again", broker.start)
        assert duty_today() == "driver=pat"
        listener("pat").expect_every_note([TODAY])


def end_today_and_reopen_it():
    with running(FULL_CAR) as broker:
        hand_today_to_pat()
        broker.stop()
        broker.start(LATE)
        assert Client("olga").send(f"CAR oak {TODAY}").startswith("ERR over ")
        time.sleep(1)  # The sweeper has its turn.

        broker.stop()
        broker.start()
        assert duty_today() == "driver=pat"
        listener("pat").expect_every_note([TODAY])


def find_cover_for_the_fullest_car():
    with running(FULL_CAR) as broker:
        hand_today_to_pat()
        assert Client("pat").ok(f"ASK oak {TODAY}") == []
        broker.stop()
        broker.start()
        timed("a volunteer", lambda: Client("olga").ok(f"VOLUNTEER oak {TODAY}"))
        assert duty_today() == "driver=olga"
        listener("olga").expect_every_note([TODAY])


def list_every_ride_of_the_largest_school():
    month = DAYS[:31]
    rides = [["RIDE", pool, str(date)] for date in month for pool in sorted(POOLS)]
    rides.remove(["RIDE", "oak", str(TODAY)])  # It's the only one that isn't Gran's.

    def expect_grans_rides(name, word):
        client = Client(name)
        assert client.ok(f"{word} {month[0]} {month[-1]}") == [str(len(rides))]
        assert [client.lines.readline().split()[:3] for _ in rides] == rides

    with running(LARGEST_SCHOOL) as broker:
        timed("every ride", lambda: expect_grans_rides("gran", "RIDES"))
        broker.stop()
        broker.start(missing=["gran"])
        timed("every uncovered ride", lambda: expect_grans_rides(PARENTS[0], "UNCOVERED"))


def correct_a_year_of_notes():
    """A child comes back to the fullest car, whose every ride says that they won't be riding."""
    with running(LARGEST_SCHOOL):
        olga = Client("olga")
        olga.ok(f"LEAVE {0:c>32}")  # That frees a seat in the second pool.

        # The child's own parents have used up their quotas, so two more join them.
        olga.ok(f"HOUSEHOLD home-0 {','.join(PARENTS[:4] + NEWCOMERS[:2])}")
        for parent, pool, word in [(NEWCOMERS[0], "oak", "ABSENT"), (NEWCOMERS[1], POOLS[1], "PRESENT")]:
            olga.ok(f"CHILD child-0 {pool} home-0")
            client = Client(parent)
            for date in DAYS:
                client.ok(f"{word} child-0 {date}")

        timed("a year of corrections", lambda: olga.ok("CHILD child-0 oak home-0"))
        parent = Client(PARENTS[-1])
        for date in DAYS:
            [count] = parent.ok(f"NOTES oak {date}")
            notes = [parent.lines.readline() for _ in range(int(count))]
            assert notes[-1] == f"NOTE {count} child-0 olga (is riding after all)\n", notes[-1][:60]


make_full_car()
make_largest_school()

# These can run in any order.
refuse_bad_starts()
list_a_full_rides_notes()
keep_the_largest_changes_through_a_kill()
lose_tokens_and_restore_them()
end_today_and_reopen_it()
find_cover_for_the_fullest_car()
list_every_ride_of_the_largest_school()
correct_a_year_of_notes()
