#!/usr/bin/env python3
"""Runs the built server on real sockets, through an outage at many schools and at the quotas.

`stet test --scripts` sets PROGRAM and PORT. These set the sizes:

SCHOOLS     How many schools sit the statewide exam, with 200 seats each. It's at least 2, and 25 by default.
STUTTERING  How many seats, in the largest exam and in the largest room, freeze so often that they have
            nearly all the spans that they may. It's from 1 to 3,000, and 100 by default.
REFUSED     How many seats get EARLY for all the datagrams that they can remember. It's from 1 to 3,000,
            and 500 by default.
"""
import contextlib
import hmac
import math
import os
import socket
import subprocess
import time
from concurrent.futures import ThreadPoolExecutor

ADDRESS = ("127.0.0.1", int(os.environ["PORT"]))
SCHOOLS = [f"school-{n}" for n in range(int(os.environ.get("SCHOOLS", 25)))]
STUTTERING = int(os.environ.get("STUTTERING", 100))
REFUSED = int(os.environ.get("REFUSED", 500))

# The exams last three hours, with a ten-minute break, and are over. Other times are seconds from START.
START = int(time.time()) - 4 * 3600
LENGTH = 3 * 3600
BREAK_START, BREAK_END = 3600, 4200
WORKING_SECONDS = LENGTH - (BREAK_END - BREAK_START)

# A stuttering seat sends six datagrams from the end of the break, each with about 1,000 bytes of short
# freezes. A freeze and the usable time before it are two spans, and a seat may have 3,000.
PARTS = 6

# In the largest exam, it repeats "u2f2", and reports nothing else.
EXAM_FREEZES_PER_PART = 249
EXAM_FREEZES = PARTS * EXAM_FREEZES_PER_PART
EXAM_LOST = 2 * EXAM_FREEZES
EXAM_UNKNOWN = WORKING_SECONDS - 4 * EXAM_FREEZES

# In the largest room, it repeats "u1f1", besides the two minutes that every seat there loses.
ROOM_FREEZES_PER_PART = 248
ROOM_FREEZES = PARTS * ROOM_FREEZES_PER_PART
ROOM_LOST = 120 + ROOM_FREEZES


def token_of(school):
    return f"a-long-token-for-{school}"


def span(start, end):
    return "/".join(time.strftime("%Y-%m-%dT%H:%M:%SZ", time.gmtime(START + at)) for at in (start, end))


@contextlib.contextmanager
def timed(what):
    began = time.monotonic()
    yield
    print(f"{what}: {time.monotonic() - began:.2f} s", flush=True)


@contextlib.contextmanager
def running_server():
    address = "%s:%d" % ADDRESS
    tokens = ",".join(f"ann@{school}:{token_of(school)}" for school in SCHOOLS)
    server = subprocess.Popen(
        [os.environ["PROGRAM"], "--devices", address, "--supervisors", address],
        env={**os.environ, "TOKENS": tokens, "SEAT_SECRET": "the-secret-behind-every-key"},
        stdout=subprocess.PIPE,
    )
    try:
        assert server.stdout.readline().startswith(b"listening")
        yield server
    finally:
        server.kill()
        server.wait()


class Supervisor:
    def __init__(self, school):
        self.stream = socket.create_connection(ADDRESS, timeout=120).makefile("rw")
        self.ask(f"AUTH {token_of(school)}")

    def ask(self, line):
        print(line, file=self.stream, flush=True)
        status, *words = self.stream.readline().split()
        assert status == "OK", (line, words)
        return words

    def listing(self, line):
        return [self.stream.readline().strip() for _ in range(int(self.ask(line)[0]))]

    def enroll(self, exam, rooms, desks):
        """Returns each seat's code and key."""
        seats = []
        for room in range(rooms):
            self.ask(f"ROOM {exam} {room} {span(0, LENGTH)} {span(BREAK_START, BREAK_END)}")
            seats += [self.ask(f"SEAT {exam} {room} {desk}") for desk in range(desks)]
        return seats


def signed(key, message):
    return f"{message} {hmac.new(key.encode(), message.encode(), 'sha256').hexdigest()}".encode()


def deliver(reports, expected=b"ACK"):
    """Sends each (seat, number, start, beats) until it has its receipt, 500 at a time."""
    unsent = list(enumerate(reports))
    waiting = {}
    deadline = time.monotonic() + 240
    with socket.socket(type=socket.SOCK_DGRAM) as link:
        link.setsockopt(socket.SOL_SOCKET, socket.SO_RCVBUF, 1 << 20)
        link.connect(ADDRESS)
        link.settimeout(1)
        while unsent or waiting:
            assert time.monotonic() < deadline, "some heartbeats were never acknowledged"
            while unsent and len(waiting) < 500:
                # All the seats share this socket, so the device's name tells their receipts apart.
                device, ((code, key), number, start, beats) = unsent.pop()
                datagram = signed(key, f"BEAT {code} {device} {number} {START + start} {beats}")
                waiting[device] = (key, datagram)
                link.send(datagram)
            try:
                receipt = link.recv(200)
            except TimeoutError:
                for _, datagram in waiting.values():
                    link.send(datagram)
                continue
            word, device, *_ = receipt.split()
            assert word == expected, receipt
            if sent := waiting.pop(int(device), None):
                assert receipt == signed(sent[0], receipt[:-65].decode())
                assert len(receipt) <= len(sent[1])


def sit_statewide_exam():
    """For 15 minutes, of which 5 are in the break, a third of the seats freeze and a third are silent."""
    with timed(f"adding {200 * len(SCHOOLS)} seats"), ThreadPoolExecutor(50) as pool:
        schools = list(pool.map(lambda school: Supervisor(school).enroll("maths", 8, 25), SCHOOLS))
    seats = [(desk % 3, seat) for school in schools for desk, seat in enumerate(school)]
    with timed("a datagram from each"):
        deliver((seat, 1, 0, "u3000") for _, seat in seats)
    with timed("another from each"):
        rest = [(2, 3000, "f900 u6900"), (2, 3000, "u900 u6900"), (3, 3900, "u6900")]
        deliver((seat, *rest[kind]) for kind, seat in seats)


def check_statewide_exam():
    for school in SCHOOLS:
        supervisor = Supervisor(school)
        report = "\n".join(supervisor.listing("REPORT maths"))
        assert report.count("extra minutes=10 lost=600 offline=9600 unknown=0 missing_reports=0") == 67
        assert report.count("unaffected minutes=0 lost=0 offline=10200 unknown=0 missing_reports=0") == 67
        assert report.count("review minutes=0 lost=0 offline=9600 unknown=600 missing_reports=1") == 66


def sit_largest_exam():
    """A school has all the seats that it may, and some have nearly all the spans that they may."""
    supervisor = Supervisor(SCHOOLS[0])
    seats = supervisor.enroll("largest", 100, 30)
    with timed(f"filling {STUTTERING} seats with spans"):
        for part in range(PARTS):
            start = BREAK_END + 4 * EXAM_FREEZES_PER_PART * part
            deliver((seat, 1 + part, start, "u2f2" * EXAM_FREEZES_PER_PART) for seat in seats[:STUTTERING])
    with timed("the largest report"):
        report = supervisor.listing("REPORT largest")
    assert len(report) == 3000
    assert sum(f" lost={EXAM_LOST} " in line for line in report) == STUTTERING
    with timed("its disruptions"):
        assert len(supervisor.listing("DISRUPTIONS largest")) == 2 * 101
    assert len(supervisor.listing("REVIEW largest")) == 3000
    assert len(supervisor.listing("TIMELINE largest 0 0")) == 2 * EXAM_FREEZES + 2


def decide_largest_exam():
    """Each seat gets all the decisions that it may. The first brings 45 minutes of silence to light."""
    def decide_room(room):
        supervisor = Supervisor(SCHOOLS[0])
        for desk in range(30):
            lost = EXAM_LOST if 30 * room + desk < STUTTERING else 0
            request = f"DECIDE largest {room} {desk} 45 {'r' * 32} lost={lost}"
            verdicts = [supervisor.ask(request) for _ in range(20)]
            assert verdicts == [["review"]] + 19 * [["decided"]]

    with timed("60000 decisions"), ThreadPoolExecutor(50) as pool:
        list(pool.map(decide_room, range(100)))


def check_decisions():
    supervisor = Supervisor(SCHOOLS[0])
    with timed("the largest record"):
        record = supervisor.listing("DECISIONS largest")
    assert len(record) == 60000
    assert record[0].endswith(f" ann 45 {'r' * 32} lost={EXAM_LOST} unknown={EXAM_UNKNOWN}")
    assert record[1].endswith(f" lost={EXAM_LOST} unknown={EXAM_UNKNOWN + 45 * 60}")
    with timed("its review, once it's decided"):
        assert supervisor.listing("REVIEW largest") == []
    with timed("its disruptions, with extra time"):
        assert supervisor.listing("DISRUPTIONS largest")[-1].startswith(span(BREAK_END, LENGTH + 45 * 60))


def accept_largest_room():
    """A room has all the seats that it may, each with a loss. Some have nearly all the spans that they
    may, as freezes, which is the most that ACCEPT can have to keep."""
    supervisor = Supervisor(SCHOOLS[1])
    seats = supervisor.enroll("accepted", 1, 3000)
    deliver((seat, 1, 0, "u600 f120 u10200") for seat in seats[STUTTERING:])
    with timed(f"filling {STUTTERING} seats with freezes"):
        parts = [
            (0, "u600f120u3480"),
            *((BREAK_END + 2 * ROOM_FREEZES_PER_PART * at, "u1f1" * ROOM_FREEZES_PER_PART) for at in range(PARTS)),
            (BREAK_END + 2 * ROOM_FREEZES, "u6000"),
        ]
        for number, part in enumerate(parts, 1):
            deliver((seat, number, *part) for seat in seats[:STUTTERING])
    with timed("accepting the largest room"):
        accepted = supervisor.listing(f"ACCEPT accepted 0 {'r' * 32}")
    assert accepted == supervisor.listing("REPORT accepted")


def check_accepted():
    supervisor = Supervisor(SCHOOLS[1])
    report = supervisor.listing("REPORT accepted")
    assert sum(" decided minutes=2 lost=120 " in line for line in report) == 3000 - STUTTERING
    minutes = math.ceil(ROOM_LOST / 60)
    assert sum(f" decided minutes={minutes} lost={ROOM_LOST} " in line for line in report) == STUTTERING
    assert supervisor.listing("ACCEPT accepted 0 again") == []
    assert len(supervisor.listing("DECISIONS accepted")) == 3000


def refuse_all_that_seats_remember():
    """Before an exam, each seat gets EARLY for 50 datagrams, twice. Then one gets it for a 51st."""
    supervisor = Supervisor(SCHOOLS[0])
    supervisor.ask(f"ROOM tomorrow 0 {span(86400, 86400 + LENGTH)}")
    seats = [supervisor.ask(f"SEAT tomorrow 0 {desk}") for desk in range(REFUSED)]
    refused = [(seat, 1 + at, 86400 + 10 * at, "u10") for at in range(50) for seat in seats]
    for what in ("early datagrams", "copies of them"):
        with timed(f"{len(refused)} {what}"):
            deliver(refused, b"EARLY")
    assert supervisor.listing("REVIEW tomorrow") == []
    deliver([(seats[0], 51, 86900, "u10")], b"EARLY")


def check_refusals():
    assert Supervisor(SCHOOLS[0]).listing("REVIEW tomorrow") == [
        "0 0 review minutes=0 lost=0 offline=0 unknown=0 missing_reports=0 why=clock"
    ]


def report_beside_a_replayer():
    """Someone with no key replays a device's first datagram and its latest. The device sends each once."""
    (code, key), = Supervisor(SCHOOLS[0]).enroll("replayed", 1, 1)
    with socket.socket(type=socket.SOCK_DGRAM) as device, socket.socket(type=socket.SOCK_DGRAM) as replayer:
        device.connect(ADDRESS)
        device.settimeout(10)
        datagrams = [signed(key, f"BEAT {code} a {1 + at} {START + 10 * at} u10") for at in range(40)]
        for number, datagram in enumerate(datagrams, 1):
            device.send(datagram)
            for _ in range(25):
                replayer.sendto(datagram, ADDRESS)
                replayer.sendto(datagrams[0], ADDRESS)
            assert device.recv(200).startswith(b"ACK a %d 1 " % number)


with running_server():
    with timed("40 heartbeats beside a replayer"):
        report_beside_a_replayer()
    sit_statewide_exam()
    sit_largest_exam()
    decide_largest_exam()
    accept_largest_room()
    refuse_all_that_seats_remember()

# The first server was killed, so this one has only what was on disk.
with timed("restarting, and reading each school's report"), running_server() as server:
    check_statewide_exam()
    check_refusals()
    check_decisions()
    check_accepted()
    server.terminate()
    assert server.wait(10) == 0
