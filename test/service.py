#!/usr/bin/env python3
# Controls the built server over real sockets, in real time.
import array
import os
import socket
import subprocess
import time
import wave

PORT = int(os.environ["PORT"])
LISTEN = f"127.0.0.1:{PORT}"
CONTROL = ("127.0.0.1", PORT + 1)
RATE = 48_000
started = []


def start(command, output):
    started.append(subprocess.Popen(command, stdout=output, text=True))
    return started[-1]


def start_server(control):
    rooms = ["--room", "chapel", "--room", "family room"]
    command = [os.environ["PROGRAM"], "--listen", LISTEN, "--control", control, *rooms, "level.wav"]
    return start(command, subprocess.PIPE)


def start_speaker(room):
    with open(f"{room}.pcm", "wb") as output:
        return start([os.path.join(os.environ["BIN"], "speaker"), "--server", LISTEN, "--room", room], output)


def press(datagram):
    with socket.socket(socket.AF_INET, socket.SOCK_DGRAM) as panel:
        panel.settimeout(5)
        panel.sendto(datagram, CONTROL)
        return panel.recv(100).decode()


def wait_for_status(status):
    deadline = time.monotonic() + 30
    while press(b"status") != status:
        assert time.monotonic() < deadline, status
        time.sleep(0.05)


def levels_in(room):
    with open(f"{room}.pcm", "rb") as file:
        return [level for level in array.array("h", file.read()) if level]


def the_speakers_address_cant_be_the_control_address():
    assert start_server(LISTEN).wait(timeout=10) == 1


def a_file_plays_through_a_flood_of_commands():
    server = start_server("%s:%d" % CONTROL)
    assert server.stdout.readline() == f"listening on {LISTEN}\n"
    for datagram in [b"", b"\xff", b"volume 40 " + b"x" * 65_497]:
        assert press(datagram).startswith("error: ")
    assert press(b"volume 40 family room") == press(b"delay 200 family room") == press(b"play\n") == "ok\n"
    speakers = [start_speaker("chapel"), start_speaker("family room")]
    wait_for_status("playing 1 0:00:00\n")

    # Each of these is accepted, and none may cost a room any music.
    commands = [b"volume 100 chapel", b"volume 40 family room", b"delay 0 family room", b"delay 200 family room"]
    with socket.socket(socket.AF_INET, socket.SOCK_DGRAM) as flood:
        deadline = time.monotonic() + 3
        while time.monotonic() < deadline:
            for datagram in commands * 100:
                flood.sendto(datagram, CONTROL)
            time.sleep(0.01)
    time.sleep(1)  # A command that finds the socket's buffer full is lost.
    assert press(b"delay 199 family room") == "ok\n"
    wait_for_status("paused 1 0:00:00\n")
    time.sleep(0.7)
    server.terminate()
    report = server.communicate(timeout=10)[0]
    assert report.endswith(" resent, delay 199 ms\npaused 1 0:00:00\n") and server.returncode == 0, report
    for speaker in speakers:
        speaker.kill()
        speaker.wait()
    for room, level in [("chapel", 10_000), ("family room", 4000)]:
        levels = levels_in(room)
        assert set(levels) == {level, -level}, room
        assert abs(len(levels) / 2 - 5 * RATE) <= 5 * RATE / 2000, (room, len(levels))


with wave.open("level.wav", "wb") as file:
    file.setparams((2, 2, RATE, 0, "NONE", ""))
    file.writeframes(array.array("h", [10_000, -10_000] * 5 * RATE).tobytes())

try:
    the_speakers_address_cant_be_the_control_address()
    a_file_plays_through_a_flood_of_commands()
finally:
    for process in started:
        process.kill()
        process.wait()
