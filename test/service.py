#!/usr/bin/env python3
# Sends commands to a server that has --control.
import array
import socket
import time

from harness import PORT, RATE, Server, heard_in, stop, write_wav

ROOMS = ["chapel", "family room"]


def wait_for_status(server, status):
    deadline = time.monotonic() + 30
    while server.press(b"status") != status:
        assert time.monotonic() < deadline, status
        time.sleep(0.05)


def the_speakers_address_cant_be_the_control_address():
    assert Server(ROOMS, "level.wav", control_port=PORT).process.wait(timeout=10) == 1


def a_file_plays_through_a_flood_of_commands():
    server = Server(ROOMS, "level.wav", control_port=PORT + 1, reply_within=5)
    server.expect_greeting()
    for datagram in [b"", b"\xff", b"volume 40 " + b"x" * 65_497]:
        assert server.press(datagram).startswith("error: ")
    for datagram in [b"volume 40 family room", b"delay 200 family room", b"play\n"]:
        assert server.press(datagram) == "ok\n"
    speakers = server.start_speakers()
    wait_for_status(server, "playing 1 0:00:00\n")

    # Each of these is accepted, and none may cost a room any music.
    commands = [b"volume 100 chapel", b"volume 40 family room", b"delay 0 family room", b"delay 200 family room"]
    with socket.socket(socket.AF_INET, socket.SOCK_DGRAM) as flood:
        deadline = time.monotonic() + 3
        while time.monotonic() < deadline:
            for datagram in commands * 100:
                flood.sendto(datagram, server.control)
            time.sleep(0.01)
    time.sleep(1)  # A command that finds the socket's buffer full is lost.
    assert server.press(b"delay 199 family room") == "ok\n"
    wait_for_status(server, "paused 1 0:00:00\n")
    time.sleep(0.7)
    server.process.terminate()
    report = server.process.communicate(timeout=10)[0]
    assert report.endswith(" resent, delay 199 ms\npaused 1 0:00:00\n") and server.process.returncode == 0, report
    for speaker, level in zip(speakers, [10_000, 4000]):
        stop(speaker.process)
        levels = heard_in(speaker.recording, "h")
        assert set(levels) == {level, -level}, speaker.room
        assert abs(len(levels) / 2 - 5 * RATE) <= 5 * RATE / 2000, (speaker.room, len(levels))


write_wav("level.wav", array.array("h", [10_000, -10_000] * 5 * RATE))
the_speakers_address_cant_be_the_control_address()
a_file_plays_through_a_flood_of_commands()
