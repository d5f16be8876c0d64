#!/usr/bin/env python3
# Runs the built server and speakers over real sockets, in real time.
import array
import os
import re
import socket
import struct
import subprocess
import time

PORT = int(os.environ["PORT"])
ADDRESS = f"127.0.0.1:{PORT}"
RATE = 48_000
started = []


def start(command, output):
    started.append(subprocess.Popen(command, stdout=output, text=True))
    return started[-1]


def start_server(rooms, *arguments):
    options = [word for room in rooms for word in ("--room", room)]
    command = [os.environ["PROGRAM"], "--listen", ADDRESS, *options, *arguments]
    server = start(command, subprocess.PIPE)
    assert server.stdout.readline() == f"listening on {ADDRESS}\n"
    return server


def start_speaker(room, *options):
    with open(f"{room}.pcm", "wb") as output:
        speaker = os.path.join(os.environ["BIN"], "speaker")
        return start([speaker, "--server", ADDRESS, "--room", room, *options], output)


# Sample n of the music is the number n + 1, and anything after `numbered` samples is silence.
# The header's sizes wrap around at 4 GB, as they do in a recorder that doesn't check.
def write_wav(name, length, numbered):
    with open(name, "wb") as file:
        file.write(struct.pack("<4sI4s", b"RIFF", (36 + 4 * length) % 2**32, b"WAVE"))
        file.write(struct.pack("<4sIHHIIHH", b"fmt ", 16, 1, 2, RATE, 4 * RATE, 4, 16))
        file.write(struct.pack("<4sI", b"data", 4 * length % 2**32))
        file.write(array.array("I", range(1, numbered + 1)).tobytes())
        file.truncate(44 + 4 * length)


def heard_in(room):
    with open(f"{room}.pcm", "rb") as file:
        return [number for number in array.array("I", file.read()) if number]


def rooms_play_all_of_the_music():
    length = 8 * RATE
    write_wav("short.wav", length, length)
    rooms = [f"room{i}" for i in range(8)]
    server = start_server(rooms, "short.wav")
    speakers = [
        start_speaker(room, f"--drift-ppm={100 * i - 350}", "--loss=5") for i, room in enumerate(rooms)
    ]
    report = server.communicate(timeout=60)[0]
    assert server.returncode == 0 and "0:00:08 the rooms are" in report, report
    for room, speaker in zip(rooms, speakers):
        assert speaker.wait(timeout=10) == 0
        heard = heard_in(room)
        steps = [after - before for before, after in zip(heard, heard[1:])]
        assert (heard[0], heard[-1]) == (1, length) and set(steps) <= {0, 1, 2}, room
        inserted, dropped = steps.count(0), steps.count(2)
        assert (inserted + dropped) * 2000 <= len(heard)
        counts = f"{len(heard)} samples = {length} used + {inserted} inserted - {dropped} dropped"
        assert re.search(f"{room}: .*{re.escape(counts)}, [1-9]", report), (counts, report)


# The file has as many samples as a WAV file can count, but takes almost no room on the disk.
def the_longest_recording_plays_through_a_stream_of_junk():
    write_wav("long.wav", (2**32 - 1 - 36) // 4, 10 * RATE)
    server = start_server(["hall"], "long.wav", "long.wav")
    start_speaker("hall")
    deadline = time.monotonic() + 30
    with socket.socket(socket.AF_INET, socket.SOCK_DGRAM) as stranger:
        while len(heard_in("hall")) < RATE:
            assert time.monotonic() < deadline, "nothing was played"
            for size in range(0, 1600, 8):
                stranger.sendto(b"HMD1\x02" + os.urandom(size), ("127.0.0.1", PORT))
            time.sleep(0.05)
    server.terminate()
    assert server.wait(timeout=10) == 0


def a_recording_that_outgrew_its_header_is_refused():
    write_wav("outgrown.wav", 2**30 + 2 * RATE, RATE)
    command = [os.environ["PROGRAM"], "--listen", ADDRESS, "--room", "hall", "outgrown.wav"]
    server = start(command, subprocess.PIPE)
    assert server.stdout.readline() == "", "it would play two seconds of six hours"
    assert server.wait(timeout=10) == 1


try:
    a_recording_that_outgrew_its_header_is_refused()
    rooms_play_all_of_the_music()
    the_longest_recording_plays_through_a_stream_of_junk()
finally:
    for process in started:
        process.kill()
        process.wait()
