#!/usr/bin/env python3
# Plays files once through, without --control.
import os
import re
import socket
import time

from harness import RATE, Server, Speaker, heard_in, numbered_music, write_wav


def rooms_play_all_of_the_music():
    length = 8 * RATE
    write_wav("short.wav", numbered_music(length))
    server = Server([f"room{i}" for i in range(8)], "short.wav")
    server.expect_greeting()
    speakers = [
        Speaker(server, room, f"--drift-ppm={100 * i - 350}", "--loss=5") for i, room in enumerate(server.rooms)
    ]
    report = server.process.communicate(timeout=60)[0]
    assert server.process.returncode == 0 and "0:00:08 the rooms are" in report, report
    for room, speaker in zip(server.rooms, speakers):
        assert speaker.process.wait(timeout=10) == 0
        heard = heard_in(speaker.recording)
        steps = [after - before for before, after in zip(heard, heard[1:])]
        assert (heard[0], heard[-1]) == (1, length) and set(steps) <= {0, 1, 2}, room
        inserted, dropped = steps.count(0), steps.count(2)
        assert (inserted + dropped) * 2000 <= len(heard)
        counts = f"{len(heard)} samples = {length} used + {inserted} inserted - {dropped} dropped"
        assert re.search(f"{room}: .*{re.escape(counts)}, [1-9]", report), (counts, report)


# The file has as many samples as a WAV file can count, but takes almost no room on the disk.
def the_longest_recording_plays_through_a_stream_of_junk():
    write_wav("long.wav", numbered_music(10 * RATE), length=(2**32 - 1 - 36) // 4)
    server = Server(["hall"], "long.wav", "long.wav")
    server.expect_greeting()
    speaker = Speaker(server, "hall")
    deadline = time.monotonic() + 30
    with socket.socket(socket.AF_INET, socket.SOCK_DGRAM) as stranger:
        while len(heard_in(speaker.recording)) < RATE:
            assert time.monotonic() < deadline, "nothing was played"
            for size in range(0, 1600, 8):
                stranger.sendto(b"HMD1\x02" + os.urandom(size), server.address)
            time.sleep(0.05)
    server.process.terminate()
    assert server.process.wait(timeout=10) == 0


def a_recording_that_outgrew_its_header_is_refused():
    write_wav("outgrown.wav", numbered_music(RATE), length=2**30 + 2 * RATE)
    server = Server(["hall"], "outgrown.wav")
    assert server.process.stdout.readline() == "", "it would play two seconds of six hours"
    assert server.process.wait(timeout=10) == 1


a_recording_that_outgrew_its_header_is_refused()
rooms_play_all_of_the_music()
the_longest_recording_plays_through_a_stream_of_junk()
