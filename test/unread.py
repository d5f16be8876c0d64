#!/usr/bin/env python3
# Runs the built server while nothing reads its reports. To fill a pipe soon, they're frequent.
# With the argument `full`, there's one report a second, and it runs for about four minutes.
import concurrent.futures
import fcntl
import os
import pty
import re
import select
import socket
import sys
import time

from harness import PORT, RATE, Server, heard_in, numbered_music, stop, write_wav

IS_FULL = sys.argv[1:] == ["full"]


# The tests run side by side, so each has a number for its ports. Both output streams go to `output`.
def start_server(number, output):
    port = PORT + 2 * number
    arguments = ["--report-every", "1s" if IS_FULL else "50ms", "music.wav"]
    return Server(["chapel", "lounge"], *arguments, port=port, control_port=port + 1, stdout=output, stderr=output)


def is_answering(server):
    try:
        return server.press(b"status").startswith("paused")
    except (TimeoutError, ConnectionRefusedError):  # It isn't listening yet.
        return False


# Returns how many seconds of the music have been played. The gate's machine may be busy, so only
# the full run holds every answer to a tenth of a second.
def keep_asking(server, seconds):
    end, waits = time.monotonic() + seconds, []
    while (asked := time.monotonic()) < end:
        status = server.press(b"status")
        waits.append(time.monotonic() - asked)
        time.sleep(0.05)
    assert sorted(waits)[-1 if IS_FULL else len(waits) * 9 // 10] < 0.1, max(waits)
    return seconds_in(status)


def expect_whole_music(speakers, seconds):
    for speaker in speakers:
        stop(speaker.process)
        heard = heard_in(speaker.recording)
        assert heard[0] == 1 and heard[-1] > (seconds - 1) * RATE, speaker.recording
        assert all(0 <= after - before <= 2 for before, after in zip(heard, heard[1:])), speaker.recording


def seconds_in(status):
    minutes, seconds = re.findall(r"playing 1 0:(\d\d):(\d\d)", status)[-1]
    return 60 * int(minutes) + int(seconds)


def read_for(source, seconds):
    end, text = time.monotonic() + seconds, ""
    while select.select([source], [], [], max(end - time.monotonic(), 0))[0] and time.monotonic() < end:
        text += os.read(source, 65_536).decode()
    return text


def wait_until_listening(source):
    assert select.select([source], [], [], 10)[0] and os.read(source, 12) == b"listening on"


def the_music_goes_on_while_a_pipe_is_full():
    source, output = os.pipe()
    fcntl.fcntl(output, fcntl.F_SETPIPE_SZ, 4096)
    server = start_server(0, output)
    wait_until_listening(source)
    speakers = server.start_speakers()
    assert server.press(b"play") == "ok\n"
    played = keep_asking(server, 185 if IS_FULL else 12)
    assert seconds_in(read_for(source, 3)) > played
    played = keep_asking(server, 20 if IS_FULL else 3)
    server.process.terminate()
    assert server.process.wait(timeout=10) == 101
    expect_whole_music(speakers, played)


def a_speaker_gets_its_goodbye_while_a_pipe_is_full():
    _source, output = os.pipe()
    fcntl.fcntl(output, fcntl.F_SETPIPE_SZ, 4096)
    os.write(output, bytes(4096))
    server = start_server(1, output)
    deadline = time.monotonic() + 20
    while not is_answering(server):
        assert time.monotonic() < deadline, "it never answered"
        time.sleep(0.05)
    with socket.socket(socket.AF_INET, socket.SOCK_DGRAM) as speaker:
        speaker.settimeout(2)
        speaker.connect(server.address)
        session = bytes(8)
        for _ in range(2):
            speaker.send(b"HMD1\x01" + session + b"chapel".ljust(32, b"\0"))
            session = speaker.recv(2000)[5:13]
        server.process.terminate()
        while (message := speaker.recv(2000))[4] != 133:
            pass
        assert message[5:] == session + b"\x01"
    assert server.process.wait(timeout=10) == 101


def the_music_goes_on_through_ctrl_s():
    keyboard, terminal = pty.openpty()
    server = start_server(2, terminal)
    wait_until_listening(keyboard)
    os.write(keyboard, b"\x13")
    speakers = server.start_speakers()
    assert server.press(b"play") == "ok\n"
    played = keep_asking(server, 40 if IS_FULL else 12)
    os.write(keyboard, b"\x11")
    assert seconds_in(read_for(keyboard, 3)) > played
    expect_whole_music(speakers, played)
    assert '"chapel" left: silent\r\n' in read_for(keyboard, 5)
    server.process.terminate()
    assert server.process.wait(timeout=10) == 0


write_wav("music.wav", numbered_music((240 if IS_FULL else 40) * RATE))
with concurrent.futures.ThreadPoolExecutor() as pool:
    tests = [
        the_music_goes_on_while_a_pipe_is_full,
        a_speaker_gets_its_goodbye_while_a_pipe_is_full,
        the_music_goes_on_through_ctrl_s,
    ]
    for run in [pool.submit(test) for test in tests]:
        run.result()
