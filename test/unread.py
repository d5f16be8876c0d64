#!/usr/bin/env python3
# Runs the built server while nothing reads its reports. To fill a pipe soon, they're frequent.
# With the argument `full`, it takes as long as in the ticket, at one report a second.
import array
import concurrent.futures
import fcntl
import os
import pty
import re
import select
import socket
import subprocess
import sys
import time
import wave

IS_FULL = sys.argv[1:] == ["full"]
RATE = 48_000
started = []


def start(command, **streams):
    started.append(subprocess.Popen(command, **streams))
    return started[-1]


# The server has both of its output streams on `output`.
class Service:
    def __init__(self, number, output):
        port = int(os.environ["PORT"]) + 2 * number
        self.listen, self.control = f"127.0.0.1:{port}", ("127.0.0.1", port + 1)
        options = ["--listen", self.listen, "--control", "%s:%d" % self.control, "--room", "chapel", "--room", "lounge"]
        options += ["--report-every", "1s" if IS_FULL else "50ms", "music.wav"]
        self.server = start([os.environ["PROGRAM"], *options], stdout=output, stderr=output)
        self.speakers = {}

    def start_speakers(self):
        for room in ["chapel", "lounge"]:
            name = f"{room}{self.control[1]}.pcm"
            with open(name, "wb") as output:
                speaker = os.path.join(os.environ["BIN"], "speaker")
                self.speakers[name] = start([speaker, "--server", self.listen, "--room", room], stdout=output)

    def press(self, datagram):
        with socket.socket(socket.AF_INET, socket.SOCK_DGRAM) as panel:
            panel.settimeout(2)
            panel.sendto(datagram, self.control)
            return panel.recv(100).decode()

    def is_answering(self):
        try:
            return self.press(b"status").startswith("paused")
        except TimeoutError:
            return False

    # Returns how many seconds of the music have been played. The gate's machine may be busy, so only
    # the full run holds every answer to a tenth of a second.
    def keep_asking(self, seconds):
        end, waits = time.monotonic() + seconds, []
        while (asked := time.monotonic()) < end:
            status = self.press(b"status")
            waits.append(time.monotonic() - asked)
            time.sleep(0.05)
        assert sorted(waits)[-1 if IS_FULL else len(waits) * 9 // 10] < 0.1, max(waits)
        return seconds_in(status)

    def expect_whole_music(self, seconds):
        for name, speaker in self.speakers.items():
            speaker.kill()
            speaker.wait()
            with open(name, "rb") as file:
                heard = [number for number in array.array("I", file.read()) if number]
            assert heard[0] == 1 and heard[-1] > (seconds - 1) * RATE, name
            assert all(0 <= after - before <= 2 for before, after in zip(heard, heard[1:])), name


def seconds_in(status):
    minutes, seconds = re.findall(r"playing 1 0:(\d\d):(\d\d)", status)[-1]
    return 60 * int(minutes) + int(seconds)


def read_for(source, seconds):
    end, text = time.monotonic() + seconds, ""
    while select.select([source], [], [], max(end - time.monotonic(), 0))[0] and time.monotonic() < end:
        text += os.read(source, 65_536).decode()
    return text


def wait_until_listening(source):
    assert select.select([source], [], [], 10)[0] and os.read(source, 12) == b"listening on"


def the_music_goes_on_while_a_pipe_is_full():
    source, output = os.pipe()
    fcntl.fcntl(output, fcntl.F_SETPIPE_SZ, 4096)
    service = Service(0, output)
    wait_until_listening(source)
    service.start_speakers()
    assert service.press(b"play") == "ok\n"
    played = service.keep_asking(185 if IS_FULL else 12)
    assert seconds_in(read_for(source, 3)) > played
    played = service.keep_asking(20 if IS_FULL else 3)
    service.server.terminate()
    assert service.server.wait(timeout=10) == 101
    service.expect_whole_music(played)


def a_speaker_gets_its_goodbye_while_a_pipe_is_full():
    _source, output = os.pipe()
    fcntl.fcntl(output, fcntl.F_SETPIPE_SZ, 4096)
    os.write(output, bytes(4096))
    service = Service(1, output)
    deadline = time.monotonic() + 20
    while not service.is_answering():
        assert time.monotonic() < deadline, "it never answered"
    with socket.socket(socket.AF_INET, socket.SOCK_DGRAM) as speaker:
        speaker.settimeout(2)
        speaker.connect(("127.0.0.1", service.control[1] - 1))
        session = bytes(8)
        for _ in range(2):
            speaker.send(b"HMD1\x01" + session + b"chapel".ljust(32, b"\0"))
            session = speaker.recv(2000)[5:13]
        service.server.terminate()
        while (message := speaker.recv(2000))[4] != 133:
            pass
        assert message[5:] == session + b"\x01"
    assert service.server.wait(timeout=10) == 101


def the_music_goes_on_through_ctrl_s():
    keyboard, terminal = pty.openpty()
    service = Service(2, terminal)
    wait_until_listening(keyboard)
    os.write(keyboard, b"\x13")
    service.start_speakers()
    assert service.press(b"play") == "ok\n"
    played = service.keep_asking(40 if IS_FULL else 12)
    os.write(keyboard, b"\x11")
    assert seconds_in(read_for(keyboard, 3)) > played
    service.expect_whole_music(played)
    assert '"chapel" left: silent\r\n' in read_for(keyboard, 5)
    service.server.terminate()
    assert service.server.wait(timeout=10) == 0


with wave.open("music.wav", "wb") as file:
    file.setparams((2, 2, RATE, 0, "NONE", ""))
    file.writeframes(array.array("I", range(1, (240 if IS_FULL else 40) * RATE)).tobytes())

try:
    with concurrent.futures.ThreadPoolExecutor() as pool:
        tests = [
            the_music_goes_on_while_a_pipe_is_full,
            a_speaker_gets_its_goodbye_while_a_pipe_is_full,
            the_music_goes_on_through_ctrl_s,
        ]
        for run in [pool.submit(test) for test in tests]:
            run.result()
finally:
    for process in started:
        process.kill()
        process.wait()
