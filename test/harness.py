# What the scripts here share: they run the built server and speakers over real sockets, in real time.
# Every program that's started through this is killed when the script ends.
import array
import atexit
import os
import socket
import struct
import subprocess

PORT = int(os.environ["PORT"])
SERVER = os.environ["PROGRAM"]
SPEAKER = os.path.join(os.environ["BIN"], "speaker")
RATE = 48_000


def start(command, **streams):
    process = subprocess.Popen(command, text=True, **streams)
    atexit.register(stop, process)
    return process


def stop(process):
    process.kill()
    process.wait()


# Sample n of this music is the number n + 1, with its channels read as one 32-bit number.
def numbered_music(length):
    return array.array("I", range(1, length + 1))


# Writes 16-bit stereo. Given a `length` in samples, it fills that up with silence, which takes no room
# on the disk. The header's sizes wrap around at 4 GB, as they do in a recorder that doesn't check.
def write_wav(name, music, length=None):
    sound = music.tobytes()
    size = len(sound) if length is None else 4 * length
    with open(name, "wb") as file:
        file.write(struct.pack("<4sI4s", b"RIFF", (36 + size) % 2**32, b"WAVE"))
        file.write(struct.pack("<4sIHHIIHH", b"fmt ", 16, 1, 2, RATE, 4 * RATE, 4, 16))
        file.write(struct.pack("<4sI", b"data", size % 2**32))
        file.write(sound)
        file.truncate(44 + size)


def address_text(address):
    return "%s:%d" % address


class Server:
    # Its standard output is a pipe, unless `streams` says otherwise.
    def __init__(self, rooms, *arguments, port=PORT, control_port=None, reply_within=2, **streams):
        self.rooms = rooms
        self.reply_within = reply_within
        self.address = ("127.0.0.1", port)
        self.control = ("127.0.0.1", control_port)
        options = ["--listen", address_text(self.address)]
        if control_port:
            options += ["--control", address_text(self.control)]
        for room in rooms:
            options += ["--room", room]
        self.process = start([SERVER, *options, *arguments], **{"stdout": subprocess.PIPE, **streams})

    def expect_greeting(self):
        assert self.process.stdout.readline() == f"listening on {address_text(self.address)}\n"

    def start_speakers(self):
        return [Speaker(self, room) for room in self.rooms]

    def press(self, datagram):
        with socket.socket(socket.AF_INET, socket.SOCK_DGRAM) as panel:
            panel.settimeout(self.reply_within)
            # Its port may be that of a speaker that was just stopped, which is still being sent music.
            panel.connect(self.control)
            panel.send(datagram)
            return panel.recv(100).decode()


class Speaker:
    def __init__(self, server, room, *options):
        self.room = room
        self.recording = f"{room}-{server.address[1]}.pcm"
        command = [SPEAKER, "--server", address_text(server.address), "--room", room, *options]
        with open(self.recording, "wb") as output:
            self.process = start(command, stdout=output)


# Returns all but the zeros in what a speaker played: "I" for numbered samples, or "h" for each level.
def heard_in(recording, kind="I"):
    with open(recording, "rb") as file:
        return [value for value in array.array(kind, file.read()) if value]
