#!/usr/bin/env python3
# Runs the examples in README.md as they're written, apart from their ports.
import concurrent.futures
import pathlib
import re
import subprocess

from harness import PORT, RATE, SERVER, SPEAKER, heard_in

readme = (pathlib.Path(__file__).resolve().parent.parent / "README.md").read_text()
tones, music, service = re.findall("```bash\n(.*?)```", readme, re.DOTALL)


# Returns what the example printed. Each has its own folder and ports, so that they can run side by side.
def run(example, folder, port):
    built = pathlib.Path(folder, "tmp")
    built.mkdir(parents=True)
    (built / "main").symlink_to(SERVER)
    (built / "speaker").symlink_to(SPEAKER)
    script = tones + re.sub("740([01])", lambda found: str(port + int(found[1])), example) + "wait\n"

    # When its time is up, `timeout` also ends all that the script started.
    return subprocess.check_output(["timeout", "120", "bash", "-c", script], cwd=folder, text=True)


def the_music_plays_in_both_rooms():
    report = run(music, "music", PORT + 2).splitlines()[-3:]
    assert report[0].startswith("0:00:23 the rooms are "), report
    for room, line in zip(["chapel", "lounge"], report[1:]):
        assert line.startswith(f"  {room}: ") and f" = {23 * RATE} used + " in line, line
        assert max(heard_in(f"music/tmp/{room}.pcm", "h")) in (9999, 10_000), room


def the_service_gets_its_replies():
    replies = re.findall("panel .* # ([^,\n]*)", service)
    printed = run(service, "service", PORT)
    assert len(replies) == 7 and printed.splitlines() == replies, printed
    for room, loudest in [("chapel", 10_000), ("family", 4000)]:
        assert max(heard_in(f"service/tmp/{room}.pcm", "h")) in (loudest - 1, loudest), room


with concurrent.futures.ThreadPoolExecutor() as pool:
    for test in [pool.submit(the_music_plays_in_both_rooms), pool.submit(the_service_gets_its_replies)]:
        test.result()
