// These tests run the real main on a simulated network and clock.
import server/scenarios {
  HostProcess, checkpoint, kill, main_host, run_command, send_sigterm, start_command,
  udp_connect_to, wait, write_bytes,
}
import /share/sound
import /share/wire { FromServer, Join }
import ./recordings { number_of, numbered_samples, wav_file }
import ./speaker/main as speaker

with scenarios

const server_arguments = "--listen 127.0.0.1:8090 --room chapel --room lounge a.wav b.wav"
const rate = 8000
const music_length = 20 * rate + 100

fn with_server(scene: fn()) { with_arguments(server_arguments, scene) }

fn with_arguments(arguments: Str, scene: fn()) {
  scenarios.run(
    main,
    settings: arguments.words().list(),
    files: [
      ("a.wav", wav_file(rate, numbered_samples(0, 1000))),
      ("b.wav", wav_file(rate, numbered_samples(1000, music_length - 1000))),
    ],
    other_programs: _ => speaker.main(),
    scene,
  )
}

// Returns the next message that arrives within the time limit.
fn send(client: Str, bytes: [u8], limit: Duration = 50ms) -> FromServer? {
  udp_connect_to(client, 8090)
  reply = write_bytes(client, bytes, limit).bytes()
  if reply.is_empty() { return none }
  FromServer.decode(reply) else panic("the server sent something that isn't a message")
}

fn join(client: Str, room: RoomName, session: u64 = 0) -> FromServer? {
  send(client, FromSpeaker.join(Join { session, room }).encode())
}

fn invitation(client: Str, room: RoomName) -> u64 {
  some(:welcome(welcome)) = join(client, room) else panic("no welcome")
  welcome.session
}

fn next_after_asks(client: Str) -> FromServer? {
  loop {
    message = send(client, [], limit: 1s)
    if message is not some(:ask(_)) { return message }
  }
}

test "a room goes to the speaker that echoes its session" {
  with_server(() => {
    session = invitation("a", "chapel")
    expect invitation("a", "chapel") == session
    expect join("a", "chapel", session) is some(:ask(_))
    expect join("b", "chapel") == :refused(:occupied)
    expect join("b", "chapel", session) == :refused(:occupied)
    expect invitation("b", "lounge") != session
  })
}

test "a caller that never echoes its session gets nothing more, and doesn't hold the room" {
  with_server(() => {
    _ = invitation("forged", "chapel")
    expect send("forged", [], limit: 2s) is none
    _ = join("a", "chapel", invitation("a", "chapel"))
    expect join("forged", "chapel") == :refused(:occupied)
  })
}

test "of speakers that join one room at once, exactly one gets it" {
  with_server(() => {
    got_in = simulate(only: [], () => {
      tasks.map(["a", "b", "c"], client => {
        join(client, "chapel") is some(:welcome(welcome))
          and join(client, "chapel", welcome.session) is some(:ask(_))
      })
    })

    expect got_in.count(has_room => has_room) == 1
  })
}

test "a silent speaker loses its room" {
  with_server(() => {
    since = checkpoint()
    session = invitation("a", "chapel")
    _ = join("a", "chapel", session)
    expect next_after_asks("a") == :bye(session, :silent)
    expect 3000 <= checkpoint().at - since.at < 3300 and since.was_logged("left: silent")
    expect invitation("b", "chapel") != session
  })
}

test "an unknown room is refused, and other datagrams get no reply" {
  with_server(() => {
    expect join("a", "cellar") == :refused(:unknown_room)
    expect send("a", "HMD1") is none
    expect send("a", FromServer.refused(:occupied).encode()) is none
    expect send("a", List.filled(5000, u8(1))) is none
  })
}

test "a shutdown is prompt, and the speakers are told" {
  with_server(() => {
    session = invitation("a", "chapel")
    _ = join("a", "chapel", session)
    since = checkpoint()
    send_sigterm()
    expect since.exit_codes() == [0] and checkpoint().at - since.at < 1000
    expect next_after_asks("a") == :bye(session, :shutting_down)
  })
}

test "bad options are refused" {
  scenarios.run(main, autostart: false, () => {
    (options, complaint) = each(
      ("a.wav", "at least one --room"),
      ("--room a --max-ppm 0 a.wav", "from 50 to 5000"),
      ("--room a --report-every 0s a.wav", "more than 0"),
      ("--room a", "at least one file"),
      ("--room a --room a a.wav", "named twice"),
      ("--room {"a".repeat(33)} a.wav", "1 to 32 bytes"),
    )
    result = run_command("--listen 127.0.0.1:8090 {options}")
    expect result.exit_code == 2 and result.stderr.contains(complaint)
  })
}

test "a file that can't be played stops the server from starting" {
  scenarios.run(main, autostart: false, files: [("a.mp3", "ID3 and then an MP3")], () => {
    (file, complaint) = each(("a.mp3", "isn't a WAV file"), ("b.wav", "b.wav"))
    result = run_command("--listen 127.0.0.1:8090 --room a {file}")
    expect result.exit_code == 1 and result.stdout == "" and result.stderr.contains(complaint)
  })
}

fn start_speaker(options: Str) -> HostProcess {
  main_host().start_command("--server 127.0.0.1:8090 {options}", program: "speaker")
}

// Waits for a speaker to end, and returns where in the music each sample that it played came from.
fn played_by(process: HostProcess) -> List<Int> {
  expect process.wait_for_exit(1m) == 0
  sound.from_stereo_pcm(process.stdout_bytes()).filter_map(sample => number_of(sample))
}

fn steps_of(positions: [Int]) -> List<Int> {
  List.filled_by(positions.size - 1, i => positions[i + 1] - positions[i])
}

test "two drifting speakers play all of the music, though they lose packets" {
  with_server(() => {
    since = checkpoint()
    fast = start_speaker("--room chapel --drift-ppm 200 --loss 10")
    slow = start_speaker("--room lounge --drift-ppm -200 --loss 10")
    for (positions, correction) in [(played_by(fast), 0), (played_by(slow), 2)] {
      expect positions.first() == 0 and positions.last() == music_length - 1
      steps = steps_of(positions)
      expect steps.all(step => step == 1 or step == correction)

      // The drift adds up to 32 samples, and the urgent limit is 4.
      expect 27 <= steps.count(step => step == correction) <= 37
    }

    wait(100ms)  // The server is still repeating its goodbye.
    expect since.exit_codes() == [0, 0, 0]
  })
}

test "the rooms are reported every ten seconds, and at the end" {
  with_server(() => {
    kill()
    server = start_command(server_arguments)  // This keeps its output apart from the speakers'.
    wait(12s)
    _ = start_speaker("--room lounge --drift-ppm -250")
    samples = played_by(start_speaker("--room chapel --drift-ppm 250")).size
    expect server.wait_for_exit(1s) == 0
    lines = copy server.stdout().lines()[1..]
    expect lines[..3] == ["waiting for speakers", "  chapel: no speaker", "  lounge: no speaker"]
    expect lines.size == 12 and lines[9].starts_with("0:00:20 the rooms are 1.0")

    // The counts are of what the speaker really played.
    inserted = samples - music_length
    expect lines[10].contains(
      "{samples} samples = {music_length} used + {inserted} inserted - 0 dropped"
    )
  })
}

test "the music goes on when the reports' reader has gone, and the exit code then says so" {
  with_server(() => {
    kill()
    server = start_command("--report-every 1s {server_arguments}")
    wait(2s)
    server.close_output()
    _ = start_speaker("--room lounge")
    expect played_by(start_speaker("--room chapel")).size == music_length
    expect server.wait_for_exit(1s) == 101
  })
}

test "--max-ppm limits the corrections, though a speaker needs more" {
  with_server(() => {
    kill()
    _ = start_command("--max-ppm 100 {server_arguments}")
    _ = start_speaker("--room lounge")
    steps = steps_of(played_by(start_speaker("--room chapel --drift-ppm 400")))
    expect 12 <= steps.count(step => step != 1) <= 16
  })
}

test "a speaker that's restarted comes back in where the music has got to" {
  with_server(() => {
    _ = start_speaker("--room lounge")
    first = start_speaker("--room chapel")
    wait(8s)
    first.signal(:kill)
    positions = played_by(start_speaker("--room chapel"))
    expect 11 * rate <= positions[0] <= 12 * rate and positions.last() == music_length - 1
  })
}

test "a speaker is told that its room is unknown" {
  with_server(() => {
    process = start_speaker("--room cellar")
    expect process.wait_for_exit(1s) == 1 and process.stderr().contains("no such room")
  })
}

test "a recording that's cut short while it plays ends the server, with the reason" {
  with_server(() => {
    since = checkpoint()
    for room in ["chapel", "lounge"] { _ = start_speaker("--room {room}") }
    wait(5s)
    main_host().edit_disk(disk => { disk.files["b.wav"] = [] })
    wait(1s)
    expect since.exit_codes() == [1] and since.was_logged("it has changed")
  })
}

const control_arguments = "--control 127.0.0.1:8091 {server_arguments}"

fn press(datagram: [u8], client: Str = "panel") -> Text {
  udp_connect_to(client, 8091)
  write_bytes(client, datagram, 50ms).bytes().utf8_lossy()
}

// Stops a speaker, and returns each sample that it played that wasn't silence.
fn music_from(process: HostProcess) -> List<sound.Sample> {
  process.signal(:kill)
  sound.from_stereo_pcm(process.stdout_bytes())
    .filter(sample => sample.left != 0 or sample.right != 0)
}

test "with --control, the server starts paused, and waits at the start again after the last file" {
  with_arguments(control_arguments, () => {
    since = checkpoint()
    chapel = start_speaker("--room chapel")
    lounge = start_speaker("--room lounge")
    wait(10s)
    expect press("status") == "paused 1 0:00:00\n" and since.was_logged("the rooms are ready")
    expect press("volume 0 lounge") == "ok\n"
    wait(2s)
    expect press("play\n") == "ok\n" and press("status") == "paused 1 0:00:00\n"
    wait(6.5s)
    expect press("status") == "playing 2 0:00:05\n"
    wait(30s)
    expect press("status") == "paused 1 0:00:00\n" and since.exit_codes() == []
    expect music_from(chapel) == numbered_samples(0, music_length) and music_from(lounge) == []
  })
}

test "with --control, each report ends with the status" {
  with_server(() => {
    kill()
    server = start_command(control_arguments)
    wait(11s)
    for room in ["chapel", "lounge"] { _ = start_speaker("--room {room}") }
    _ = press("only 2")
    wait(10.5s)
    server.signal(:term)
    expect server.wait_for_exit(1s) == 0
    lines = copy server.stdout().lines()[1..]
    expect lines.size == 12 and lines[0] == "waiting for speakers"
    expect [lines[3], lines[7], lines[11]]
      == ["paused 1 0:00:00", "playing 2 0:00:04", "playing 2 0:00:06"]
  })
}

test "only the control address takes commands, and it takes nothing else" {
  with_arguments(control_arguments, () => {
    for room in ["chapel", "lounge"] { _ = start_speaker("--room {room}") }
    _ = press("play")
    wait(6s)
    expect send("a", "pause") is none

    // A scene can't send an empty datagram, so test/service.py does.
    join_message = FromSpeaker.join(Join { session: 0, room: "chapel" }).encode()
    expect press(each(join_message, List.filled(5000, u8(1)))).starts_with("error: ")
    wait(5s)
    expect press("status").starts_with("playing 2 ") and press("pause\n") == "ok\n"
    wait(3.5s)
    expect press("status").starts_with("paused 2 ")
  })
}

test "panels that press at once each get their own answer" {
  with_arguments(control_arguments, () => {
    replies = simulate(only: [], () => {
      tasks.map(["play 2", "play 2\n", "play 3", "status"], text => press(text, client: text))
    })

    expect replies == ["ok\n", "ok\n", "error: there's no such file\n", "paused 1 0:00:00\n"]
  })
}

test "a control address that can't be opened stops the server from starting" {
  with_server(() => {
    result = run_command("--listen 127.0.0.1:8092 --control 127.0.0.1:8090 --room a a.wav")
    expect result.exit_code == 1 and result.stdout == "" and result.stderr.contains("8090")
  })
}

test "a delayed speaker plays all of the music, and its line of the report gives the delay" {
  with_server(() => {
    kill()
    server = start_command(control_arguments)
    wait(1s)
    expect press("delay 200 lounge") == "ok\n" and press("play") == "ok\n"
    speakers = ["chapel", "lounge"].map(room => start_speaker("--room {room}"))
    wait(30s)
    server.signal(:term)
    expect server.wait_for_exit(1s) == 0
    lines = server.stdout().lines().last_items(4).map(line => Text(line))
    expect lines[0].contains("the rooms are 0.0")
    expect lines[1].ends_with(" resent") and lines[2].ends_with(" resent, delay 200 ms")
    for process in speakers {
      expect music_from(process) == numbered_samples(0, music_length)
    }
  })
}

const full_rate = 48_000

// Three files of 6, 10 and 10 seconds, whose samples are numbered from the start of the first.
fn with_three_files(options: Str, scene: fn()) {
  scenarios.run(
    main,
    settings: "{options} --listen 127.0.0.1:8090 --room chapel --room lounge 1.wav 2.wav 3.wav".words()
      .list(),
    files: [
      ("1.wav", wav_file(full_rate, numbered_samples(0, 6 * full_rate))),
      ("2.wav", wav_file(full_rate, numbered_samples(6 * full_rate, 10 * full_rate))),
      ("3.wav", wav_file(full_rate, numbered_samples(16 * full_rate, 10 * full_rate))),
    ],
    other_programs: _ => speaker.main(),
    scene,
  )
}

const new_recording = 100 * full_rate  // the number of its first sample

fn copy_over_file_2(seconds: Size, file_rate: u32 = full_rate, first: Int = new_recording) {
  bytes = wav_file(file_rate, numbered_samples(first, seconds * file_rate))
  main_host().edit_disk(disk => { disk.files["2.wav"] = bytes })
}

fn start_speakers() -> List<HostProcess> {
  ["chapel", "lounge"].map(room => start_speaker("--room {room}"))
}

// Stops a speaker, and returns what it played, apart from any silence at the start and the end.
fn sound_from(process: HostProcess) -> List<sound.Sample> {
  process.signal(:kill)
  samples = sound.from_stereo_pcm(process.stdout_bytes())
  first = samples.find_where(sample => sample != sound.silence) else return []
  last = samples.find_last_where(sample => sample != sound.silence) else panic("there's a first")
  samples[first..last + 1]
}

test "with --control, a changed file is refused, and is silence for its old length" {
  set_time_limit(120s)
  (seconds, file_rate) = each((4, u32(full_rate)), (14, u32(full_rate)), (12, u32(44_100)))
  with_three_files("--control 127.0.0.1:8091", () => {
    since = checkpoint()
    speakers = start_speakers()
    wait(5s)
    copy_over_file_2(seconds, file_rate)
    expect press("play 2").starts_with("error: ") and press("only 2").starts_with("error: ")
    wait(2s)
    expect press("status") == "paused 1 0:00:00\n" and press("play") == "ok\n"
    wait(29s)
    expect since.log_lines().count(line => line.contains("2.wav")) == 1
    expect since.exit_codes() == []
    for process in speakers {
      expect sound_from(process)
        == numbered_samples(0, 6 * full_rate)
          + List.filled(10 * full_rate, sound.silence)
          + numbered_samples(16 * full_rate, 10 * full_rate)
    }
  })
}

test "a file is played again once it has its old format and length, whatever its sound" {
  set_time_limit(120s)
  first = each(6 * full_rate, new_recording)
  with_three_files("--control 127.0.0.1:8091", () => {
    speakers = start_speakers()
    wait(5s)
    copy_over_file_2(4)
    expect press("play 2").starts_with("error: ")
    copy_over_file_2(10, first: first)
    expect press("play 2") == "ok\n"
    wait(23s)
    for process in speakers {
      expect sound_from(process)
        == numbered_samples(first, 10 * full_rate)
          + numbered_samples(16 * full_rate, 10 * full_rate)
    }
  })
}

test "without --control, a changed file ends the server when the music comes to it" {
  with_three_files("", () => {
    since = checkpoint()
    speakers = start_speakers()
    wait(4.5s)
    copy_over_file_2(14)
    wait(4s)
    expect since.exit_codes() == []
    wait(3s)
    expect since.exit_codes() == [1] and since.was_logged("2.wav")
    for process in speakers {
      heard = sound_from(process)
      expect heard.size > 4 * full_rate and heard == numbered_samples(0, heard.size)
    }
  })
}
