// These tests run the real main on a simulated network and clock.
import server/scenarios {
  Checkpoint, HostProcess, checkpoint, main_host, run_command, send_sigterm, start_command,
  udp_connect_to, wait, write_bytes,
}
import /share/sound { Sample, silence }
import /share/wire { FromServer, Join, Report }
import ./recordings { chunk, format_fields, number_of, numbered_samples, riff, wav_file }
import ./speaker/main as speaker

with scenarios

const rate = 8000  // of the short music
const music_length = 20 * rate + 100
const full_rate = 48_000

// The files on the disk, and the list that the server is given.
data Music { files: List<(Text, List<u8>)>, list: Text }

fn short_music() -> Music {
  Music {
    files: [
      ("a.wav", wav_file(rate, numbered_samples(0, 1000))),
      ("b.wav", wav_file(rate, numbered_samples(1000, music_length - 1000))),
    ],
    list: "a.wav b.wav",
  }
}

// They last 6, 10 and 10 seconds, and their samples are numbered from the start of the first.
fn three_files() -> Music {
  Music {
    files: [
      ("1.wav", wav_file(full_rate, numbered_samples(0, 6 * full_rate))),
      ("2.wav", wav_file(full_rate, numbered_samples(6 * full_rate, 10 * full_rate))),
      ("3.wav", wav_file(full_rate, numbered_samples(16 * full_rate, 10 * full_rate))),
    ],
    list: "1.wav 2.wav 3.wav",
  }
}

const control = "--control 127.0.0.1:8091"

fn server_arguments(options: Str, music: Music) -> Text {
  "{options} --listen 127.0.0.1:8090 --room chapel --room lounge {music.list}"
}

// A scene that reads the server's output turns `autostart` off and calls `start_server`, which
// keeps that output apart from the speakers'.
fn with_server(
  options: Str = "",
  music: Music = short_music(),
  autostart: Bool = true,
  scene: fn(),
) {
  arguments = server_arguments(options, music)
  scenarios.run(
    main,
    autostart,
    settings: if autostart { arguments.words().list() } else { [] },
    files: music.files.map(file => (file.0[..], file.1[..])),
    other_programs: name => if name == "speaker" { speaker.main() } else { wait_for_bye(name) },
    scene,
  )
}

fn start_server(options: Str = "", music: Music = short_music()) -> HostProcess {
  start_command(server_arguments(options, music))
}

// Returns the next message that arrives within the time limit.
fn send(client: Str, bytes: [u8], limit: Duration = 50ms) -> FromServer? {
  udp_connect_to(client, 8090)
  reply = write_bytes(client, bytes, limit).bytes()
  if reply.is_empty() { return none }
  FromServer.decode(reply) else panic("the server sent something that isn't a message")
}

fn join(client: Str, room: RoomName, session: u64 = 0) -> FromServer? {
  send(client, FromSpeaker.join(Join { session, room }).encode())
}

fn invitation(client: Str, room: RoomName) -> u64 {
  some(:welcome(welcome)) = join(client, room) else panic("no welcome")
  welcome.session
}

fn next_after_asks(client: Str) -> FromServer? {
  loop {
    message = send(client, [], limit: 1s)
    if message is not some(:ask(_)) { return message }
  }
}

test "a room goes to the speaker that echoes its session" {
  with_server(() => {
    session = invitation("a", "chapel")
    expect invitation("a", "chapel") == session
    expect join("a", "chapel", session) is some(:ask(_))
    expect join("b", "chapel") == :refused(:occupied)
    expect join("b", "chapel", session) == :refused(:occupied)
    expect invitation("b", "lounge") != session
  })
}

test "a caller that never echoes its session gets nothing more, and doesn't hold the room" {
  with_server(() => {
    _ = invitation("forged", "chapel")
    expect send("forged", [], limit: 2s) is none
    _ = join("a", "chapel", invitation("a", "chapel"))
    expect join("forged", "chapel") == :refused(:occupied)
  })
}

test "of speakers that join one room at once, exactly one gets it" {
  with_server(() => {
    got_in = simulate(only: [], () => {
      tasks.map(["a", "b", "c"], client => {
        join(client, "chapel") is some(:welcome(welcome))
          and join(client, "chapel", welcome.session) is some(:ask(_))
      })
    })

    expect got_in.count(has_room => has_room) == 1
  })
}

test "a silent speaker loses its room" {
  with_server(() => {
    since = checkpoint()
    session = invitation("a", "chapel")
    _ = join("a", "chapel", session)
    expect next_after_asks("a") == :bye(session, :silent)
    expect 3000 <= checkpoint().at - since.at < 3300 and since.was_logged("left: silent")
    expect invitation("b", "chapel") != session
  })
}

test "an unknown room is refused, and other datagrams get no reply" {
  with_server(() => {
    expect join("a", "cellar") == :refused(:unknown_room)
    expect send("a", "HMD1") is none
    expect send("a", FromServer.refused(:occupied).encode()) is none
    expect send("a", List.filled(5000, u8(1))) is none
  })
}

test "a shutdown is prompt, and the speakers are told" {
  with_server(() => {
    session = invitation("a", "chapel")
    _ = join("a", "chapel", session)
    since = checkpoint()
    send_sigterm()
    expect since.exit_codes() == [0] and checkpoint().at - since.at < 1000
    expect next_after_asks("a") == :bye(session, :shutting_down)
  })
}

test "bad options are refused" {
  scenarios.run(main, autostart: false, () => {
    (options, complaint) = each(
      ("a.wav", "at least one --room"),
      ("--room a --max-ppm 0 a.wav", "from 50 to 5000"),
      ("--room a --report-every 0s a.wav", "more than 0"),
      ("--room a", "at least one file"),
      ("--room a --room a a.wav", "named twice"),
      ("--room {"a".repeat(33)} a.wav", "1 to 32 bytes"),
    )
    result = run_command("--listen 127.0.0.1:8090 {options}")
    expect result.exit_code == 2 and result.stderr.contains(complaint)
  })
}

test "a file that can't be played stops the server from starting" {
  scenarios.run(main, autostart: false, files: [("a.mp3", "ID3 and then an MP3")], () => {
    (file, complaint) = each(("a.mp3", "isn't a WAV file"), ("b.wav", "b.wav"))
    result = run_command("--listen 127.0.0.1:8090 --room a {file}")
    expect result.exit_code == 1 and result.stdout == "" and result.stderr.contains(complaint)
  })
}

fn start_speaker(options: Str) -> HostProcess {
  main_host().start_command("--server 127.0.0.1:8090 {options}", program: "speaker")
}

// A speaker with an exact clock that plays nothing. It exits with the reason in its `bye`, which
// the stand-in doesn't tell.
fn wait_for_bye(name: Str) -> u8 {
  room = RoomName.of(name) else panic("a bad name")
  :ok(socket) = Udp.connect("127.0.0.1", 8090) else panic("it can't reach the server")
  started = Clock.monotonic()
  _ = Udp.write(socket, FromSpeaker.join(Join { session: 0, room }).encode())
  loop {
    var bytes = List<u8>()
    :ok(_, _) = Udp.receive(socket, edit bytes, wire.max_datagram_size) else panic("no datagram")
    played = (Clock.monotonic() - started).micros() * full_rate / 1_000_000
    reply: FromSpeaker = match FromServer.decode(bytes) {
      some(:welcome(welcome)) => :join(Join { session: welcome.session, room })
      some(:ask(ask)) =>
        :report(Report { session: ask.session, number: ask.number, played, missing: [] })
      some(:bye(_, reason)) => return u8(Int(reason))
      else => continue
    }

    _ = Udp.write(socket, reply.encode())
  }
}

fn start_speakers() -> List<HostProcess> {
  ["chapel", "lounge"].map(room => start_speaker("--room {room}"))
}

// Waits for a speaker to be told that the music is over.
fn finished(process: HostProcess) -> HostProcess {
  expect process.wait_for_exit(1m) == 0
  process
}

// Stops a speaker, and returns what it played, apart from any silence at the start and the end.
fn sound_from(process: HostProcess) -> List<Sample> {
  process.signal(:kill)
  samples = sound.from_stereo_pcm(process.stdout_bytes())
  first = samples.find_where(sample => sample != silence) else return []
  last = samples.find_last_where(sample => sample != silence) else panic("there's a first")
  samples[first..last + 1]
}

// Returns where in the music each sample came from.
fn places_of(samples: [Sample]) -> List<Int> {
  samples.map(sample => number_of(sample) else panic("there's a gap in the music"))
}

fn steps_of(places: [Int]) -> List<Int> {
  List.filled_by(places.size - 1, i => places[i + 1] - places[i])
}

test "two drifting speakers play all of the music, though they lose packets" {
  with_server(() => {
    since = checkpoint()
    fast = start_speaker("--room chapel --drift-ppm 200 --loss 10")
    slow = start_speaker("--room lounge --drift-ppm -200 --loss 10")
    for (process, correction) in [(fast, 0), (slow, 2)] {
      places = places_of(sound_from(finished(process)))
      expect places.first() == 0 and places.last() == music_length - 1
      steps = steps_of(places)
      expect steps.all(step => step == 1 or step == correction)

      // The drift adds up to 32 samples, and the urgent limit is 4.
      expect 27 <= steps.count(step => step == correction) <= 37
    }

    wait(100ms)  // The server is still repeating its goodbye.
    expect since.exit_codes() == [0, 0, 0] and since.was_logged("the music is starting")
  })
}

test "the rooms are reported every ten seconds, and at the end" {
  with_server(autostart: false, () => {
    server = start_server()
    wait(12s)
    _ = start_speaker("--room lounge --drift-ppm -250")
    samples = places_of(sound_from(finished(start_speaker("--room chapel --drift-ppm 250")))).size
    expect server.wait_for_exit(1s) == 0
    lines = copy server.stdout().lines()[1..]
    expect lines[..3] == ["waiting for speakers", "  chapel: no speaker", "  lounge: no speaker"]
    expect lines.size == 12 and lines[9].starts_with("0:00:20 the rooms are 1.0")

    // The counts are of what the speaker really played.
    inserted = samples - music_length
    expect lines[10].contains(
      "{samples} samples = {music_length} used + {inserted} inserted - 0 dropped"
    )
  })
}

test "the music goes on when the reports' reader has gone, and the exit code then says so" {
  with_server(autostart: false, () => {
    server = start_server("--report-every 1s")
    wait(2s)
    server.close_output()
    _ = start_speaker("--room lounge")
    expect sound_from(finished(start_speaker("--room chapel"))) == numbered_samples(0, music_length)
    expect server.wait_for_exit(1s) == 101
  })
}

test "--max-ppm limits the corrections, though a speaker needs more" {
  with_server("--max-ppm 100", () => {
    _ = start_speaker("--room lounge")
    chapel = finished(start_speaker("--room chapel --drift-ppm 400"))
    steps = steps_of(places_of(sound_from(chapel)))
    expect 12 <= steps.count(step => step != 1) <= 16
  })
}

test "a speaker that's restarted comes back in where the music has got to" {
  with_server(() => {
    _ = start_speaker("--room lounge")
    first = start_speaker("--room chapel")
    wait(8s)
    first.signal(:kill)
    places = places_of(sound_from(finished(start_speaker("--room chapel"))))
    expect 11 * rate <= places[0] <= 12 * rate and places.last() == music_length - 1
  })
}

test "a speaker is told that its room is unknown" {
  with_server(() => {
    process = start_speaker("--room cellar")
    expect process.wait_for_exit(1s) == 1 and process.stderr().contains("no such room")
  })
}

test "a recording that's cut short while it plays ends the server, with the reason" {
  with_server(() => {
    since = checkpoint()
    _ = start_speakers()
    wait(5s)
    main_host().edit_disk(disk => { disk.files["b.wav"] = [] })
    wait(1s)
    expect since.exit_codes() == [1] and since.was_logged("it has changed")
  })
}

fn press(datagram: [u8], client: Str = "panel") -> Text {
  udp_connect_to(client, 8091)
  write_bytes(client, datagram, 50ms).bytes().utf8_lossy()
}

test "with --control, the server starts paused, and waits at the start again after the last file" {
  with_server(control, () => {
    since = checkpoint()
    chapel = start_speaker("--room chapel")
    lounge = start_speaker("--room lounge")
    wait(10s)
    expect press("status") == "paused 1 0:00:00\n" and since.was_logged("the rooms are ready")
    expect press("volume 0 lounge") == "ok\n"
    wait(2s)
    expect press("play\n") == "ok\n" and press("status") == "paused 1 0:00:00\n"
    wait(6.5s)
    expect press("status") == "playing 2 0:00:05\n"
    wait(30s)
    expect press("status") == "paused 1 0:00:00\n" and since.exit_codes() == []
    expect sound_from(chapel) == numbered_samples(0, music_length) and sound_from(lounge) == []
  })
}

test "with --control, each report ends with the status" {
  with_server(autostart: false, () => {
    server = start_server(control)
    wait(11s)
    _ = start_speakers()
    _ = press("only 2")
    wait(10.5s)
    server.signal(:term)
    expect server.wait_for_exit(1s) == 0
    lines = copy server.stdout().lines()[1..]
    expect lines.size == 12 and lines[0] == "waiting for speakers"
    expect [lines[3], lines[7], lines[11]]
      == ["paused 1 0:00:00", "playing 2 0:00:04", "playing 2 0:00:06"]
  })
}

test "only the control address takes commands, and it takes nothing else" {
  with_server(control, () => {
    _ = start_speakers()
    _ = press("play")
    wait(6s)
    expect send("a", "pause") is none

    // A scene can't send an empty datagram, so test/service.py does.
    join_message = FromSpeaker.join(Join { session: 0, room: "chapel" }).encode()
    expect press(each(join_message, List.filled(5000, u8(1)))).starts_with("error: ")
    wait(5s)
    expect press("status").starts_with("playing 2 ") and press("pause\n") == "ok\n"
    wait(3.5s)
    expect press("status").starts_with("paused 2 ")
  })
}

test "panels that press at once each get their own answer" {
  with_server(control, () => {
    replies = simulate(only: [], () => {
      tasks.map(["play 2", "play 2\n", "play 3", "status"], text => press(text, client: text))
    })

    expect replies == ["ok\n", "ok\n", "error: there's no such file\n", "paused 1 0:00:00\n"]
  })
}

test "a control address that can't be opened stops the server from starting" {
  with_server(() => {
    result = run_command("--listen 127.0.0.1:8092 --control 127.0.0.1:8090 --room a a.wav")
    expect result.exit_code == 1 and result.stdout == "" and result.stderr.contains("8090")
  })
}

test "a delayed speaker plays all of the music, and its line of the report gives the delay" {
  with_server(autostart: false, () => {
    server = start_server(control)
    wait(1s)
    expect press("delay 200 lounge") == "ok\n" and press("play") == "ok\n"
    speakers = start_speakers()
    wait(30s)
    server.signal(:term)
    expect server.wait_for_exit(1s) == 0
    lines = server.stdout().lines().last_items(4).map(line => Text(line))
    expect lines[0].contains("the rooms are 0.0")
    expect lines[1].ends_with(" resent") and lines[2].ends_with(" resent, delay 200 ms")
    for process in speakers {
      expect sound_from(process) == numbered_samples(0, music_length)
    }
  })
}

const new_recording = 100 * full_rate  // the number of its first sample

fn copy_over_file_2(seconds: Size, file_rate: u32 = full_rate, first: Int = new_recording) {
  bytes = wav_file(file_rate, numbered_samples(first, seconds * file_rate))
  main_host().edit_disk(disk => { disk.files["2.wav"] = bytes })
}

test "with --control, a changed file is refused, and is silence for its old length" {
  set_time_limit(120s)
  (seconds, file_rate) = each((4, u32(full_rate)), (14, u32(full_rate)), (12, u32(44_100)))
  with_server(control, three_files(), () => {
    since = checkpoint()
    speakers = start_speakers()
    wait(5s)
    copy_over_file_2(seconds, file_rate)
    expect press("play 2").starts_with("error: ") and press("only 2").starts_with("error: ")
    wait(2s)
    expect press("status") == "paused 1 0:00:00\n" and press("play") == "ok\n"
    wait(29s)
    expect since.log_lines().count(line => line.contains("2.wav")) == 1
    expect since.exit_codes() == []
    for process in speakers {
      expect sound_from(process)
        == numbered_samples(0, 6 * full_rate)
          + List.filled(10 * full_rate, silence)
          + numbered_samples(16 * full_rate, 10 * full_rate)
    }
  })
}

test "a file is played again once it has its old format and length, whatever its sound" {
  set_time_limit(120s)
  first = each(6 * full_rate, new_recording)
  with_server(control, three_files(), () => {
    speakers = start_speakers()
    wait(5s)
    copy_over_file_2(4)
    expect press("play 2").starts_with("error: ")
    copy_over_file_2(10, first: first)
    expect press("play 2") == "ok\n"
    wait(23s)
    for process in speakers {
      expect sound_from(process)
        == numbered_samples(first, 10 * full_rate)
          + numbered_samples(16 * full_rate, 10 * full_rate)
    }
  })
}

test "without --control, a changed file ends the server when the music comes to it" {
  with_server(music: three_files(), () => {
    since = checkpoint()
    speakers = start_speakers()
    wait(4.5s)
    copy_over_file_2(14)
    wait(4s)
    expect since.exit_codes() == []
    wait(3s)
    expect since.exit_codes() == [1] and since.was_logged("2.wav")
    for process in speakers {
      heard = sound_from(process)
      expect heard.size > 4 * full_rate and heard == numbered_samples(0, heard.size)
    }
  })
}

test "a changed file ends the server with 1 and a goodbye, even if its last report is lost" {
  music = three_files()
  with_server(music: music, autostart: false, () => {
    server = start_server(music: music)
    wait(100ms)
    server.close_output()
    speakers = ["chapel", "lounge"].map(room => main_host().start_command("", program: room))
    wait(4.5s)
    copy_over_file_2(14)
    expect server.wait_for_exit(10s) == 1 and server.stderr().contains("2.wav")
    for process in speakers { expect process.wait_for_exit(1s) == 1 }
  })
}

// A press takes some time too, so this is more exact than a `wait`.
fn wait_until(since: Checkpoint, time: Duration) { wait(time - 1ms * (checkpoint().at - since.at)) }

test "a file that changes back and forth as it plays keeps its place, and is named each time" {
  set_time_limit(120s)
  with_server(control, three_files(), () => {
    speakers = start_speakers()
    wait(5s)
    since = checkpoint()
    expect press("play 2") == "ok\n"
    wait_until(since, 2s)
    copy_over_file_2(14)
    wait(2s)
    copy_over_file_2(10, first: 6 * full_rate)
    wait(2s)
    copy_over_file_2(14)
    wait(17s)
    expect since.log_lines().count(line => line.contains("2.wav")) == 2
    for process in speakers {
      heard = sound_from(process)
      music = numbered_samples(6 * full_rate, 20 * full_rate)
      expect heard.size == music.size
      var changes = List<Int>()  // between sound and silence
      for i in 0..heard.size {
        expect heard[i] == music[i] or heard[i] == silence
        if i > 0 and (heard[i] == silence) != (heard[i - 1] == silence) { changes.push(i) }
      }

      expect changes.size == 4 and changes[3] == 480_000
      for i, seconds in [2, 4, 6] {
        expect (changes[i] - seconds * full_rate).abs() < full_rate / 10
      }
    }
  })
}

test "a changed file that's listed twice is silence both times, and is named once" {
  set_time_limit(120s)
  with_server(control, Music { ..three_files(), list: "1.wav 2.wav 3.wav 2.wav 1.wav" }, () => {
    since = checkpoint()
    speakers = start_speakers()
    wait(5s)
    copy_over_file_2(14)
    expect press("play 4") == "error: that file has changed, or can't be read\n"
    expect press("play 6") == "error: there's no such file\n"
    expect press("play") == "ok\n"
    wait(45s)
    expect since.log_lines().count(line => line.contains("2.wav")) == 1
    (first, gap) = (numbered_samples(0, 6 * full_rate), List.filled(10 * full_rate, silence))
    for process in speakers {
      expect sound_from(process)
        == first + gap + numbered_samples(16 * full_rate, 10 * full_rate) + gap + first
    }
  })
}

test "an `only` whose file changes as it starts runs its length in silence, and then pauses" {
  set_time_limit(120s)
  with_server(control, three_files(), () => {
    speakers = start_speakers()
    wait(5s)
    since = checkpoint()
    expect press("only 2") == "ok\n"
    wait_until(since, 200ms)
    copy_over_file_2(14)
    wait_until(since, 5.5s)
    expect press("status") == "playing 2 0:00:04\n"
    wait_until(since, 12s)
    expect press("status") == "paused 3 0:00:00\n" and press("play") == "ok\n"
    wait(12s)
    for process in speakers {
      heard = sound_from(process)
      start = heard.find(silence) else panic("there's no silence")
      expect start < full_rate / 4
      expect heard
        == numbered_samples(6 * full_rate, start)
          + List.filled(heard.size - start - 10 * full_rate, silence)
          + numbered_samples(16 * full_rate, 10 * full_rate)
    }
  })
}

test "mono and stereo files follow each other with no gap, and mono plays in both channels" {
  stereo = numbered_samples(0, 2 * full_rate)
  levels = List.filled_by(2 * full_rate, i => i16(1 + i % 30_000))
  data = chunk("data", levels.flat_map(level => copy u16(level).le_bytes()[..]))
  music = Music {
    files: [
      ("mono.wav", riff(chunk("fmt ", format_fields(full_rate, channels: 1)) + data)),
      ("stereo.wav", wav_file(full_rate, stereo)),
    ],
    list: "mono.wav stereo.wav mono.wav",
  }

  with_server(music: music, autostart: false, () => {
    server = start_server(music: music)
    wait(100ms)
    mono = levels.map(level => Sample { left: level, right: level })
    for process in start_speakers() { expect sound_from(finished(process)) == mono + stereo + mono }
    expect server.wait_for_exit(1s) == 0
    for line in server.stdout().lines().last_items(2) {
      expect line.contains("288000 samples = 288000 used + 0 inserted - 0 dropped")
    }
  })
}
