// Tells the operator how far apart the rooms are.
import ./delay { DelayMs }
import ./estimate { Estimate }
import ./mixer { Progress }
import ./stream { Stream }

pub data Playing { lateness: Duration, estimate: Estimate, stream: Stream, resent: Size }
pub type Activity = no_speaker | measuring | ready | playing(Playing)
pub data RoomStatus { name: Text, activity: Activity, delay_ms: DelayMs = 0 }

// `elapsed` is how much of the timeline has been played, or none if it hasn't started. There's only
// `progress` if the server takes commands.
pub data Status { elapsed: Duration?, rooms: List<RoomStatus>, progress: Progress? = none }

fn Status.playing(self) -> List<Playing> {
  @rooms.filter_map(room => if room.activity is :playing(playing) { playing } else { none })
}

// Returns the time between the earliest room and the latest, if two or more are playing.
pub fn Status.spread(self) -> Duration? {
  latenesses = @playing().map(room => room.lateness)
  if latenesses.size < 2 { return none }
  (try latenesses.max()) - (try latenesses.min())
}

// A network that's slower one way could hide this much more between any two rooms.
pub fn Status.uncertainty(self) -> Duration {
  var total = 0s
  for each in @playing().map(room => room.estimate.uncertainty).sorted().last_items(2) {
    total += each
  }

  total
}

pub fn Status.lines(self) -> List<Text> {
  var lines = [@headline()] + @rooms.map(room => room.line())
  if @progress is some(progress) { lines.push(progress_line(progress)) }
  lines
}

pub fn progress_line(progress: Progress) -> Text {
  "{if progress.is_paused { "paused" } else { "playing" }} {progress.file} {on_a_clock(progress.seconds)}"
}

fn on_a_clock(seconds: Int) -> Text {
  "{seconds / 3600}:{(seconds / 60 % 60).zero_pad(2)}:{(seconds % 60).zero_pad(2)}"
}

fn Status.headline(self) -> Text {
  clock = on_a_clock((@elapsed else return "waiting for speakers").seconds())
  spread = @spread() else return "{clock} fewer than two rooms are playing"
  "{clock} the rooms are {in_ms(spread)} apart, give or take {in_ms(@uncertainty())}"
}

fn RoomStatus.line(self) -> Text {
  line = "  {@name}: {describe(@activity)}"
  if @delay_ms == 0 { line } else { "{line}, delay {@delay_ms} ms" }
}

fn describe(activity: Activity) -> Text {
  match activity {
    :no_speaker => "no speaker"
    :measuring => "measuring its clock"
    :ready => "ready"
    :playing(Playing { lateness, estimate, stream, resent }) => {
      side = if lateness < 0s { "early" } else { "late" }
      sum = "{stream.used} used + {stream.inserted} inserted - {stream.dropped} dropped"
      "{in_ms(lateness.abs())} {side}, drift {in_ppm(estimate.drift)}, {stream.length} samples = {sum}, {resent} resent"
    }
  }
}

fn in_ms(time: Duration) -> Text { "{(time.float_seconds() * 1000.0).to_fixed(2)} ms" }

fn in_ppm(drift: F64?) -> Text {
  ppm = (drift else return "not yet known") * 1e6
  "{if ppm < 0.0 { "-" } else { "+" }}{ppm.abs().to_fixed(1)} ppm"
}
