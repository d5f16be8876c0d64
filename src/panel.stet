// Answers a wall panel: each datagram is one command, and gets one line back.
import ./controls { Command, Controls }
import ./delay { DelayMs }
import ./house { House }
import ./status
import ./volume { Percent }

// Buttons get pressed twice, so the same command within this time is taken for one press.
const double_press = 2s

type Request = status | command(Command)

// No reason quotes the datagram, so a reply is always one short line.
table Refusal   | reason: Literal {
  not_a_command | "that isn't a command"
  bad_volume    | "a volume is a whole number from 0 to 100"
  bad_delay     | "a delay is a whole number from 0 to 200"
  no_such_file  | "there's no such file"
  spoiled_file  | "that file has changed, or can't be read"
  no_such_room  | "there's no such room"
}

data Press { command: Command, at: Duration }

pub type Panel { last_accepted: Press? = none }

pub fn Panel.new() -> Panel { Panel {} }

// `is_spoiled` says whether the file with a number can't be played.
pub fn Panel.answer<Address: Plain>(
  edit self,
  edit controls: Controls,
  house: House<Address>,
  datagram: [u8],
  now: Duration,
  is_spoiled: fn(Size) -> Bool,
) -> Text {
  line = @carry_out(edit controls, house, datagram, now, is_spoiled) catch refusal {
    "error: {refusal.reason}"
  }

  "{line}\n"
}

fn Panel.carry_out<Address: Plain>(
  edit self,
  edit controls: Controls,
  house: House<Address>,
  datagram: [u8],
  now: Duration,
  is_spoiled: fn(Size) -> Bool,
) -> Text fails Refusal {
  claim if fails {
    identical(self, old self) and identical(controls, old controls)
  }

  :command(command) =
    parse(datagram) else return status.progress_line(controls.progress(house, now))
  if command is :mix(:play_from(file) | :only(file)) and is_spoiled(file) { fail :spoiled_file }
  if @last_accepted is some(last) and last.command == command and now - last.at <= double_press {
    return "ok"
  }

  controls.obey(command, house, now) catch unknown {
    fail match unknown {
      :no_such_file => Refusal.no_such_file
      :no_such_room => Refusal.no_such_room
    }
  }

  @last_accepted = Press { command, at: now }
  "ok"
}

fn parse(datagram: [u8]) -> Request fails Refusal {
  text = datagram.utf8() else fail :not_a_command
  line = text.strip_suffix("\r\n") else text.trim_suffix("\n")
  match line.cut(' ') {
    ("status", none) => :status
    ("pause", none) => :command(:mix(:pause))
    ("play", none) => :command(:mix(:play))
    ("play", some(file)) => :command(:mix(:play_from(parse_file(file))))
    ("only", some(file)) => :command(:mix(:only(parse_file(file))))
    ("volume", some(rest)) => {
      (number, room) = rest.cut(' ')
      percent = Percent.of(number.to_u64() else fail :bad_volume) else fail :bad_volume
      :command(:mix(:volume(percent, room else fail :no_such_room)))
    }
    ("delay", some(rest)) => {
      (number, room) = rest.cut(' ')
      ms = DelayMs.of(number.to_u64() else fail :bad_delay) else fail :bad_delay
      :command(:delay(ms, room else fail :no_such_room))
    }
    else => fail :not_a_command
  }
}

fn parse_file(number: Str) -> Size fails Refusal {
  Size.of(number.to_u64() else fail :no_such_file) else fail :no_such_file
}
