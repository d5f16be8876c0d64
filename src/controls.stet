// What `--control` adds to a house: a mixer that makes each room's sound, and each room's delay.
// The house knows nothing of commands. It's told on each tick what to play, and how late.
import /share/sound { Sample, SampleRate }
import /share/wire { RoomName }
import ./delay { DelayMs }
import ./house { House, Letter }
import ./mixer { Mixer, Progress, Unknown }
import ./status { Status }

pub type Command = mix(mixer.Command) | delay(ms: DelayMs, room: Text)

pub type Controls { mixer: Mixer, delays: Map<Text, DelayMs> }

pub fn Controls.new(rate: SampleRate, file_lengths: [Size], rooms: [RoomName]) -> Controls {
  var delays = Map<Text, DelayMs>()
  for room in rooms { delays[room] = 0 }
  Controls { mixer: Mixer.new(rate, file_lengths, rooms), delays }
}

// It only reads the house, so a command disturbs no speaker.
pub fn Controls.obey<Address: Plain>(
  edit self,
  command: Command,
  house: House<Address>,
  now: Duration,
) {
  claim if fails { identical(self, old self) }

  // A delay replaces that room's, and changes no sound and no other room's delay. No other command
  // changes one.
  claim if command is :delay(ms, named) {
    succeeds == (old @delays).has(named)
      and identical(@mixer, old @mixer)
      and (fails or @delays.get(named) == ms)
      and every room: Text {
        room == named or @delays.get(room) == (old @delays).get(room)
      }
  } else {
    identical(@delays, old @delays)
  }

  match command {
    :mix(change) => @mixer.obey(change, house.unread_position(now))
    :delay(ms, room) => {
      if not @delays.has(room) { fail Unknown.no_such_room }
      @delays[room] = ms
    }
  }
}

// Plays one tick of the house from the mixer. `read` is as for `Mixer.read`.
pub fn Controls.play<Address: Plain, E>(
  edit self,
  edit house: House<Address>,
  now: Duration,
  read: fn(Size, Size) -> List<Sample> fails E,
) -> List<Letter<Address>> fails E {
  claim identical(@delays, old @delays)

  pauses = @mixer.pauses_before(house.unread_position(now))
  letters = house.play(now, @delays, pauses, (room, start, count) => {
    @mixer.read(room, start, count, read)
  })

  // This comes last, since after a long wait the feeds may have had to catch up.
  if house.heard_position(now) is some(position) { @mixer.forget_before(position) }
  letters
}

// Returns what's being heard in a room with no delay.
pub fn Controls.progress<Address: Plain>(self, house: House<Address>, now: Duration) -> Progress {
  @mixer.progress(house.heard_position(now))
}

// Returns the house's status, with the delays and what's being heard.
pub fn Controls.status<Address: Plain>(self, house: House<Address>, now: Duration) -> Status {
  var report = house.status(now)
  for edit room in report.rooms {
    room.delay_ms = @delays.get(room.name) else panic("every room has a delay")
  }

  report.progress = @progress(house, now)
  report
}
