// The rooms, and who plays in each. `Address` is whatever identifies a datagram's sender.
// Here and in the modules below, a time is how long the server has been running.
import /share/sound { Sample, SampleRate }
import /share/wire { Ending, FromServer, Join, Report, RoomName, Welcome }
import ./delay { DelayMs, DelayPlan, Pause }
import ./feed
import ./session { Session }
import ./status { RoomStatus, Status }
import ./stream { AllowedRate }
import ./timeline { Timeline }

// Without this pause, two speakers with one name could cancel each other's invitations forever.
const invitation_lasts = 1s

// Once one room is ready, the music waits this long for the others.
const wait_for_rooms = 10s

// Lets a room that's a little late play its last samples.
const wait_after_music = 500ms

// It has no length if it goes on for good, as it does when the music can be paused.
pub data Program { rate: SampleRate, length: Size?, allowed_rate: AllowedRate }

// A datagram to send.
pub data Letter<Address> { to: Address, message: FromServer }

// Something that the operator should know.
pub type Notice =
  | joined(room: Text)
  | left(room: Text, reason: Ending)
  | music_started
  | rooms_ready

data Caller<Address> { address: Address, session: u64 }

// A caller is only invited until it echoes its session, because its address may be forged.
type Seat<Address> =
  | vacant
  | invited(guest: Caller<Address>, until: Duration)
  | taken(address: Address, session: Session)

type Phase = nobody_ready | some_ready(since: Duration) | playing(Timeline)

pub type House<Address> {
  program: Program,
  rooms: Map<Text, Seat<Address>>,
  phase: Phase = :nobody_ready,
  notices: List<Notice> = [],
}
  // Only a tick or closing the house can take a speaker's room from it.
  claim every method except [play, play_as_is, close, end_sessions] {
    every room: Text {
      if (old self).seat(room) is :taken(_, _) { @seat(room) is :taken(_, _) }
    }
  }

  // Only a join can invite a caller or seat one. Otherwise a room stays as it was, or falls vacant.
  claim every method except [join] {
    every room: Text {
      @seat(room) is :vacant or @seat(room).continues((old self).seat(room))
    }
  }

  // Only a tick takes more of the music.
  claim every method except [play, play_as_is, feed_rooms] {
    every music: List<Sample> {
      if (old self).follows(music) { @follows(music) }
    }
  }

spec fn House.seat<Address: Plain>(self, room: Text) -> Seat<Address> {
  @rooms.get(room) else :vacant
}

// Whether the same caller has it, and in the same session.
spec fn Seat.continues<Address: Plain>(self, earlier: Seat<Address>) -> Bool {
  if earlier is :taken(address, was) {
    self is :taken(holder, session) and identical(holder, address) and session.continues(was)
  } else {
    identical(self, earlier)
  }
}

spec fn Seat.is_held_by<Address: Plain>(self, address: Address, id: u64) -> Bool {
  self is :taken(holder, session) and identical(holder, address) and session.id == id
}

spec fn Seat.is_offered_to<Address: Plain + Equal>(self, address: Address, id: u64) -> Bool {
  self is :invited(guest, _) and guest.address == address and guest.session == id
}

// Whether every speaker's stream was made from this music.
spec fn House.follows<Address: Plain>(self, music: [Sample]) -> Bool {
  every room: Text {
    if @seat(room) is :taken(_, session) { session.follows(music) }
  }
}

spec fn are_all_zero(delays: Map<Text, DelayMs>) -> Bool {
  every _, ms in delays { ms == 0 }
}

// Whether the letter goes to a room's speaker, under its session. Music has to be from its own
// stream.
spec fn House.may_send<Address: Plain>(self, letter: Letter<Address>) -> Bool {
  any room: Text {
    @seat(room) is :taken(address, session)
      and identical(letter.to, address)
      and match letter.message {
        :audio(id, packet) => id == session.id and session.gave(packet)
        :ask(ask) => ask.session == session.id
        :bye(id, _) => id == session.id
        :welcome(_) | :refused(_) => false
      }
  }
}

pub fn House.new<Address: Plain + Equal>(names: [RoomName], program: Program) -> House<Address> {
  claim every room: Text { result.seat(room) is :vacant }

  var rooms = Map<Text, Seat<Address>>()
  for name in names { rooms[name] = :vacant }
  House { program, rooms }
}

// Returns the reply, if there is one. Nobody else may be able to guess `new_session`.
pub fn House.join<Address: Plain + Equal>(
  edit self,
  address: Address,
  join: Join,
  new_session: u64,
  now: Duration,
) -> FromServer? {
  spec was = (old self).seat(join.room)

  // No join changes another room, or one that has a speaker.
  claim identical(self, House { ..old self, rooms: @rooms, notices: @notices })
  claim every room: Text {
    room == join.room or identical(@seat(room), (old self).seat(room))
  }

  claim if was is :taken(_, _) { identical(@seat(join.room), was) }

  // A caller gets a room when it echoes the session that was offered to its own address. Otherwise
  // the most that it gets is an offer.
  claim if was.is_offered_to(address, join.session) {
    @seat(join.room).is_held_by(address, join.session)
  } else {
    identical(@seat(join.room), was) or @seat(join.room).is_offered_to(address, new_session)
  }

  // A session is told only to the caller that it's offered to, and a reply is never music.
  claim match result {
    some(:welcome(welcome)) => @seat(join.room).is_offered_to(address, welcome.session)
    some(:refused(_)) | none => true
    else => false
  }

  // A vacant room is never refused.
  claim if old @rooms.get(join.room) is some(:vacant) { result is some(:welcome(_)) }

  rate = @program.rate
  edit seat = @rooms.get(join.room) else return :refused(:unknown_room)
  match seat {
    :taken(holder, session) if holder == address and session.id == join.session => none
    :taken(_, _) => :refused(:occupied)
    :invited(guest, _) if guest == Caller { address, session: join.session } => {
      seat = :taken(address, Session.new(join.session, rate, now))
      @notices.push(:joined(join.room))
      none
    }
    :invited(guest, _) if guest.address == address =>
      :welcome(Welcome { session: guest.session, rate })
    :invited(_, until) if now < until => :refused(:occupied)
    :invited(_, _) | :vacant => {
      seat = :invited(Caller { address, session: new_session }, now + invitation_lasts)
      :welcome(Welcome { session: new_session, rate })
    }
  }
}

pub fn House.hear<Address: Plain + Equal>(
  edit self,
  sender: Address,
  report: Report,
  now: Duration,
) {
  // A report touches only the room whose speaker has both that address and that session.
  claim identical(self, House { ..old self, rooms: @rooms })
  claim every room: Text {
    (old self).seat(room).is_held_by(sender, report.session)
      or identical(@seat(room), (old self).seat(room))
  }

  for _, edit seat in @rooms {
    if edit seat is :taken(address, session)
        and address == sender
        and session.id == report.session {
      session.hear(report, now)
    }
  }
}

// Plays one tick in which every room has the same music, and no delay. `read` is as for
// `Feed.make_blocks`.
pub fn House.play_as_is<Address: Plain, E>(
  edit self,
  now: Duration,
  read: fn(Size, Size) -> List<Sample> fails E,
) -> List<Letter<Address>> fails E {
  claim every music: List<Sample> {
    if (old self).follows(music) and feed.reads_are_of(music) { @follows(music) }
  }

  claim every room: Text {
    if (old self).seat(room) is :taken(_, session) and session.ending(now) is none {
      @seat(room) is :taken(_, _)
    }
  }

  @play(now, Map(), [], (_, start, count) => read(start, count))
}

// Plays one tick. A room has no delay unless it's in `delays`, and `pauses` is as in a DelayPlan.
// `read` takes a room's name, a position and a count, and returns that much of the room's sound.
pub fn House.play<Address: Plain, E>(
  edit self,
  now: Duration,
  delays: Map<Text, DelayMs>,
  pauses: [Pause],
  read: fn(Str, Size, Size) -> List<Sample> fails E,
) -> List<Letter<Address>> fails E {
  claim if succeeds {
    every letter in result {
      if letter.message is :bye(_, _) { (old self).may_send(letter) } else { @may_send(letter) }
    }
  }

  claim every music: List<Sample> {
    if (old self).follows(music) and are_all_zero(delays) and feed.reads_are_of(music) {
      @follows(music)
    }
  }

  // A speaker loses its room only by its own silence, or its own reports.
  claim every room: Text {
    if (old self).seat(room) is :taken(_, session) and session.ending(now) is none {
      @seat(room) is :taken(_, _)
    }
  }

  goodbyes = @end_sessions(session => session.ending(now))
  @start_if_ready(now)
  goodbyes + @feed_rooms(now, delays, pauses, read)
}

fn House.feed_rooms<Address: Plain, E>(
  edit self,
  now: Duration,
  delays: Map<Text, DelayMs>,
  pauses: [Pause],
  read: fn(Str, Size, Size) -> List<Sample> fails E,
) -> List<Letter<Address>> fails E {
  claim if succeeds {
    every letter in result { letter.message is :audio(_, _) and @may_send(letter) }
  }

  claim every music: List<Sample> {
    if (old self).follows(music) and are_all_zero(delays) and feed.reads_are_of(music) {
      @follows(music)
    }
  }

  :playing(timeline) = @phase else return []
  var letters = List<Letter<Address>>()
  for name, edit seat in @rooms {
    if edit seat is :taken(address, session) {
      plan = DelayPlan { wanted_delay: (delays.get(name) else 0) * @program.rate / 1000, pauses }
      packets = session.play(timeline, @program.allowed_rate, now, plan, (start, count) => {
        read(name, start, count)
      })

      for packet in take packets {
        letters.push(Letter { to: address, message: :audio(session.id, packet) })
      }
    }
  }

  letters
}

// Returns a position just beyond what any room can have read, which is 0 until the rooms start.
pub fn House.unread_position<Address: Plain>(self, now: Duration) -> Size {
  :playing(timeline) = @phase else return 0
  timeline.position_at(now + feed.lead) + feed.overrun(@program.allowed_rate)
}

// Returns the position that a room with no delay is playing, or none before the first sample.
pub fn House.heard_position<Address: Plain>(self, now: Duration) -> Size? {
  :playing(timeline) = @phase else return none
  Size.of(timeline.position_at(now))
}

// This is apart from `play` so that reading and sending music isn't counted in a round trip.
pub fn House.ask<Address: Plain>(edit self, now: Duration) -> List<Letter<Address>> {
  claim every letter in result { letter.message is :ask(_) and @may_send(letter) }

  var letters = List<Letter<Address>>()
  for _, edit seat in @rooms {
    if edit seat is :taken(address, session) and session.ask(now) is some(ask) {
      letters.push(Letter { to: address, message: :ask(ask) })
    }
  }

  letters
}

fn House.start_if_ready<Address: Plain>(edit self, now: Duration) {
  since = match @phase {
    :playing(_) => return
    :some_ready(time) => time
    :nobody_ready => now
  }

  ready = @rooms.count((_, seat) => seat is :taken(_, session) and session.is_ready())
  if ready == 0 {
    @phase = :nobody_ready
  } else if ready < @rooms.size and now < since + wait_for_rooms {
    @phase = :some_ready(since)
  } else {
    length = @program.length
    @phase = :playing(Timeline { start: now + feed.lead, rate: @program.rate, length })
    @notices.push(if length is none { :rooms_ready } else { :music_started })
  }
}

pub fn House.is_over<Address: Plain>(self, now: Duration) -> Bool {
  @phase is :playing(timeline) and now >= timeline.end() + wait_after_music
}

pub fn House.status<Address: Plain>(self, now: Duration) -> Status {
  elapsed: Duration? = match @phase {
    :playing(timeline) => now.clamp(timeline.start, timeline.end()) - timeline.start
    :nobody_ready | :some_ready(_) => none
  }

  rooms = @rooms.map((name, seat) => {
    activity = if seat is :taken(_, session) {
      session.activity()
    } else {
      status.Activity.no_speaker
    }

    RoomStatus { name, activity }
  })

  Status { elapsed, rooms }
}

// Says goodbye to every speaker.
pub fn House.close<Address: Plain>(edit self, reason: Ending) -> List<Letter<Address>> {
  claim every letter in result { letter.message is :bye(_, _) and (old self).may_send(letter) }

  @end_sessions(_ => reason)
}

fn House.end_sessions<Address: Plain>(
  edit self,
  ending: fn(Session) -> Ending?,
) -> List<Letter<Address>> {
  claim every letter in result { letter.message is :bye(_, _) and (old self).may_send(letter) }
  claim every room: Text {
    if (old self).seat(room) is :taken(_, session) and ending(session) is none {
      @seat(room) is :taken(_, _)
    }
  }

  var letters = List<Letter<Address>>()
  for name, edit seat in @rooms {
    :taken(address, session) = seat else continue
    reason = ending(session) else continue
    letters.push(Letter { to: address, message: :bye(session.id, reason) })
    @notices.push(:left(name, reason))
    seat = :vacant
  }

  letters
}

pub fn House.take_notices<Address: Plain>(edit self) -> List<Notice> { replace(edit @notices, []) }
