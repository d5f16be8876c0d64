// The rooms, and who plays in each. `Address` is whatever identifies a datagram's sender.
// Here and in the modules below, a time is how long the server has been running.
import /share/sound { SampleRate }
import /share/wire { FromServer, Join, RoomName, Welcome }

// Without this pause, two speakers with one name could cancel each other's invitations forever.
const invitation_lasts = 1s

data Caller<Address> { address: Address, session: u64 }

// A caller is only invited until it echoes its session, because its address may be forged.
type Seat<Address> =
  | vacant
  | invited(guest: Caller<Address>, until: Duration)
  | taken(Caller<Address>)

pub type House<Address> { rate: SampleRate, rooms: Map<Text, Seat<Address>> }

pub fn House.new<Address: Plain + Equal>(names: [RoomName], rate: SampleRate) -> House<Address> {
  var rooms = Map<Text, Seat<Address>>()
  for name in names { rooms[name] = :vacant }
  House { rate, rooms }
}

// Returns the reply, if there is one. Nobody else may be able to guess `new_session`.
pub fn House.join<Address: Plain + Equal>(
  edit self,
  address: Address,
  join: Join,
  new_session: u64,
  now: Duration,
) -> FromServer? {
  edit seat = @rooms.get(join.room) else return :refused(:unknown_room)
  caller = Caller { address, session: join.session }
  match seat {
    :taken(holder) => if holder == caller { none } else { :refused(:occupied) }
    :invited(guest, _) if guest == caller => {
      seat = :taken(caller)
      none
    }
    :invited(guest, _) if guest.address == address =>
      :welcome(Welcome { session: guest.session, rate: @rate })
    :invited(_, until) if now < until => :refused(:occupied)
    :invited(_, _) | :vacant => {
      seat = :invited(Caller { address, session: new_session }, now + invitation_lasts)
      :welcome(Welcome { session: new_session, rate: @rate })
    }
  }
}
