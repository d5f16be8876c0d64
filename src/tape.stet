// The part of a stream that may still be sent, cut into numbered packets. Every packet comes from
// here, the first time or any later time, and nothing that's on the tape can be changed.
import /share/sound { Sample }
import /share/wire { Count, Packet, packet_size }

pub type Tape {
  pub readonly first_count: Count,    // the speaker's count when it plays the first sample
  pub readonly first_kept: Size = 0,  // a packet's number
  pub readonly is_finished: Bool = false,
  kept: List<Sample> = [],
  pub readonly history: ProofOnly<List<Sample>> = proof_only([]),  // all that was ever added
}
  claim @first_kept * packet_size <= @history.size
  claim @kept == @history[@first_kept * packet_size..]

  // Once a packet can be sent, its samples are fixed for good.
  claim every method {
    @first_count == old @first_count and every number: Size {
      if (old self).is_complete(number) {
        @is_complete(number) and @original(number) == (old self).original(number)
      }
    }
  }

// A short packet is complete only at the very end, since until then more could be added to it.
pub spec fn Tape.is_complete(self, number: Int) -> Bool {
  (number + 1) * packet_size <= @history.size
    or (@is_finished and number * packet_size < @history.size)
}

pub spec fn Tape.original(self, number: Int) -> [Sample] {
  @history[min(number * packet_size, @history.size)..min((number + 1) * packet_size, @history.size)]
}

pub fn Tape.new(first_count: Count) -> Tape { Tape { first_count } }

pub fn Tape.length(self) -> Size {
  claim result == @history.size

  @first_kept * packet_size + @kept.size
}

pub fn Tape.packet_count(self) -> Size {
  claim every number: Size { (number < result) == @is_complete(number) }

  if @is_finished { @length().ceil_div(packet_size) } else { @length() / packet_size }
}

pub fn Tape.add(edit self, samples: [Sample]) {
  require not @is_finished
  claim @history == old @history + samples

  @kept.extend(samples)
  @history = proof_only(@history + samples)
}

pub fn Tape.finish(edit self) { @is_finished = true }

// Frees the packets before `number`, once they're as many as the samples that would have to move.
pub fn Tape.forget_before(edit self, number: Size) {
  claim @first_kept <= max(old @first_kept, number)

  packets = min(number, @length() / packet_size) - @first_kept
  if 2 * packets * packet_size <= @kept.size { return }
  @kept.remove_range(0, packets * packet_size)
  @first_kept += packets
}

pub fn Tape.packet(self, number: Size) -> Packet {
  require @first_kept <= number < @packet_count()
  claim result.number == number and result.samples == @original(number)
  claim result.play_at == @first_count + number * packet_size

  samples = @kept[(number - @first_kept) * packet_size..].first_items(packet_size)
  Packet { number, play_at: @first_count + number * packet_size, samples }
}
