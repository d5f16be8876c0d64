import ./recordings { numbered_samples }

type Step = add(count: u8, is_long: Bool) | forget(before: u8) | finish

test "a packet is the same whenever it's read" (steps: List<Step>) {
  var tape = Tape.new(1000), first_read = List<Packet>()
  for step in steps {
    match step {
      :add(count, is_long) => if not tape.is_finished {
        tape.add(numbered_samples(tape.length(), Int(count) * if is_long { 8 } else { 1 }))
      }
      :forget(before) => tape.forget_before(min(Int(before), first_read.size))
      :finish => tape.finish()
    }

    for number in tape.first_kept..tape.packet_count() {
      if number == first_read.size { first_read.push(tape.packet(number)) }
      expect tape.packet(number) == first_read[number]
    }
  }
}

test "only the last packet is short, and it waits for the end" {
  var tape = Tape.new(1000)
  tape.add(numbered_samples(0, 600))
  expect tape.packet_count() == 2
  tape.finish()
  expect tape.packet_count() == 3
  expect tape.packet(2) == Packet { number: 2, play_at: 1512, samples: numbered_samples(512, 88) }
}

test "memory doesn't grow with the stream" {
  var tape = Tape.new(0)
  for number in 0..1000 {
    tape.add(numbered_samples(0, packet_size))
    tape.forget_before(max(number - 10, 0))
    expect tape.kept.size <= 22 * packet_size
  }
}
