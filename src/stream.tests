// Returns a block with a soft passage around sample 116, and `level` elsewhere.
fn block_at(level: i16) -> List<Sample> {
  List.filled_by(201, i => {
    Sample { left: if 100 <= i < 133 { level / 10 } else { level }, right: i16(i % 2) }
  })
}

test "a late room loses the quietest sample, and an early one hears it twice" {
  var stream = Stream.new(5000)
  block = block_at(1000)
  expect stream.block_size() == block.size
  expect stream.extend(block, 1ms) == block[..116] + block[117..]
  expect stream.extend(block, -1ms) == block[..117] + block[116..]
  expect stream.extend(block, 0s) == block
  expect (stream.length, stream.used, stream.inserted, stream.dropped) == (603, 603, 1, 1)
}

test "a small error waits for a lull, and a tiny one is left alone" {
  var stream = Stream.new(5000)
  for _ in 0..100 { _ = stream.extend(block_at(1000), 0s) }
  expect stream.extend(block_at(2000), 300us).size == 201
  expect stream.extend(block_at(500), 300us).size == 200
  expect stream.extend(block_at(500), -300us).size == 202
  expect stream.extend(block_at(0), 100us).size == 201
}

test "a block that's too short for a correction has none" {
  var stream = Stream.new(5000)
  size = each(0, 1, 200)
  expect stream.extend(block_at(1000)[..size], 1h) == block_at(1000)[..size]
}

test "no lateness gets more than the allowed rate" (rate: AllowedRate, latenesses: List<Duration>) {
  var stream = Stream.new(rate), length = 0, corrections = 0
  block = List.filled(stream.block_size(), Sample { left: 1, right: 1 })
  for lateness in latenesses {
    size = stream.extend(block, lateness).size
    length += size
    corrections += (size - block.size).abs()
    expect corrections * 1_000_000 <= rate * length
  }
}
