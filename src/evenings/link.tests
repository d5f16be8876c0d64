// A link of limited speed, for the tests' networks. It carries datagrams in order, and drops any
// that doesn't fit in its queue.

pub data Slowdown { from: Duration, until: Duration, bits_per_second: Int }

data Waiting { until: Duration, bytes: Int }

pub type Link {
  bits_per_second: Int,
  queue_bytes: Int,
  slowdown: Slowdown?,
  waiting: Deque<Waiting> = Deque(),
  waiting_bytes: Int = 0,
  pub readonly offered_bytes: Int = 0,
}

pub fn Link.new(bits_per_second: Int, queue_bytes: Int, slowdown: Slowdown? = none) -> Link {
  Link { bits_per_second, queue_bytes, slowdown }
}

// Returns how long the datagram takes, or none if it's dropped.
pub fn Link.carry(edit self, now: Duration, bytes: Int) -> Duration? {
  @offered_bytes += bytes
  while @waiting.first() is some(first) and first.until <= now {
    @waiting_bytes -= first.bytes
    _ = @waiting.pop_front()
  }

  if @waiting_bytes + bytes > @queue_bytes { return none }
  start = @waiting.last()?.until else now
  speed = if @slowdown is some(slow) and slow.from <= start < slow.until {
    slow.bits_per_second
  } else {
    @bits_per_second
  }

  until = start + 1us * (8_000_000 * bytes).ceil_div(speed)
  @waiting.push_back(Waiting { until, bytes })
  @waiting_bytes += bytes
  until - now
}

test "a link carries datagrams in turn, and drops those that don't fit" {
  var link = Link.new(8000, 2000, Slowdown { from: 2s, until: 3s, bits_per_second: 4000 })
  expect link.carry(0s, 1000) == 1s and link.carry(0s, 1000) == 2s and link.carry(0s, 1) is none
  expect link.carry(1s, 1000) == 3s and link.carry(9s, 500) == 500ms
}
