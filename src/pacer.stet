// Decides which packets go out on each tick, by their numbers.

// Limits on one tick, as multiples of what the music needs. A speaker has little room for a burst,
// and repairs mustn't swamp a network that's already losing packets.
const catch_up_speed = 4
const repair_speed = 2

// Repeating a repair that's still on its way gives it another chance, but can keep a busy link full
// for good. So each new packet earns one credit, each repair costs this many, and only what's left
// over can buy a repeat. That's less than the quarter that a link is expected to have spare.
const repair_cost = 6
const most_ticks_of_credit = 100

pub type Pacer {
  pub readonly packets_per_tick: Size,
  pub readonly next: Size = 0,  // no packet from here on has been sent
  pub readonly repairs: List<Size> = [],
  resent_at: Map<Size, Duration> = Map(),  // the last time, for each repair that isn't yet due
  credit: Size = 0,
}
  claim every number in @repairs { number < @next }
  claim @repairs.is_sorted()

pub fn Pacer.new(packets_per_tick: Size) -> Pacer { Pacer { packets_per_tick } }

// If so, the answer to an ask of that time can't say that the repair was lost.
fn Pacer.was_resent_after(self, number: Size, time: Duration) -> Bool {
  @resent_at.get(number) is some(resent) and resent > time
}

// Replaces the packets that are waiting for repair, since the newest report knows best.
pub fn Pacer.note_missing(edit self, missing: [Size], asked_at: Duration) {
  claim every number in missing {
    if number < @next and not @was_resent_after(number, asked_at) { @repairs.has(number) }
  }

  claim every number in @repairs { missing.has(number) }

  // A repair that may still be on its way is repeated only if there's credit for all of them.
  claim every number in @repairs {
    if @was_resent_after(number, asked_at) { 6 * @repairs.size <= @credit }
  }

  may_repeat = repair_cost * missing.size <= @credit
  @repairs = missing.filter(number => {
    number < @next and (may_repeat or not @was_resent_after(number, asked_at))
  })

  @repairs.sort()
}

// Returns the packets to send now. Those before `first` are too late to be played, and those from
// `end` on are too early. A repair before `first_repair` would arrive too late.
pub fn Pacer.release(
  edit self,
  now: Duration,
  first: Size,
  first_repair: Size,
  end: Size,
) -> List<Size> {
  require first <= first_repair
  claim every number in result { first <= number < max(end, old @next) }
  claim result.size <= 6 * @packets_per_tick

  // A packet that could still be played is never passed over, whether it's new or lost.
  claim every number in max(first, old @next)..@next { result.has(number) }
  claim every number in old @repairs {
    if number >= first_repair { result.has(number) or @repairs.has(number) }
  }

  // A repair that would be late isn't sent, and so can't hold up another.
  claim every number in result { number >= min(first_repair, old @next) }

  // Nor is it put off. A repair waits only behind a full share of repairs that are due no later,
  // and a new packet only behind a full share of new ones.
  claim every waiting in @repairs {
    result.size >= 2 * @packets_per_tick
      and every i in 0..2 * @packets_per_tick { result[i] <= waiting }
  }

  claim @next >= min(end, max(first, old @next) + 4 * @packets_per_tick)

  // Every repair is noted.
  claim every number in result {
    if number < old @next { @resent_at.get(number) == now }
  }

  // Each new packet earns one credit, and each repair costs six. `result.size` gives one to the
  // repairs too, so seven are taken off for each.
  claim @credit
    <= max(old @credit + result.size - 7 * result.count(number => number < old @next), 0)

  var numbers = @repairs.filter(number => number >= first_repair)
  @repairs = numbers.split_off(min(repair_speed * @packets_per_tick, numbers.size))
  @resent_at.retain((number, _) => number >= first)
  for number in numbers { @resent_at[number] = now }

  start = max(@next, first)
  @next = max(start, min(end, start + catch_up_speed * @packets_per_tick))
  credit = @credit + (@next - start) - repair_cost * numbers.size
  @credit = credit.clamp(0, most_ticks_of_credit * @packets_per_tick)
  numbers + List.filled_by(@next - start, i => Size(start + i))
}

test "each packet goes out once, and a backlog goes out gradually" {
  var pacer = Pacer.new(1)
  expect pacer.release(0s, 0, 0, 2) == [0, 1]
  expect pacer.release(0s, 0, 0, 2) == []
  expect pacer.release(0s, 0, 0, 8) == [2, 3, 4, 5]
  expect pacer.release(0s, 7, 7, 9) == [7, 8]
}

test "the most urgent repairs go first, and they don't hold up new packets" {
  var pacer = Pacer.new(1)
  for _ in 0..2 { _ = pacer.release(0s, 0, 0, 8) }
  pacer.note_missing([6, 0, 4, 2, 99], 0s)
  expect pacer.release(0s, 1, 1, 9) == [2, 4, 8]
  expect pacer.release(0s, 1, 1, 9) == [6]
  expect pacer.release(0s, 1, 1, 9) == []
}

test "a repair that would be late gives up its turn" {
  var pacer = Pacer.new(1)
  for _ in 0..2 { _ = pacer.release(0s, 0, 0, 8) }
  pacer.note_missing([1, 2, 3, 4], 0s)
  expect pacer.release(0s, 1, 3, 9) == [3, 4, 8]
}

test "a packet that has turned up isn't sent again" {
  var pacer = Pacer.new(1)
  _ = pacer.release(0s, 0, 0, 4)
  pacer.note_missing([1, 2], 0s)
  pacer.note_missing([2], 0s)
  expect pacer.release(0s, 0, 0, 4) == [2]
}

test "a repair that's on its way is repeated only while repairs are few" {
  var pacer = Pacer.new(1)
  for _ in 0..3 { _ = pacer.release(0s, 0, 0, 12) }
  for (asked_at, now, sent) in [(1ms, 10ms, 1), (2ms, 20ms, 1), (3ms, 30ms, 0), (20ms, 40ms, 1)] {
    pacer.note_missing([5], asked_at)
    expect pacer.release(now, 0, 0, 12).size == sent
  }
}
