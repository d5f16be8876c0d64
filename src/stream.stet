// One speaker's version of the music, which has single samples inserted or dropped.
import /share/sound { Sample }
import ./quiet { is_quietest }

const million = 1_000_000

// A room that's this close is left alone, or it would chase the noise in its measurements. It's
// longer than a sample at any rate, so a correction never overshoots.
const close_enough = 150us

// A room that's closer than this can wait for a lull in the music.
pub const urgent = 500us

// About this many blocks make up the usual loudness.
const loudness_memory = 32

// The most corrections in a million samples.
pub type AllowedRate = Int where 50 <= it <= 5_000, "the allowed rate is from 50 to 5000"

// A block of the source, and what the stream made of it.
spec data Block { source: List<Sample>, version: List<Sample>, inserts: Int, drops: Int }

pub type Stream {
  pub readonly allowed_rate: AllowedRate,
  pub readonly length: Size = 0,
  pub readonly used: Size = 0,
  pub readonly inserted: Size = 0,
  pub readonly dropped: Size = 0,
  usual_loudness: Int = 0,                          // of the quietest place in each recent block
  blocks: ProofOnly<List<Block>> = proof_only([]),  // all that it was ever given
}
  claim @length == @used + @inserted - @dropped
  claim (@inserted + @dropped) * million <= @allowed_rate * @length

  // The whole stream is its source, in order, with at most one correction in each block.
  claim @source().size == @used and @output().size == @length
  claim every block in @blocks {
    is_version_of(block.version, block.source, block.inserts, block.drops)
      and (block.inserts + block.drops) * million <= @allowed_rate * block.version.size
  }

pub spec fn Stream.source(self) -> [Sample] { @blocks.flat_map(block => block.source) }

pub spec fn Stream.output(self) -> [Sample] { @blocks.flat_map(block => block.version) }

pub fn Stream.new(allowed_rate: AllowedRate) -> Stream { Stream { allowed_rate } }

// The fewest source samples that may have a correction, even if it drops one of them.
pub fn Stream.block_size(self) -> Size { million.ceil_div(@allowed_rate) + 1 }

type Correction = leave | insert | drop

fn choose_correction(lateness: Duration, is_lull: Bool) -> Correction {
  tolerance = if is_lull { close_enough } else { urgent }
  if lateness > tolerance { :drop } else if lateness < -tolerance { :insert } else { :leave }
}

// Whether `version` is `block` as it was, or with its quietest sample repeated or left out.
spec fn is_version_of(version: [Sample], block: [Sample], inserts: Int, drops: Int) -> Bool {
  match (inserts, drops) {
    (0, 0) => version == block
    (1, 0) => any at in 0..block.size {
      is_quietest(block, at) and version == block[..at + 1] + block[at..]
    }
    (0, 1) => any at in 0..block.size {
      is_quietest(block, at) and version == block[..at] + block[at + 1..]
    }
    else => false
  }
}

// Returns the stream's version of the next block of the source. `lateness` is how far the room
// would be behind the music when it got there. Nothing is assumed about it.
pub fn Stream.extend(edit self, block: [Sample], lateness: Duration) -> List<Sample> {
  claim @allowed_rate == old @allowed_rate
  claim @used == old @used + block.size and @length == old @length + result.size
  claim @source() == (old self).source() + block and @output() == (old self).output() + result

  // The counts are of what really happened, which is at most one correction.
  claim is_version_of(result, block, @inserted - old @inserted, @dropped - old @dropped)

  // The rate holds within each block, so corrections can't be saved up for a burst.
  claim (result.size - block.size).abs() * million <= @allowed_rate * result.size

  // A correction is never in the wrong direction, and one that's needed isn't put off.
  claim if result.size > block.size { lateness < 0s }
  claim if result.size < block.size { lateness > 0s }
  claim if block.size >= @block_size() and lateness.abs() > 500us { result.size != block.size }

  var samples = copy block
  if block.size >= @block_size() {
    place = quiet.quietest(block)
    match choose_correction(lateness, is_lull: place.loudness <= @usual_loudness) {
      :leave => {}
      :insert => {
        samples.insert(place.at, block[place.at])
        @inserted += 1
      }
      :drop => {
        _ = samples.remove(place.at)
        @dropped += 1
      }
    }

    @usual_loudness += (place.loudness - @usual_loudness) / loudness_memory
  }

  @used += block.size
  @length += samples.size
  spec made = Block {
    source: block,
    version: samples,
    inserts: max(samples.size - block.size, 0),
    drops: max(block.size - samples.size, 0),
  }

  @blocks = proof_only(@blocks + [made])
  samples
}
