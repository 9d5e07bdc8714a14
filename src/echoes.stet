// Notices when a growing schedule ends with the same steps twice. Only a few lengths could do, and
// a fingerprint rules out nearly all of those at once, so most steps are never compared.
import ./budget { Bill }
import ./schedule { Step }

pub type Echoes {
  marks: List<Mark> = [],  // one for each of the schedule's steps
  latest: List<Size?>,     // the last step in each bucket. Equal steps share one
  powers: List<u64>,       // of `base`, up to the longest run that's looked for
}

// `hash` is the fingerprint of the schedule up to and including this step, and `earlier` is the
// last step before it in the same bucket.
data Mark { hash: u64, bucket: u32, earlier: Size? }

// A run's fingerprint is a number in this base, with a digit for each step.
const base: u64 = 0x9e37_79b9_7f4a_7c15

// Runs of more than `longest` steps aren't looked for.
pub fn Echoes.new(longest: Size) -> Echoes {
  var powers: List<u64> = [1]
  for length in 0..longest { powers.push(powers[length] *% base) }
  Echoes { latest: List.filled(powers.size, none), powers }
}

pub fn Echoes.push(edit self, step: Step) {
  own = digit(step)
  hash = @hash_before(@marks.size) *% base +% own
  bucket = u32(((own >> 32) * u64(@latest.size)) >> 32)
  earlier = @latest[bucket]
  @latest[bucket] = @marks.size
  @marks.push(Mark { hash, bucket, earlier })
}

pub fn Echoes.truncate(edit self, size: Size) {
  while @marks.size > size and @marks.pop() is some(mark) { @latest[mark.bucket] = mark.earlier }
}

pub spec fn ends_twice(steps: [Step], length: Int) -> Bool {
  end = steps.size
  0 <= 2 * length <= end and steps[end - length..] == steps[end - 2 * length..end - length]
}

// Returns the length of the shortest run that `steps`, which are those that were pushed, end with
// twice.
pub fn Echoes.shortest(self, steps: [Step], edit bill: Bill) -> Size? {
  require steps.size == @marks.size
  claim if result is some(length) { ends_twice(steps, length) }

  end = steps.size
  var candidate = (try @marks.last()).earlier
  while candidate is some(at) {
    length = end - 1 - at
    if 2 * length > end or length >= @powers.size { break }
    bill.charge(:try_length)
    if @hash_of(end - length, length) == @hash_of(end - 2 * length, length)
        and steps[end - length..] == steps[end - 2 * length..end - length] {
      return length
    }

    candidate = @marks[at].earlier
  }

  none
}

fn Echoes.hash_before(self, at: Size) -> u64 {
  if at == 0 { 0 } else { @marks[at - 1].hash }
}

fn Echoes.hash_of(self, start: Size, length: Size) -> u64 {
  @hash_before(start + length) -% @hash_before(start) *% @powers[length]
}

fn digit(step: Step) -> u64 {
  match step {
    :fire(count, node) => mixed(u64(count), u64(node))
    :repeat(count, body) => {
      var hash = ~u64(count)
      for inner in body { hash = mixed(hash, digit(inner)) }
      hash
    }
  }
}

fn mixed(hash: u64, next: u64) -> u64 { (hash *% base +% next).rotate_left(32) *% base }
