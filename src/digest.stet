// Finds equal states without reading their tables. A Map hashes the whole of a key, and a game's
// state can hold thousands of entries, which every fork would then read again.
import splitmix
import xxh

// Equal things have equal digests. Others rarely do, and that only costs time.
pub type Digest = u64

pub const empty: Digest = 0

pub fn join(first: Digest, second: Digest) -> Digest {
  splitmix.mix(splitmix.mix(first +% splitmix.increment) ^ second)
}

pub fn of_ints(numbers: [Int]) -> Digest { of_each(numbers, number => u64.wrap(number)) }

pub fn of_text(text: Str) -> Digest { xxh.xxh64(text) }

pub fn of_each<T>(items: [T], digest_of: fn(T) -> Digest) -> Digest {
  var digest = empty
  for item in items { digest = join(digest, digest_of(item)) }
  digest
}

// Gives states their numbers. `==` decides which are the same, and it doesn't read a Frozen table
// that both sides share.
pub type Numbering<T: Equal> { by_digest: Map<Digest, List<(T, Size)>> }

pub fn Numbering.new<T: Equal>() -> Numbering<T> { Numbering { by_digest: Map() } }

pub fn Numbering.get(self, digest: Digest, state: T) -> Size? {
  (try @by_digest.get(digest)).first_where(entry => entry.0 == state)?.1
}

pub fn Numbering.put(edit self, digest: Digest, take state: T, number: Size) {
  @by_digest.get_or_insert(digest, []).push((state, number))
}
