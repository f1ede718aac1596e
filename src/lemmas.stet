// Facts about lists that the proofs need.

// Every chunk but the last is full.
pub proof fn chunk_size<T>(items: [T], size: Int, i: Int) {
  require 0 < size <= 1 << 48, items.size <= 1 << 48

  spec chunks = items.chunks(size).remaining()

  require 0 <= i < chunks.size

  claim chunks[i].size == min(size, items.size - i * size)

  if i > 0 { chunk_size(items[size..], size, i - 1) }
}

// In a list that has all its passing items first, there are at least `n` just if the first `n`
// pass.
pub proof fn passing_come_first<T: Exact>(items: [T], n: Int, passes: fn(T) -> Bool) {
  require n >= 0
  require every j in 0..items.size {
    every i in 0..j { passes(items[i]) or not passes(items[j]) }
  }

  claim (items.count(passes) >= n) == (items.size >= n and every i in 0..n { passes(items[i]) })
}
