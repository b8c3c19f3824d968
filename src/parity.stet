// The arithmetic of parity. Blocks may differ in size, and a short one counts as ending in zeros.

spec fn byte_at(block: [u8], at: Int) -> u8 { block.get(at) else 0 }

// The exclusive or of the byte that each block has at one position.
spec fn column(blocks: [List<u8>], at: Int) -> u8 {
  last = blocks.last() else return 0
  column(blocks[..blocks.size - 1], at) ^ byte_at(last, at)
}

simd fn mix(edit target: [u8], block: [u8]) {
  require target.size == block.size
  claim every at in 0..block.size { target[at] == (old target)[at] ^ block[at] }

  for at in 0..block.size { target[at] ^= block[at] }
}

fn add(edit parity: List<u8>, block: [u8]) {
  claim parity.size == max(old parity.size, block.size)
  claim every at: Int {
    byte_at(parity, at) == byte_at(old parity, at) ^ byte_at(block, at)
  }

  parity.grow_to(block.size, 0)
  mix(edit parity[..block.size], block)
}

// Returns the parity of the blocks, which is as long as the longest of them.
pub fn combine(blocks: [List<u8>]) -> List<u8> {
  claim every at: Int { byte_at(result, at) == column(blocks, at) }
  claim result.is_empty() or any block in blocks { block.size == result.size }
  claim every block in blocks { block.size <= result.size }

  var parity = List<u8>()
  for block in blocks { add(edit parity, block) }

  parity
}

// Returns the block of `size` bytes that was combined with `others` to make `parity`.
pub fn solve(parity: [u8], others: [List<u8>], size: Size) -> List<u8> {
  claim result.size == size
  claim every at in 0..size { result[at] == byte_at(parity, at) ^ column(others, at) }

  var block = combine(others)
  add(edit block, parity)
  block.grow_to(size, 0)
  block.truncate(size)
  block
}

// Any one missing block can be computed from the parity and the other blocks.
pub proof fn any_one_block_can_be_solved(blocks: [List<u8>], others: [List<u8>], missing: Size) {
  require missing < blocks.size, others == blocks[..missing] + blocks[missing + 1..]
  claim solve(combine(blocks), others, blocks[missing].size) == blocks[missing]

  prove every at in 0..blocks[missing].size {
    column(blocks, at) ^ column(others, at) == blocks[missing][at]
  } by {
    leaving_one_out(blocks, missing, at)
  }
}

proof fn leaving_one_out(blocks: [List<u8>], missing: Size, at: Int) {
  require missing < blocks.size
  claim column(blocks, at) ^ column(blocks[..missing] + blocks[missing + 1..], at)
    == byte_at(blocks[missing], at)

  if missing < blocks.size - 1 { leaving_one_out(blocks[..blocks.size - 1], missing, at) }
}

expect combine([]) == []
expect combine([[1, 2, 3], [3], [4, 4]]) == [6, 6, 3]
expect solve([6, 6, 3], [[1, 2, 3], [4, 4]], 1) == [3]

test "each block comes back from the parity and the others" (blocks: List<List<u8>>) {
  for missing, block in blocks {
    var others = copy blocks
    _ = others.remove(missing)
    expect solve(combine(blocks), others, block.size) == block
  }
}
