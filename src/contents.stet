// A file's contents, as a row of blocks that are known by their checksums.
import codec
import io
import sha256 { Sha256 }

// Whole pages, so that a torn write to one block of parity can't reach the next.
pub type BlockSize = Int where 4096 <= it <= 1 << 26 and it % 4096 == 0

// A block is identified by what it holds, and not by the file that it's in. That's why a rename,
// or a copy within a drive, makes no difference to parity.
pub data Block { size: Size, checksum: [u8; 16] }

pub fn Block.of(bytes: [u8]) -> Block { Block.with_digest(bytes.size, sha256.sha256(bytes)) }

// Returns the block whose bytes have this SHA-256.
pub fn Block.with_digest(size: Size, digest: Checksum) -> Block {
  var checksum = [u8(0); 16]
  checksum.copy_from(digest[..16])
  Block { size, checksum }
}

expect codec.hex(Block.of("abc").checksum) == "ba7816bf8f01cfea414140de5dae2223"

// The SHA-256 of a whole file.
pub type Checksum = [u8; 32]

pub data Contents { size: Size, checksum: Checksum, blocks: List<Block> }

// Reads the first `size` bytes of a file, or all of it if it's shorter. A log that keeps growing
// can then be recorded as it once was.
pub fn Contents.read(file: io.File, size: Int, block_size: BlockSize) -> Contents {
  var whole = Sha256.new(), blocks = List<Block>(), at = 0
  var buffer = List.filled(min(size, block_size), u8(0))
  while at < size {
    wanted = min(size - at, block_size)
    count = file.read_at(at, edit buffer[..wanted])
    whole.add(buffer[..count])
    if count > 0 { blocks.push(Block.of(buffer[..count])) }
    at += count
    if count < wanted { break }
  }

  Contents { size: at, checksum: whole.digest(), blocks }
}
