// The record of every drive's tree and every stripe, and its form on the spare.
import bytes { Bytes }
import sha256
import ./contents { BlockSize }
import ./report { Refusal, shown }
import ./stripes { Stripe }
import ./trees { Drive }

pub data Catalog {
  block_size: BlockSize,
  drives: List<Drive> = [],
  stripes: List<Stripe?> = [],  // by slot, with none for one that's free
}

Catalog is Bytes { is_saved = true }

const heading = "spare-drive catalog\n"

// The heading and the catalog are followed by the SHA-256 of both.
pub fn Catalog.encode(self) -> List<u8> {
  var encoded = copy heading.bytes
  bytes.encode_to(self, edit encoded)
  encoded.extend(sha256.sha256(encoded))
  encoded
}

// Returns none if the bytes are damaged.
pub fn Catalog.decode(encoded: [u8]) -> Catalog? {
  bytes.try_decode<Catalog>(try checked_body(encoded))
}

pub fn Catalog.is_intact(encoded: [u8]) -> Bool { checked_body(encoded) is not none }

fn checked_body(encoded: [u8]) -> [u8]? {
  body = try encoded.slice(0, encoded.size - 32)
  if encoded[body.size..] != sha256.sha256(body) { return none }
  body.strip_prefix(heading)
}

pub fn Catalog.drive_number(self, name: Str) -> Size {
  @drives.find_where(drive => drive.name == name)
    else fail Refusal { message: "there's no drive named {shown(name)}" }
}

test "a catalog reads back, unless any byte is changed or cut off" (catalog: Catalog, seed: Size) {
  var encoded = catalog.encode()
  expect Catalog.decode(encoded) == catalog

  at = seed % encoded.size
  expect Catalog.decode(encoded[..at]) is none
  encoded[at] ^= 1
  expect Catalog.decode(encoded) is none
}
