// The record of every drive's tree and every stripe, and its form on the spare.
import bytes { Bytes }
import sha256
import ./contents { BlockSize }
import ./report { Refusal, shown }
import ./stripes { Stripe }
import ./trees { Drive }

pub data Catalog {
  block_size: BlockSize,
  drives: List<Drive> = [],
  stripes: List<Stripe?> = [],  // by slot, with none for one that's free
  retiring: Retiring? = none,
}

// A drive that an update is taking off the spare. That update works as if it were already gone, but
// saves it here until its last save, so that it's put back if the update is cut short.
pub data Retiring { number: Size, drive: Drive }

Catalog is Bytes { is_saved = true }

const heading = "spare-drive catalog\n"

// The heading and the catalog are followed by the SHA-256 of both.
pub fn Catalog.encode(self) -> List<u8> {
  var encoded = copy heading.bytes
  bytes.encode_to(self, edit encoded)
  encoded.extend(sha256.sha256(encoded))
  encoded
}

// Returns none if the bytes are damaged.
pub fn Catalog.decode(encoded: [u8]) -> Catalog? {
  bytes.try_decode<Catalog>(try checked_body(encoded))
}

pub fn Catalog.is_intact(encoded: [u8]) -> Bool { checked_body(encoded) is not none }

fn checked_body(encoded: [u8]) -> [u8]? {
  body = try encoded.slice(0, encoded.size - 32)
  if encoded[body.size..] != sha256.sha256(body) { return none }
  body.strip_prefix(heading)
}

pub fn Catalog.drive_number(self, name: Str) -> Size {
  @drives.find_where(drive => drive.name == name)
    else fail Refusal { message: "there's no drive named {shown(name)}" }
}

// A stripe that can't be rewritten keeps a retired drive's block, under a number that no drive
// which is added later will have.
const retired_number = 1 << 48

pub fn Catalog.set_aside(edit self, number: Size) {
  require number < @drives.size, @retiring is none
  claim @has_set_aside(number, old self)

  @retiring = Retiring { number, drive: @drives.remove(number) }
  @renumber(from: number, to: retired_number)
}

// The other drives are as they were, and each stripe has the same blocks of the same drives.
pub spec fn Catalog.has_set_aside(self, number: Int, was: Catalog) -> Bool {
  0 <= number < was.drives.size
    and @retiring is some(retiring)
    and retiring.number == number
    and retiring.drive == was.drives[number]
    and @drives == was.drives[..number] + was.drives[number + 1..]
    and @block_size == was.block_size
    and are_renumbered(was.stripes, @stripes, number, retired_number)
}

spec fn are_renumbered(was: [Stripe?], now: [Stripe?], from: Size, to: Size) -> Bool {
  now.size == was.size and every slot in 0..was.size {
    match was[slot] {
      some(stripe) => now[slot] is some(other) and other.is_renumbered(stripe, from, to)
      none => now[slot] is none
    }
  }
}

pub fn Catalog.put_back(edit self) {
  Retiring { number, drive } = @retiring.take() else return
  @drives.insert(number, drive)
  @renumber(from: retired_number, to: number)
}

fn Catalog.renumber(edit self, from: Size, to: Size) {
  claim are_renumbered(old @stripes, @stripes, from, to)

  for edit slot in @stripes {
    if edit slot is some(stripe) { stripe.renumber(from, to) }
  }
}

pub fn Catalog.is_retired(self, number: Size) -> Bool { number >= @drives.size }

test "a drive that's set aside is put back as it was" (drawn: Catalog, seed: Size) {
  if drawn.drives.is_empty() { return }
  was = Catalog { ..drawn, retiring: none }
  var catalog = copy was
  catalog.set_aside(seed % was.drives.size)
  catalog.put_back()
  expect catalog == was
}

test "a catalog reads back, unless any byte is changed or cut off" (catalog: Catalog, seed: Size) {
  var encoded = catalog.encode()
  expect Catalog.decode(encoded) == catalog

  at = seed % encoded.size
  expect Catalog.decode(encoded[..at]) is none
  encoded[at] ^= 1
  expect Catalog.decode(encoded) is none
}
