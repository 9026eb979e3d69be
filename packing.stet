// Packs bits into bytes.

part of fairbits

// Removes the bits that fill whole bytes, and returns those bytes with each one's first bit
// highest. Up to seven bits stay behind for next time, since padding them would bias a byte.
pub fn take_bytes(edit bits: List<Bool>) -> List<u8> {
  // No bit is lost, repeated or made up.
  claim result.size == (old bits).size / 8 and bits == (old bits)[8 * result.size..]
  claim every at, byte in result { holds_bits(byte, (old bits)[8 * at..8 * at + 8]) }

  bytes = List.filled_by(bits.size / 8, at => byte_of(bits[8 * at..8 * at + 8]))
  bits.remove_range(0, 8 * bytes.size)
  bytes
}

fn byte_of(bits: [Bool]) -> u8 {
  claim holds_bits(result, bits)

  var byte: u8 = 0
  for at in 0..8 { byte |= u8(bits[at]) << (7 - at) }
  byte
}

// The claims above are written in terms of this definition, which is never compiled.

// Whether a byte is made of these bits, with the first highest.
pub spec fn holds_bits(byte: u8, bits: [Bool]) -> Bool {
  bits.size >= 8 and every at in 0..8 { bits[at] == ((byte >> (7 - at)) & 1 == 1) }
}
