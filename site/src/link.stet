// A design as text for an address. It ends with a checksum, so that damage is noticed.
import bytes
import codec
import crc
import ./design { Design }

// The address's parameter. It's one letter, so that no link is cut short in the middle of it.
pub const parameter = "t"

pub fn code_of(design: Design) -> Text {
  claim design_in(result) == design

  var packed = bytes.encode(design)
  packed.put_be32(crc.crc32(0, packed))
  codec.base64_url(packed)
}

pub fn design_in(code: Str) -> Design? {
  packed = try codec.from_base64_exact(code, codec.base64_url_safe)
  if packed.size < 4 { return none }
  body = packed[..packed.size - 4]
  if packed.be32(body.size) != crc.crc32(0, body) { return none }
  bytes.try_decode<Design>(body)
}
