// A checksum in front of what's saved, so that damage is noticed.
import crc

pub fn sealed(body: [u8]) -> List<u8> { concat([crc.crc32(0, body).le_bytes(), body]) }

pub fn unsealed(contents: [u8]) -> [u8]? {
  checksum = try contents.le32(0)
  if checksum == crc.crc32(0, contents[4..]) { some(contents[4..]) } else { none }
}
