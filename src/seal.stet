// The frame around an image's sections, which shows that they arrived whole.
//
//   4 bytes   "LPT1", which names the layout and its version
//   4 bytes   the size of the whole image, lowest byte first
//   …         the sections
//   8 bytes   the CRC-64 (as in xz) of all that's before it, lowest byte first
must not panic

import crc

pub const magic = "LPT1"
const header_size = 8
const checksum_size = 8
pub const frame_size = header_size + checksum_size

// The most that the size field can count.
pub const max_sections_size = (1 << 32) - 1 - header_size - checksum_size

pub table Damage | message: Str {
  not_an_image   | "this isn't a table image"
  truncated      | "the image is truncated"
  too_long       | "the image is longer than its header says"
  bad_checksum   | "the image fails its checksum"
}

pub spec fn is_intact(image: [u8]) -> Bool {
  image.size >= 16
    and image[..4] == "LPT1".bytes
    and image.load_le32(4) == image.size
    and image.load_le64(image.size - 8) == crc.crc64_of(0, image[..image.size - 8])
}

pub fn seal(sections: [u8]) -> List<u8> {
  require sections.size <= max_sections_size
  claim is_intact(result) and result[header_size..result.size - checksum_size] == sections

  var image = copy magic.bytes
  image.put_le32(u32(header_size + sections.size + checksum_size))
  image.extend(sections)
  image.put_le64(crc.crc64(0, image))
  image
}

// Returns the sections, with the checksum after them as their margin.
pub fn unseal(image: [u8]) -> [u8] fails Damage {
  claim succeeds == is_intact(image)
  claim if succeeds { result == image[header_size..] }

  if not magic.bytes.starts_with(image.first_items(magic.size)) { fail :not_an_image }
  if image.size < header_size + checksum_size { fail :truncated }

  size = image.load_le32(magic.size)
  if image.size < size { fail :truncated }
  if image.size > size { fail :too_long }

  end = image.size - checksum_size
  if image.load_le64(end) != crc.crc64(0, image[..end]) { fail :bad_checksum }
  image[header_size..]
}

// Whether `unseal` refuses all that begins with these bytes, and for the same reason.
pub fn is_hopeless(start: [u8]) -> Bool {
  claim if result {
    every image: List<u8> {
      if image.size >= start.size and image[..start.size] == start { not is_intact(image) }
    }
  }

  // Nothing is worth reading past the size in its header.
  claim result or start.size < 16 or start.size <= start.load_le32(4)

  start.size >= header_size + checksum_size
    and (start[..magic.size] != magic.bytes or start.size > start.load_le32(magic.size))
}

pub proof fn a_truncated_image_is_refused(image: [u8], size: Size) {
  require is_intact(image), size < image.size
  claim not is_intact(image[..size])
}

pub proof fn an_image_with_a_wrong_byte_is_refused(image: [u8], at: Size, byte: u8) {
  require is_intact(image), at < image.size, byte != image[at]
  claim not is_intact(image.with_item_at(at, byte))

  end = image.size - checksum_size
  if at < end { crc.crc64_shows_change(0, image[..end], at, byte) }
}
