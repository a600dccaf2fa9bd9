// Writes the sections that sections.stet describes.

pub fn put_bytes(edit out: List<u8>, bytes: [u8]) {
  out.put_le32(u32(bytes.size))
  out.extend(bytes)
}

pub fn put_numbers(edit out: List<u8>, numbers: [u32]) {
  width = max(u64(numbers.max() else 0).bit_width(), 1)
  out.put_le32(u32(numbers.size))
  out.push(u8(width))

  var pending = u64(0), pending_bits = 0
  for number in numbers {
    pending |= u64(number) << pending_bits
    pending_bits += width
    while pending_bits >= 8 {
      out.push(u8.wrap(pending))
      pending >>= 8
      pending_bits -= 8
    }
  }

  if pending_bits > 0 { out.push(u8(pending)) }
}
