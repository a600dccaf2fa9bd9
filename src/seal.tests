test "sealed sections come back, with their margin" (sections: List<u8>) {
  image = seal(sections)
  found = unseal(image)
  expect found.starts_with(sections) and found.size == sections.size + 8
}

test "each kind of damage is named" {
  image = seal("some sections")
  for size in 0..image.size { expect unseal(image[..size]) fails :truncated }
  expect unseal(image + [0]) fails :too_long
  expect unseal("job : NUMBER ;") fails :not_an_image
  for at in header_size..image.size {
    var flipped = copy image
    flipped[at] ^= 0x10
    expect unseal(flipped) fails :bad_checksum
  }
}
