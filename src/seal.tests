test "sealed sections come back, with their margin" (sections: List<u8>) {
  image = seal(sections)
  found = unseal(image)
  expect found.starts_with(sections) and found.size == sections.size + 8
}

test "each kind of damage is named" {
  image = seal("some sections")
  for size in 0..image.size { expect unseal(image[..size]) fails :truncated }
  expect unseal(image + [0]) fails :too_long
  expect unseal("job : NUMBER ;") fails :not_an_image
  for at in header_size..image.size {
    var flipped = copy image
    flipped[at] ^= 0x10
    expect unseal(flipped) fails :bad_checksum
  }
}

fn damage_in(image: [u8]) -> Damage? {
  _ = unseal(image) catch damage { return damage }
  none
}

test "a hopeless start is refused as the whole would be" (sections: List<u8>, tail: List<u8>) {
  image = seal(sections)
  for whole in [image, tail, image + tail, magic.bytes.list() + tail] {
    for size in 0..=whole.size {
      if is_hopeless(whole[..size]) { expect damage_in(whole[..size]) == damage_in(whole) }
    }
  }
}
