test "the color of a transparent pixel doesn't count" {
  expect pixel_of(255, 10, 99, 0) == transparent
  expect pixel_of(255, 10, 0, 255) == [255, 10, 0, 255]
  expect pixel_of(255, 10, 0, 128) == [128, 5, 0, 128]
}
