import erosion { Lake }

test "the made-up hills make a terrain" (seed: u32) {
  expect Terrain.new(hills.survey(8, seed)).heights().size == 64
}

test "a picture has a header, and padded rows from the bottom up" {
  lake = Lake { level: 9, spill: 0, volume: 4, cells: [1] }
  file = picture.draw(1, [9, 5], [lake], [])
  expect file.starts_with("BM") and file.le32(2) == 62 and file.size == 62
  expect file[54..58] == [173, 96, 40, 0]
}
