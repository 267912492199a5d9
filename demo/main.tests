import erosion { Lake }

test "the made-up hills make a terrain" (seed: u32) {
  expect Terrain.new(hills.survey(8, seed)).heights().size == 64
}

test "a picture has a header, and padded rows from the bottom up" {
  lake = Lake { level: 9, spill: 0, volume: 4, cells: [1] }
  file = picture.draw(1, [9, 5], [], [lake], [])
  expect file.starts_with("BM") and file.le32(2) == 62 and file.size == 62
  expect file[54..58] == [173, 96, 40, 0]
}

test "the sea is drawn darker than a lake" {
  lake = Lake { level: 9, spill: 1, volume: 4, cells: [0] }
  file = picture.draw(3, [5, 9, 5], [2], [lake], [])
  expect file[54..57] == [173, 96, 40] and file[60..63] == [76, 40, 10]
}

test "the demo has no sea unless it's given a level" {
  expect cli.parse<Options>("demo", []).sea_level is none
  level = each(9000, -40)
  expect cli.parse<Options>("demo", ["--sea-level", "{level}"]).sea_level == level
}
