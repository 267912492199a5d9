// Draws a shaded relief map, with one pixel for each cell.
import erosion { Lake, Stretch }
import shading { Rgb, rgb }

const lowland = rgb(0.42, 0.58, 0.33)
const upland = rgb(0.72, 0.62, 0.45)
const summit = rgb(0.96, 0.95, 0.93)
const water = rgb(0.16, 0.38, 0.68)
const sea_water = rgb(0.04, 0.16, 0.3)  // Much darker than a lake.

// The height of a slope of 45 degrees across one cell.
const cell_size: F32 = 250

// Returns a BMP file.
pub fn draw(width: Int, heights: [Int], sea: [Int], lakes: [Lake], rivers: [Stretch]) -> List<u8> {
  highest = max(heights.max() else 1, 1)
  var pixels = List.filled_by(heights.size, cell => {
    tint(F32(heights[cell]) / F32(highest)) * light(width, heights, cell)
  })

  for stretch in rivers {
    strength = min(0.3 + 0.2 * F32(stretch.order), 1)
    for cell in stretch.cells { pixels[cell] = pixels[cell].mix(water, strength) }
  }

  for lake in lakes {
    for cell in lake.cells { pixels[cell] = water }
  }

  for cell in sea { pixels[cell] = sea_water }

  bmp(width, pixels)
}

fn tint(altitude: F32) -> Rgb {
  lowland
    .mix(upland, shading.smoothstep(0.1, 0.6, altitude))
    .mix(summit, shading.smoothstep(0.65, 1, altitude))
}

// How brightly a sun in the north-west lights a cell.
fn light(width: Int, heights: [Int], cell: Int) -> F32 {
  west = if cell % width > 0 { cell - 1 } else { cell }
  north = if cell >= width { cell - width } else { cell }
  dx = F32(heights[cell] - heights[west]) / cell_size
  dy = F32(heights[cell] - heights[north]) / cell_size
  0.3 + 0.9 * max(0.5 * dx + 0.5 * dy + 0.7, 0) / (dx * dx + dy * dy + 1).sqrt()
}

fn bmp(width: Int, pixels: [Rgb]) -> List<u8> {
  header_size = 54
  row_size = (3 * width).round_up(4)
  rows = pixels.size / width

  var file = copy "BM".bytes
  for field in [header_size + row_size * rows, 0, header_size, 40, width, rows] {
    file.put_le32(u32(field))
  }

  file.put_le16(1)   // One plane.
  file.put_le16(24)  // Bits in a pixel.
  file.grow_to(header_size, 0)

  for row in reverse 0..rows {
    for pixel in pixels[row * width..(row + 1) * width] {
      for part in [pixel.b, pixel.g, pixel.r] { file.push(u8((part * 255).to_int_clamped(0, 255))) }
    }

    file.grow_by(row_size - 3 * width, 0)
  }

  file
}
