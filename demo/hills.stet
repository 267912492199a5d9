// Freshly generated terrain: layers of noise that rise from a coast in the south.
import erosion { Survey }
import shading

pub fn survey(side: Size, seed: u32) -> Survey {
  var heights = List<Int>(), hardness = List<Int>(), rainfall = List<Int>()
  shift = 1000 * shading.random(seed)
  for row in 0..side {
    for column in 0..side {
      (x, y) = (F32(column) / F32(side), F32(row) / F32(side))
      inland = 1 - y
      heights.push(whole(F32(side) * inland.sqrt() * (20 * inland + 130 * bumps(x + shift, y))))
      hardness.push(whole(40 + 140 * bumps(x, y + shift + 9)))
      rainfall.push(whole(130 - 60 * x))
    }
  }

  Survey {
    width: side,
    heights,
    open_edges: [:south],
    hardness: :per_cell(hardness),
    rainfall: :per_cell(rainfall),
  }
}

// From 0 to 1, with detail at every scale.
fn bumps(x: F32, y: F32) -> F32 {
  var total = F32(0), weight = F32(0.5), at = shading.vec2(x * 4, y * 4)
  for _ in 0..8 {
    total += weight * shading.noise(at)
    weight /= 2

    // Each layer is turned, which hides the noise's square lattice.
    at = shading.vec2(1.6 * at.x + 1.2 * at.y, 1.6 * at.y - 1.2 * at.x)
  }

  total
}

fn whole(number: F32) -> Int { number.to_int() else panic("noise is finite") }
