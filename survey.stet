// What a caller passes in, and the checks on it.
import ./grid { Edge, Grid, max_cells, no_sea }
import ./ground { Ground }

// A number for each cell. A `per_cell` list is in the same order as the heights.
pub type Layer = everywhere(Int) | per_cell(List<Int>)

// A map before any water has run over it. The cell in column x of row y is number `y * width + x`,
// and row 0 is the north edge.
pub data Survey {
  width: Int,
  heights: List<Int>,  // One for each cell, of up to 32 bits, in any unit.
  open_edges: List<Edge> = [:north, :east, :south, :west],  // Where water may leave.
  hardness: Layer = :everywhere(100),  // From 0 to 65,535. Twice as hard wears about half as fast.
  rainfall: Layer = :everywhere(100),  // From 0 to 65,535.
  fixed: List<Int> = [],  // The numbers of the cells that must keep their height.
  sea_level: Int? = none,  // Of up to 32 bits. The sea comes in from the open edges.
}

pub type LayerName = hardness | rainfall | rise

// Why a Survey or a rise was refused.
pub type Problem =
  | no_cells
  | too_many_cells
  | uneven_rows
  | no_open_edge
  | height_out_of_range(Int)  // Holds the cell's number.
  | wrong_layer_size(LayerName)
  | layer_out_of_range(LayerName, Int)  // Holds the cell's number.
  | no_such_fixed_cell(Int)
  | sea_level_out_of_range
  | raised_too_high(Int)  // Holds the cell's number.
  | too_much_raised

Problem is Shown {
  fn text(self) -> Text {
    match self {
      :no_cells => "the map needs a width of at least 1, and at least one row"
      :too_many_cells => "the map has more than {max_cells} cells"
      :uneven_rows => "the number of heights isn't a multiple of the width"
      :no_open_edge => "no edge is open, so water can't leave the map"
      :height_out_of_range(cell) => "the height of cell {cell} doesn't fit in 32 bits"
      :wrong_layer_size(layer) => "the {layer.name} doesn't have one number for each cell"
      :layer_out_of_range(layer, cell) => "the {layer.name} of cell {cell} isn't from 0 to 65535"
      :no_such_fixed_cell(cell) => "the fixed cell {cell} isn't on the map"
      :sea_level_out_of_range => "the sea level doesn't fit in 32 bits"
      :raised_too_high(cell) => "the height of cell {cell} wouldn't fit in 32 bits after the rise"
      :too_much_raised => "the total ground raised would pass 2^60"
    }
  }
}

// The surveys that are accepted.
pub spec fn is_sound(survey: Survey) -> Bool {
  size = survey.heights.size
  survey.width >= 1
    and 1 <= size <= max_cells
    and size % survey.width == 0
    and survey.open_edges.size > 0
    and (every height in survey.heights { -(1 << 31) <= height < 1 << 31 })
    and (if survey.sea_level is some(level) { -(1 << 31) <= level < 1 << 31 })
    and fits(survey.hardness, size)
    and fits(survey.rainfall, size)
    and every cell in survey.fixed { 0 <= cell < size }
}

pub spec fn fits(layer: Layer, size: Int) -> Bool {
  match layer {
    :everywhere(number) => 0 <= number <= 65_535
    :per_cell(numbers) => numbers.size == size and every number in numbers { 0 <= number <= 65_535 }
  }
}

// The ground has the hardness and the rain that the survey gives this cell, and is fixed only if
// the survey says so.
pub spec fn describes(survey: Survey, cell: Int, ground: Ground) -> Bool {
  gives(survey.hardness, cell, ground.hardness)
    and gives(survey.rainfall, cell, ground.rain)
    and if ground.is_fixed { survey.fixed.has(cell) }
}

spec fn gives(layer: Layer, cell: Int, value: Int) -> Bool {
  match layer {
    :everywhere(number) => number == value
    :per_cell(numbers) => numbers.get(cell) == value
  }
}

pub fn read_grid(survey: Survey) -> Grid fails Problem {
  size = survey.heights.size
  if survey.width < 1 or size == 0 { fail :no_cells }
  if size > max_cells { fail :too_many_cells }
  if size % survey.width != 0 { fail :uneven_rows }
  if survey.open_edges.is_empty() { fail :no_open_edge }

  sea_level = i32.of(survey.sea_level else no_sea) else fail :sea_level_out_of_range
  open_edges = Edge.all.filter(edge => survey.open_edges.has(edge))
  Grid { width: survey.width, rows: size / survey.width, open_edges, sea_level }
}

pub fn read_ground(survey: Survey) -> List<Ground> fails Problem {
  claim if succeeds {
    result.size == survey.heights.size
      and (every cell, ground in result {
        ground.height == survey.heights[cell]
          and ground.rock == ground.height
          and describes(survey, cell, ground)
      })
      and every cell in survey.fixed { 0 <= cell < result.size and result[cell].is_fixed }
  }

  size = survey.heights.size
  hardness = read_layer(survey.hardness, :hardness, size)
  rainfall = read_layer(survey.rainfall, :rainfall, size)

  var cells = List<Ground>()
  for cell, number in survey.heights {
    height = i32.of(number) else fail :height_out_of_range(cell)
    cells.push(Ground { height, rock: height, hardness: hardness[cell], rain: rainfall[cell] })
  }

  for cell in survey.fixed {
    if not 0 <= cell < size { fail :no_such_fixed_cell(cell) }
    cells[cell].is_fixed = true
  }

  cells
}

pub fn read_layer(layer: Layer, name: LayerName, size: Size) -> List<u16> fails Problem {
  claim succeeds == fits(layer, size)
  claim if succeeds {
    result.size == size and every cell, value in result { gives(layer, cell, value) }
  }

  match layer {
    :everywhere(number) => List.filled(size, u16.of(number) else fail :layer_out_of_range(name, 0))
    :per_cell(numbers) => {
      if numbers.size != size { fail :wrong_layer_size(name) }
      var values = List<u16>()
      for cell, number in numbers {
        values.push(u16.of(number) else fail :layer_out_of_range(name, cell))
      }

      values
    }
  }
}
