// The model's own picture of the two files, which is a World, and of a route, which is a Trip.

// Coordinates are in millionths of a degree.
pub data Point { name: Text, region: Text, north: Int, east: Int }
pub data Height { feet: Int, written: Text, shown: Text }
pub data Edge { airway: Text, from: Point, to: Point, is_one_way: Bool, low: Height, high: Height }
pub data World { points: List<Point>, edges: List<Edge> }

// Hop i goes from fixes[i] to fixes[i + 1] by vias[i].
pub data Trip { line: Text = "", fixes: List<Fix> = [], vias: List<Token> = [] }
pub data Fix { name: Text, region: Text?, token: Token, change: Change? }
pub data Change { height: Height, token: Token }
pub data Token { text: Text, start: Int }

// FL999. It's deliberately written out, and not taken from the program.
pub const ceiling_feet = 99_900

pub const degree = 1_000_000

pub fn Point.id(self) -> Text { "{@name}.{@region}" }

pub fn degrees(millionths: Int) -> F64 { F64(millionths) / F64(degree) }

fn Point.unit_vector(self) -> [F64; 3] {
  (north, east) = (degrees(@north).to_radians(), degrees(@east).to_radians())
  [north.cos() * east.cos(), north.cos() * east.sin(), north.sin()]
}

// The angle comes from the difference and the sum of two vectors, which isn't how geo finds it.
pub fn Point.meters_to(self, other: Point) -> F64 {
  (a, b) = (@unit_vector(), other.unit_vector())
  apart = (a[0] - b[0]).hypot(a[1] - b[1]).hypot(a[2] - b[2])
  together = (a[0] + b[0]).hypot(a[1] + b[1]).hypot(a[2] + b[2])
  2.0 * apart.atan2(together) * 6_371_008.8
}

// The last change that's written at or before the start of the hop.
pub fn Trip.cruise(self, hop: Int) -> Change { @fixes[hop].change else @cruise(hop - 1) }

pub fn height_of(feet: Int, is_flight_level: Bool) -> Height {
  shown = if is_flight_level { "FL{(feet / 100).zero_pad(3)}" } else { "{feet}FT" }
  Height { feet, written: shown, shown }
}

pub fn Point.row(self) -> Text {
  "{@id()} {degrees(@north).to_fixed(6)} {degrees(@east).to_fixed(6)}"
}

pub fn Edge.row(self) -> Text {
  direction = if @is_one_way { "oneway" } else { "both" }
  "{@airway} {@from.id()} {@to.id()} {direction} {@low.written} {@high.written}"
}
