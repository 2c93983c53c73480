// Positions on a spherical Earth, and the distances between them.

const earth_radius_meters = 6_371_008.8  // The mean radius of WGS 84.
pub const meters_per_nautical_mile = 1852.0

pub type Latitude = F64 where -90.0 <= it <= 90.0
pub type Longitude = F64 where -180.0 <= it <= 180.0

// In degrees, with north and east positive.
pub data Position { latitude: Latitude, longitude: Longitude }

// The great-circle distance. Unlike the haversine, this formula stays accurate for points on
// opposite sides of the Earth.
pub fn Position.meters_to(self, other: Position) -> F64 {
  from = @latitude.to_radians()
  to = other.latitude.to_radians()
  across = (other.longitude - @longitude).to_radians()

  east = to.cos() * across.sin()
  north = from.cos() * to.sin() - from.sin() * to.cos() * across.cos()
  up = from.sin() * to.sin() + from.cos() * to.cos() * across.cos()
  angle = east.hypot(north).atan2(up)
  angle * earth_radius_meters
}

pub fn nautical_miles_text(meters: F64) -> Text { (meters / meters_per_nautical_mile).to_fixed(1) }
