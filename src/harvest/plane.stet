// A flat map of one field, in metres east and north of a point in it.
import ./log_file { Latitude, Longitude }

// This far from its origin, the map's scale is out by about a thousandth at middle latitudes.
pub const reach_m = 5000.0

// A flat map is no use nearer to a pole.
pub type FieldLatitude = F64 where -80.0 <= it <= 80.0

pub data Point { east: F64, north: F64 }

pub fn Point.minus(self, other: Point) -> Point {
  Point { east: @east - other.east, north: @north - other.north }
}

pub fn Point.times(self, factor: F64) -> Point {
  Point { east: @east * factor, north: @north * factor }
}

pub fn Point.dot(self, other: Point) -> F64 { @east * other.east + @north * other.north }
pub fn Point.cross(self, other: Point) -> F64 { @east * other.north - @north * other.east }
pub fn Point.length(self) -> F64 { @dot(self).sqrt() }

pub type Plane { latitude: F64, longitude: F64, metres_per_degree: Point }

pub fn Plane.new(latitude: FieldLatitude, longitude: Longitude) -> Plane {
  // The radii of curvature of the WGS 84 ellipsoid, which GPS uses.
  (equator_m, eccentricity_squared) = (6_378_137.0, 0.006_694_379_990_14)
  angle = latitude.to_radians()
  squash = 1.0 - eccentricity_squared * angle.sin().powi(2)
  across = equator_m / squash.sqrt()
  along = across * (1.0 - eccentricity_squared) / squash
  metres_per_degree = Point { east: (across * angle.cos()).to_radians(), north: along.to_radians() }
  Plane { latitude, longitude, metres_per_degree }
}

pub fn Plane.locate(self, latitude: Latitude, longitude: Longitude) -> Point {
  Point {
    east: within_half_turn(longitude - @longitude) * @metres_per_degree.east,
    north: (latitude - @latitude) * @metres_per_degree.north,
  }
}

// Returns the latitude and the longitude.
pub fn Plane.degrees_of(self, point: Point) -> (F64, F64) {
  latitude = @latitude + point.north / @metres_per_degree.north
  (latitude, within_half_turn(@longitude + point.east / @metres_per_degree.east))
}

// A field may lie across the 180th meridian.
fn within_half_turn(degrees: F64) -> F64 {
  if degrees > 180.0 {
    degrees - 360.0
  } else if degrees < -180.0 {
    degrees + 360.0
  } else {
    degrees
  }
}
