// Where the ground instrument stands.
import ./units { Distance, Metres }

const earth_radius_m = 6_371_008.8

pub type Latitude = F64 where -90.0 <= it <= 90.0, "must be from -90 to 90"
pub type Longitude = F64 where -180.0 <= it <= 360.0, "must be from -180 to 360"

// Metres above sea level.
pub type Altitude = Metres where -500 <= it <= 90_000

pub data Site { latitude: Latitude, longitude: Longitude, altitude: Altitude }

// Returns the great-circle distance, by the haversine formula.
pub fn Site.distance_to(self, latitude: Latitude, longitude: Longitude) -> Distance {
  north = ((latitude - @latitude).to_radians() / 2.0).sin()
  east = ((longitude - @longitude).to_radians() / 2.0).sin()
  haversine =
    north * north + @latitude.to_radians().cos() * latitude.to_radians().cos() * east * east

  // Rounding can take it just past 1 on the far side of the Earth.
  angle = 2.0 * haversine.clamp(0.0, 1.0).sqrt().asin()
  Metres.from_float(earth_radius_m * angle, :half_even) else panic("the angle is at most pi")
}

test "distances match known ones, even across the date line" {
  site = Site { latitude: 0.0, longitude: 179.5, altitude: 0 }
  expect site.distance_to(0.0, 179.5) == 0
  expect site.distance_to(1.0, 179.5) == 111_195.080
  expect site.distance_to(0.0, each(-179.5, 180.5)) == 111_195.080
  expect site.distance_to(0.0, -0.5) == 20_015_114.442
  expect Site { ..site, latitude: 60.0 }.distance_to(60.0, 179.6).to_int(:half_even) == 5560
}
