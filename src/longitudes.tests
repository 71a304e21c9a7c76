fn by_each_rule(longitude: F64) -> (F64, F64, F64) {
  (wrap_longitude(longitude), wrap_below_180(longitude), wrap_beyond_cut(longitude))
}

test "the three rules differ at the ends of the range" {
  (short, past) = ((180.0).nextafter(0.0), (180.0).nextafter(999.0))
  expect by_each_rule(-past) == (short, short, -180.0)
  expect by_each_rule(-180.0) == (-180.0, -180.0, -180.0)
  expect by_each_rule(180.0) == (180.0, -180.0, 180.0)
  expect by_each_rule(past) == (-short, -short, 180.0)
}

test "they agree everywhere else" {
  (longitude, wrapped) = each((-539.0, -179.0), (-181.0, 179.0), (179.0, 179.0), (360.0, 0.0))
  expect by_each_rule(longitude) == (wrapped, wrapped, wrapped)
}
