test "a light note is left alone unless it's a repeat" {
  expect between(:b, :c, :light) == made(:plain, [])
  expect between(:c, :c, :light) == made(:strike, [:low_g])
  expect between(:high_a, :high_a, :light) == made(:strike, [:high_g])
}

test "a firm note gets a flick from above, where there's room for one" {
  expect between(:low_a, :e, :firm) == made(:grace, [:high_g])
  expect between(:high_g, :e, :firm) == made(:thumb_grace, [:high_a])
  expect between(:high_a, :e, :firm) == made(:plain, [])
}

test "the same heavy note is ornamented to suit the one before it" {
  expect between(:low_a, :c, :heavy) == made(:doubling, [:high_g, :c, :d])
  expect between(:high_g, :c, :heavy) == made(:thumb_doubling, [:high_a, :c, :d])
  expect between(:high_a, :c, :heavy) == made(:half_doubling, [:c, :d])
  expect between(:c, :c, :heavy) == made(:grip, [:low_g, :d, :low_g])
}

test "low A and D have ornaments of their own" {
  expect between(:low_a, :low_a, :heavy) == made(:birl, [:low_g, :low_a, :low_g])
  expect between(:c, :low_a, :heavy) == made(:taorluath, [:low_g, :d, :low_g, :e])
  expect between(:b, :d, :heavy) == made(:throw, [:low_g, :d, :c])
  expect between(:low_g, :d, :heavy) == made(:throw, [:d, :c])
}
