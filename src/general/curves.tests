test "every bin of every curve can be coded" {
  for curve in curves {
    for bin in 0..bin_count { expect curve[bin] < curve[bin + 1] }
    expect curve[bin_count] <= 1 << 24
  }
}

test "a spread of 1 gives the Poisson distribution" {
  curve = nearest(2.0625, 1.0)
  for count, chance in [0.1271, 0.2622, 0.2704, 0.1859, 0.0959] {
    expect (F64(curve[count + 1] - curve[count]) / curve_points - chance).abs() < 0.003
  }
}
