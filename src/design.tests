test "a code's place in the sorted list doesn't tell which specimen it is" {
  var orders = Map<List<Size?>, Int>()
  for _ in 0..600 {
    (told, key) = blind(["Indohyus", "Pakicetus", "Dorudon"], [])
    orders.increment(key.specimens.map(specimen => told.codes.find(specimen.code)))
  }

  // Each of the six orders should come up about 100 times.
  expect orders.size == 6 and orders.all((_, times) => times >= 50)
}
