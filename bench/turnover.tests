test "no workload has a key refused" {
  capacity = each(0, 1, 480, 544, 1920, 16_320)
  expect run(each(Workload.all), capacity, seed: 1).map.size == capacity
}
