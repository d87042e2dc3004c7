test "names are compared exactly, and with none every region is chosen" {
  regions = ["eu-west", "EU-West", "eu", "eu-west-2", "eu-west "]
  expect regions.filter(region => Regions(["eu-west"]).has(region)) == ["eu-west"]
  expect regions.all(region => Regions([]).has(region))
  expect not regions.any(region => Regions([""]).has(region))
}
