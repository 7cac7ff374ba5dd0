test "the density and the stones are two properties" {
  expect Weighing("bd", "bd") fails BadWeighing.density_is_stones("bd")
  expect Weighing("bd", "BD").stones == "BD"
}
