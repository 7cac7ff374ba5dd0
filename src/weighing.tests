test "the density and the stones are two properties" {
  expect Weighing("bd", "bd") fails BadWeighing.density_is_stones("bd")
  expect Weighing("bd", "BD").stones == "BD"
}

fn stock_of(property: Str, unit: Unit = :percent) -> Stock { Stock { property, unit } }

test "a property has one stock at most, and the density and the stones have none" {
  twice = [stock_of("soc"), stock_of("n"), stock_of("soc", each(Unit.all))]
  expect Weighing("bd", stocks: twice) fails BadWeighing.repeated_stock("soc")

  name = each("bd", "stones")
  expect Weighing("bd", "stones", [stock_of(name)]) fails BadWeighing.stock_of_density_or_stones(
    name
  )
}
