import ./gardens { even_course }

test "the map shows the ground, the lettuce and the trail" {
  var garden = even_course(0, 0)
  (garden.columns[0].slope, garden.columns[2].slope) = (3, -2)
  garden.columns[0].damp = [3, 4, 6, 7, 7, 5, 0]
  (garden.columns[1].lettuce, garden.columns[2].lettuce) = (2, 5)
  trail = [(0, 3), (0, 3), (1, 2), (2, 2)].map(((column, lane)) => Place { column, lane })
  lines = ink.render(draw(garden, trail), :plain).lines().map(line => "{line}")
  expect lines.all(line => line.size <= 80)
  expect lines[..8].map(line => "{line.first_bytes(11)}") == [
    "slope  /_\\_",
    "      |    ",
    "      |.   ",
    "      |~@o ",
    " start|o   ",
    "      |~   ",
    "      |. * ",
    "      |    ",
  ]
}
