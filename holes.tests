import ./helpers/basics { ms }

test "a recorder that stays stopped takes no more memory" {
  var holes = Holes.new()
  for i in 0..100 { holes.add(ms(i), ms(i + 1)) }
  expect holes.all.size == 1 and holes.missing_before(ms(500)) == 100ms
}
