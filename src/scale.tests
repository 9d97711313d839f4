test "every former centimeter has a new one, and together they fill the street" {
  scale = Scale { old_length: each(1..=12), new_length: each(1..=12) }
  expect scale.down(0) == 0 and scale.up(scale.old_length) == scale.new_length
  for at in 0..scale.old_length {
    expect scale.down(at) < scale.up(at + 1)
    expect scale.up(at) - scale.down(at) is 0 | 1
    if scale.new_length >= scale.old_length { expect scale.up(at) == scale.down(at) }
  }
}
