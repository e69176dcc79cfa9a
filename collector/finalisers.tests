test "registering and withdrawing leaves at most two places for each pending finaliser" {
  var finalisers = Finalisers.new()
  others = each(0, 1, 100)
  for slot in 0..others { expect finalisers.register(u32(slot)) }
  for turn in 0..1000 {
    slot = u32(others + turn % 7)
    expect finalisers.register(slot) and finalisers.withdraw(slot)
    expect finalisers.order.size <= 2 * others
  }

  for slot in 0..others {
    expect finalisers.withdraw(u32(slot)) and finalisers.order.size <= 2 * (others - slot - 1)
  }
}
