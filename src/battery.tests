const sample = Battery {
  capacity_wh: 50_000,
  start_wh: 10_000,
  slows_at_wh: 40_000,
  max_watts: 11_000,
  watts_when_full: 1_000,
  efficiency_percent: 100,
}

test "a battery slows down as it fills" {
  intakes = [10_000, 37_250, 40_000, 45_000, 49_900, 50_000].map(
    wh => sample.curve().intake(sample.draw_to_reach(wh))
  )
  expect intakes == [11_000, 11_000, 8_800, 4_800, 400, 0]
}

test "losses are drawn from the grid, but not stored" {
  lossy = Battery { ..sample, efficiency_percent: 90 }
  expect lossy.charge_after(40_000) == 19_000
  expect lossy.draw_to_reach(19_000) == 40_000
}

test "a full battery holds exactly its capacity" (battery: Battery) {
  expect battery.charge_after(battery.curve().room) == battery.capacity_wh
}

test "a fuller battery takes no more power, but is never overtaken" (battery: Battery, at: u32) {
  curve = battery.curve()
  drawn = Int(at) % (curve.room + 1)
  expect 0 <= curve.intake(drawn) - curve.intake(drawn + 1) <= 1
}

test "last_draw_taking is the inverse of intake" (battery: Battery, at: u32) {
  if battery.max_watts == 0 { return }
  curve = battery.curve()
  watts = Int(at) % battery.max_watts + 1
  drawn = curve.last_draw_taking(watts)
  expect curve.intake(drawn + 1) < watts <= curve.intake(drawn)
}

test "no quarter hour at a setting or above it ends beyond that setting's ceiling" (
  battery: Battery,
  at: u32,
  pick: u32,
) {
  curve = battery.curve()
  drawn = Int(at) % (curve.room + 1)
  intake = curve.intake(drawn)
  expect drawn + intake <= curve.ceiling(Int(pick) % (intake + 1))
}
