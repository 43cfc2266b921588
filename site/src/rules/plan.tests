const feeding = Rack().tilted(:plate, 1)
const swapped = Rack().moved(:mug, 1)

test "a change holds from its own millisecond until the next change" {
  plan = Plan().changed(100, feeding).changed(200, swapped)
  expect plan.rack_at(99) == Rack() and plan.rack_at(100) == feeding
  expect plan.rack_at(199) == feeding and plan.rack_at(200) == swapped
}

test "a change rubs out those at the same moment or later" {
  plan = Plan().changed(100, feeding).changed(200, swapped).changed(100, swapped)
  expect plan.changes == [Change { at: 100, rack: swapped }]
}

test "putting a dish straight back leaves no change behind" {
  expect Plan().changed(100, feeding).changed(100, Rack()) == Plan()
}
