import ./frames { Frame }

test "a heavy frame is remembered to the end of the next second" {
  var demand = Demand()
  demand.observe(Arrival { at: 0, frame: Frame { computing: 901, graphics: 10, deadline: 10 } })
  demand.end_second()
  demand.observe(Arrival { at: 10, frame: Frame { computing: 20, graphics: 30, deadline: 20 } })
  expect demand.heaviest() == Need { computing: 91, graphics: 3 }
  demand.end_second()
  expect demand.heaviest() == Need { computing: 2, graphics: 3 }
}
