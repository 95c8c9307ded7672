test "a heavy frame is remembered to the end of the next second" {
  var demand = Demand()
  demand.observe(Frame { computing: 901, graphics: 10, fps: 60 })
  demand.end_second()
  demand.observe(Frame { computing: 20, graphics: 30, fps: 30 })
  expect demand.heaviest() == Need { computing: 54_060, graphics: 900 }
  demand.end_second()
  expect demand.heaviest() == Need { computing: 600, graphics: 900 }
}
