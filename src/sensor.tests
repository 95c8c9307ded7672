type Steps = Int where 0 <= it <= 5

test "a reading is exactly as old as the delay" (delay: Steps, temperatures: List<u8>) {
  var probe = Probe(Sensor { store: "back", delay_ms: delay * 10, resolution_c: 1.0 }, -7.0)
  for now, celsius in temperatures {
    probe.record(F64(celsius))
    expect probe.reading() == if now < delay { -7.0 } else { F64(temperatures[now - delay]) }
  }
}

test "a reading is the nearest step of the resolution" {
  expect Probe(Sensor { store: "back", delay_ms: 0, resolution_c: 0.5 }, 40.3).reading() == 40.5
  tenths = each(0..1000)
  expect Probe(Sensor { store: "back", delay_ms: 0 }, F64(tenths) / 10.0 + 0.04).reading()
    == F64(tenths) / 10.0
}
