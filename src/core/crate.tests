import ./samples { day }

test "a damaged crate is repaired and then cleaned, which takes its time" {
  var cracked = samples.clean_crate(1, 3, "LON")
  cracked.receive(:damage, day(1), 24h)
  expect cracked.receive(:cleaning, day(1), 24h) fails :not_dirty
  cracked.receive(:repair, day(2), 24h)
  cracked.receive(:cleaning, day(2), 24h)
  expect cracked.condition == :clean and cracked.ready_at == day(3)
  expect cracked.receive(:repair, day(4), 24h) fails :not_damaged
}

test "a traveling crate can be written off, but not worked on" {
  var lost = Crate { ..samples.clean_crate(1, 3, "LON"), condition: :dirty, place: :on_journey(7) }
  expect lost.receive(:cleaning, day(1), 24h) fails :traveling
  expect lost.corrected(4) fails :traveling
  lost.receive(:retirement, day(1), 24h)
  expect lost.receive(each(Care.all), day(1), 24h) fails :retired
  expect lost.corrected(4) fails :retired
}
