test "a quantity is read exactly, in its unit" {
  expect read_loss("0.1dB") == 0.1
  expect read_attenuation("0.35dB/km") == 0.35
  expect read_length("2.4km") == 2400
  expect read_length("0.000001km") == 0.001
  expect read_length("80.5m") == 80.5
  expect read_length("10000km") == 10_000_000
  expect read_length("1e3m") == 1000
  expect read_count("144") == 144
}

test "a quantity that has no unit, is out of range or would need rounding is refused" {
  expect read_loss(each("", "dB", "0.1", "-0.1dB", "0.0001dB", "1000.001dB", "1dB/km")) is none
  expect read_attenuation(each("0.35", "0.35dB", "-1dB/km", "1001dB/km")) is none
  expect read_length(each("80", "80ft", "1,5km", "-1m", "0.0001m", "10001km")) is none
  expect read_count(each("", "0", "-1", "1.5", "100001", "99999999999999999999999")) is none
}

expect length_text(2400) == "2400 m"
expect length_text(80.5) == "80.5 m"
