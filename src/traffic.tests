import ./helpers { prefix, record }

test "records add up by address" {
  var traffic = Traffic.new()
  traffic.add(record("10.0.0.1", 5))
  traffic.add(record("10.0.1.1", 20))
  traffic.add(record("10.0.0.1", 100))
  traffic.add(record("::1", 1000))
  expect traffic.total == 1125 and traffic.by_address.size == 3
  expect traffic.bytes_in(prefix("10.0.0.0/24")) == 105
  expect traffic.bytes_in(prefix("0.0.0.0/0")) == 125
}

test "a record that would overflow the total is refused, and changes nothing" {
  var traffic = Traffic.new()
  traffic.add(record("10.0.0.1", Int.max_value() - 1))
  expect traffic.add(record("10.0.0.2", 2)) fails TooManyBytes {}
  expect traffic.by_address.size == 1
  traffic.add(record("10.0.0.1", 1))
  expect traffic.total == Int.max_value()
}
