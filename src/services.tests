fn Services.count_many(edit self, port: u16, requests: Int) {
  for _ in 0..requests { _ = @count(port) }
}

test "a port earns its id once it's busy" {
  var services = Services.new()
  services.count_many(443, busy_uses - 1)
  expect services.id_of(443) == 0
  expect services.count(443) == 1
  expect services.count(443) is none and services.id_of(443) == 1
}

test "a long scan earns no id, and takes none away" {
  var services = Services.new()
  services.count_many(443, busy_uses)
  for request in 0..3 * period {
    expect services.count(if request % 1000 == 0 { 443 } else { u16(2000 + request % 2000) })
      is none
  }

  expect services.id_of(443) == 1
}

test "when ids run out, a busy port waits for one that has gone quiet" {
  var services = Services.new()
  for port in 1..max_services { services.count_many(u16(port), busy_uses) }
  services.count_many(8080, busy_uses)
  expect services.id_of(8080) == 0

  services.count_many(8080, 2 * period)
  expect services.id_of(8080) != 0 and services.id_of(1) == 0
}
