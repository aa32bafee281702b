fn first_records(seed: Int) -> List<Record> {
  var traffic = Traffic.new(seed)
  List.filled_by(1000, _ => traffic.next())
}

test "the seed decides the traffic" {
  expect first_records(1) == first_records(1)
  expect first_records(1) != first_records(2)
}

test "records come in order of their starts, and nearly half are replies" {
  records = first_records(1)
  expect records.map(record => record.start).is_sorted()

  var seen = Set<Flow>(), replies = 0
  for record in records {
    expect record.start <= record.end
    if seen.has(record.flow.mirror()) { replies += 1 }
    seen.add(record.flow)
  }

  expect 450 < replies < 500
}
