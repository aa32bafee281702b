import ./range_coder { Decoder, Encoder }

// Returns how each address was named, having checked that the decoder agrees.
fn names_of(addresses: [Addr], capacity: DirectoryCapacity) -> List<Named> {
  var encoder = Encoder.new(), directory = Directory.new(capacity), role = Role.new()
  names = addresses.map(address => directory.code(edit encoder, edit role, address))
  expect names.map(named => named.address) == addresses
  expect directory.entries.size <= capacity and directory.ids.size <= capacity

  stream = encoder.finish()
  var decoder = Decoder.new(stream)
  (directory, role) = (Directory.new(capacity), Role.new())
  for named in names {
    expect directory.code(edit decoder, edit role, :v4(0)) == named
  }

  decoder.finish()
  names
}

type Pick = Int where 0 <= it < 5

test "addresses come back, however small the directory is" (pool: [Addr; 5], picks: List<Pick>) {
  _ = names_of(picks.map(pick => pool[pick]), each(1, 2, 3, max_machines))
}

test "passing strangers don't push out a regular" {
  addresses = List.filled_by(200, at => Addr.v4(if at % 3 == 0 { 0 } else { u32(at) }))
  expect names_of(addresses, 8).count(named => named.is_new and named.address == :v4(0)) == 1
}
