// A connection summary, and its line of text:
//
//   start,end,source,source_port,destination,destination_port,sent,received
//
// A line only counts as a record if writing that record gives the same bytes, so there's no room
// for a leading zero, a space or a second spelling of an address.
import addr { Addr, Endpoint }

pub type LineEnd = lf | cr_lf

pub data Flow { source: Endpoint, destination: Endpoint }

pub data Record { start: u64, end: u64, flow: Flow, sent: u64, received: u64, line_end: LineEnd }

// All that's kept of a record, to guess the next one's times from.
pub data StartAndEnd { start: u64, end: u64 }

// The one way to spell a record.
pub spec fn Record.line(self) -> [u8] {
  field(@start)
    + field(@end)
    + fields_of(@flow.source)
    + fields_of(@flow.destination)
    + field(@sent)
    + decimal(@received)
    + @line_end.bytes()
}

pub spec fn LineEnd.bytes(self) -> [u8] {
  if self is :lf { "\n" } else { "\r\n" }
}

spec fn field(number: u64) -> [u8] { decimal(number) + "," }

spec fn fields_of(endpoint: Endpoint) -> [u8] {
  addr.text_of(endpoint.address) + "," + field(endpoint.port)
}

// Returns the flow that a reply to this one has.
pub fn Flow.mirror(self) -> Flow { Flow { source: @destination, destination: @source } }

// Reads the record on the first line of `text`, and returns it with that line's size.
pub fn parse(text: [u8]) -> (Record, Size)? {
  claim never panics
  claim if result is some((record, size)) {
    0 < size <= text.size and text[..size] == record.line()
  }

  var at: Size = 0
  start = try read_number_before(',', text, edit at)
  end = try read_number_before(',', text, edit at)
  source = try read_endpoint(text, edit at)
  destination = try read_endpoint(text, edit at)
  sent = try read_number_before(',', text, edit at)
  received = try read_number(text, edit at)
  line_end: LineEnd = if skip_byte('\r', text, edit at) { :cr_lf } else { :lf }
  if not skip_byte('\n', text, edit at) { return none }

  (Record { start, end, flow: Flow { source, destination }, sent, received, line_end }, at)
}

// Reads a whole field, if it's spelled as a record's number is.
pub fn parse_number(text: [u8]) -> u64? {
  claim never panics
  claim if result is some(number) { text == decimal(number) }

  var at: Size = 0
  number = try read_number(text, edit at)
  if at == text.size { number } else { none }
}

// Reads a whole field, if it's spelled as a record's address is.
pub fn parse_address(text: [u8]) -> Addr? {
  claim never panics
  claim if result is some(address) { text == addr.text_of(address) }

  var at: Size = 0
  address = try (read_ipv4(text, edit at) else read_ipv6(text, edit at))
  if at == text.size { address } else { none }
}

inline fn skip_byte(byte: u8, text: [u8], edit at: Size) -> Bool {
  if at >= text.size or text[at] != byte { return false }
  at += 1
  true
}

inline fn read_number(text: [u8], edit at: Size) -> u64? {
  proved require at <= text.size
  claim old at <= at <= text.size
  claim if result is some(number) { text[..at] == text[..old at] + decimal(number) }

  first = at
  var number = u64(0)
  while at < text.size and text[at].is_digit() {
    invariant first <= at <= text.size and every c in text[first..at] { c.is_digit() }
    invariant if at - first <= 19 {
      number == value_of_digits(text[first..at], 10) and number < 10.power(at - first)
    }

    number = number *% 10 +% u64(text[at] - '0')
    at += 1
  }

  digits = at - first
  if digits == 0 or (digits > 1 and text[first] == '0') { return none }

  proof one_decimal(text[first..at])

  // Up to 19 digits can't have wrapped around.
  if digits <= 19 { number } else { text[first..at].to_u64() }
}

inline fn read_number_before(separator: u8, text: [u8], edit at: Size) -> u64? {
  proved require at <= text.size
  claim old at <= at <= text.size
  claim if result is some(number) { text[..at] == text[..old at] + decimal(number) + [separator] }

  number = try read_number(text, edit at)
  if skip_byte(separator, text, edit at) { number } else { none }
}

inline fn read_endpoint(text: [u8], edit at: Size) -> Endpoint? {
  proved require at <= text.size
  claim old at <= at <= text.size
  claim if result is some(endpoint) { text[..at] == text[..old at] + fields_of(endpoint) }

  address = try (read_ipv4(text, edit at) else read_ipv6(text, edit at))
  if not skip_byte(',', text, edit at) { return none }
  Endpoint { address, port: try u16.of(try read_number_before(',', text, edit at)) }
}

// Reads an address, or else leaves `at` alone.
inline fn read_ipv4(text: [u8], edit at: Size) -> Addr? {
  proved require at <= text.size
  claim old at <= at <= text.size and (result is not none or at == old at)
  claim if result is some(address) { text[..at] == text[..old at] + addr.text_of(address) }

  var next = at, bits = u32(0)
  for separator in "...".bytes {
    bits = (bits <<% 8) | u32(try u8.of(try read_number_before(separator, text, edit next)))
  }

  bits = (bits <<% 8) | u32(try u8.of(try read_number(text, edit next)))
  at = next
  :v4(bits)
}

const ipv6_characters = ascii_set("0123456789abcdef:.")

fn read_ipv6(text: [u8], edit at: Size) -> Addr? {
  proved require at <= text.size
  claim old at <= at <= text.size
  claim if result is some(address) { text[..at] == text[..old at] + addr.text_of(address) }

  spelling = text[at..text.skip(at, ipv6_characters)]
  address = try addr.parse(spelling)
  at += spelling.size
  if spelling == "{address}".bytes { address } else { none }
}

pub fn Record.write(self, edit text: List<u8>) {
  claim text == old text + @line()

  write_number(@start, edit text)
  text.push(',')
  write_number(@end, edit text)
  text.push(',')
  write_endpoint(@flow.source, edit text)
  write_endpoint(@flow.destination, edit text)
  write_number(@sent, edit text)
  text.push(',')
  write_number(@received, edit text)
  @line_end.write(edit text)
}

pub inline fn LineEnd.write(self, edit text: List<u8>) {
  if self is :cr_lf { text.push('\r') }
  text.push('\n')
}

pub inline fn write_number(number: u64, edit text: List<u8>) {
  claim text == old text + decimal(number)

  if Int.of(number) is some(small) {
    text.extend_number(small, 10)
  } else {
    text.extend("{number}")
  }
}

inline fn write_endpoint(endpoint: Endpoint, edit text: List<u8>) {
  claim text == old text + fields_of(endpoint)

  write_address(endpoint.address, edit text)
  text.push(',')
  text.extend_number(endpoint.port, 10)
  text.push(',')
}

pub inline fn write_address(address: Addr, edit text: List<u8>) {
  claim text == old text + addr.text_of(address)

  match address {
    :v4(bits) => for index, octet in bits.be_bytes() {
      if index > 0 { text.push('.') }
      text.extend_number(octet, 10)
    }
    :v6(_, _) => text.extend("{address}")
  }
}
