import ./range_coder { Decoder, Encoder }
import ./times

fn time_of(text: Str) -> Time { times.parse(text) else panic("it's a time") }

fn precision_of(texts: [Text]) -> Precision { Precision.of(texts.map(text => time_of(text))) }

test "the scale goes by the decimals that are used, and not by those that are written" {
  expect precision_of(["1.123000", "1.120000", "1.457000", "2.000000"]).scale == 3
  expect precision_of(["1.123", "1.12", "1.457", "2"]).scale == 3
  expect precision_of(["1.000", "2.000"]).scale == 0
  expect precision_of([]).scale == 0
}

test "a few finer times don't change the scale" {
  expect precision_of(["1.123", "1.123456789", "1.457"]).scale == 3
  expect precision_of(List.filled(20, "17") + ["17.123456789"]).scale == 0
}

test "one moment has the same ticks in every form" {
  precision = precision_of([each("1800000000.532", "1800000000532")])
  text = each(
    "1800000001",
    "1800000001000",
    "1800000001.0",
    "1800000001.000999",
    "2027-01-15 08:00:01",
    "2027-01-15T08:00:01.000Z",
  )
  expect precision.stamp(time_of(text)).ticks == 1_800_000_001_000
}

test "a time with too many ticks takes a coarser scale" {
  precision = precision_of(["1.123456789"])
  expect precision.stamp(time_of("9999-12-31T23:59:59.999999999Z")).scale == 7
  expect precision.stamp(time_of("18446744073709551615.999999999")).scale == 0
}

data Drawn { style: Style, whole: u64, decimals: Decimals, fraction: u64, precision: Precision }

test "any time comes back, at any scale" (drawn: List<Drawn?>) {
  stamps = drawn.map(maybe => {
    Drawn { style, whole, decimals, fraction, precision } = try maybe
    seconds = if style is :number { whole } else { whole % 253_402_300_800 }
    Time.of(style, seconds, decimals, fraction % ten_to(decimals))
      .map(time => precision.stamp(time))
  })

  var encoder = Encoder.new(), forms = Forms.new()
  for stamp in stamps {
    expect forms.code(edit encoder, stamp?.ticks else 7, stamp) == stamp?.time
  }

  stream = encoder.finish()
  var decoder = Decoder.new(stream)
  forms = Forms.new()
  for stamp in stamps {
    expect forms.code(edit decoder, stamp?.ticks else 7, none) == stamp?.time
  }

  decoder.finish()
}
