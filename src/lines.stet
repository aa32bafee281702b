// Codes a block of text a line at a time. What it learns carries over to the next block.
import ./numbers { Labels }
import ./range_coder { Coder, Damaged, Decoder, Encoder }

// `bytes` has the odds of each byte, by the one before it.
pub type LineModel { bytes: List<Labels> }

pub fn LineModel.new() -> LineModel { LineModel { bytes: List.filled(256, Labels.new(2)) } }

pub fn LineModel.encode(edit self, text: [u8]) -> List<u8> {
  var encoder = Encoder.new(), at: Size = 0
  while at < text.size {
    at += @encode_line(edit encoder, text[at..]) catch Damaged {} {
      panic("the encoder only codes possible values")
    }
  }

  encoder.finish()
}

// Encodes the first line of `text`, and returns its size.
fn LineModel.encode_line(edit self, edit encoder: Encoder, text: [u8]) -> Size {
  size = min(text.find_or_end('\n') + 1, text.size)
  var previous: u8 = '\n'
  for byte in text[..size] { previous = @code_byte(edit encoder, previous, byte) }
  size
}

pub fn LineModel.decode(edit self, stream: [u8], text_size: Size) -> List<u8> fails Damaged {
  var decoder = Decoder.new(stream), text = List<u8>()
  text.reserve(text_size)
  while text.size < text_size { @decode_line(edit decoder, edit text, text_size) }

  decoder.finish()
  if text.size != text_size { fail Damaged {} }
  text
}

fn LineModel.decode_line(edit self, edit decoder: Decoder, edit text: List<u8>, text_size: Size) {
  var previous: u8 = '\n'
  while text.size < text_size {
    previous = @code_byte(edit decoder, previous, 0)
    text.push(previous)
    if previous == '\n' { break }
  }
}

fn LineModel.code_byte(edit self, edit coder: any Coder, previous: u8, byte: u8) -> u8 {
  u8(@bytes[previous].code(edit coder, byte))
}
