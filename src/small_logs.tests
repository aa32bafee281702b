// The small logs that the tests share. All are in the usual layout.

pub const usual_columns = "start,end,source,source_port,destination,destination_port,sent,received"

// A heading and four records. One is IPv6, and one is a reply.
pub const mixed_log = """
  {usual_columns}
  1800000000000,1800000000420,10.1.0.7,40001,198.18.0.1,443,1800,14000
  1800000000003,1800000000009,2001:db8::7,40002,2001:db8::53,53,70,140
  1800000000008,1800000000421,198.18.0.1,443,10.1.0.7,40001,14000,1800
  1800000000020,1800000000350,10.1.0.7,40002,198.18.0.1,443,1750,9000

  """

// A request and its reply.
pub const one_pair = """
  1800000000000,1800000000532,10.1.0.169,34776,198.18.0.14,443,2087,15050
  1800000000013,1800000000532,198.18.0.14,443,10.1.0.169,34776,15050,2087

  """

pub const heading_and_pair = "{usual_columns}\n{one_pair}"

pub const pair_and_unanswered = """
  1800086400000,1800086400004,10.1.0.7,50001,10.0.0.53,53,61,140
  1800086400001,1800086400004,10.0.0.53,53,10.1.0.7,50001,140,61
  1800086400950,1800086401200,10.1.0.7,50002,198.18.0.14,443,900,0

  """

// Two logs of one line each. The second is the first's reply, and ends with CR LF.
pub const request_line = "1000,1420,10.1.0.7,40001,198.18.0.1,443,102,14000\n"
pub const reply_line = "1008,1421,198.18.0.1,443,10.1.0.7,40001,14000,135\r\n"

pub const packed_request = stored_file(request_line, [0x4a, 0x70, 0x3a, 0x46])
pub const packed_reply = stored_file(reply_line, [0x19, 0x04, 0x57, 0x78])

// Version 1 packed this short text, which it stored as it is.
pub fn stored_file(text: Str, checksum: [u8]) -> List<u8> {
  size = u32(text.size).le_bytes()
  concat(["FLOWPK", [1], size, size, checksum, text, [0; 8], checksum])
}
