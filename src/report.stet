// What `pack` says on standard error about a log that it has packed.
import ./archive { Stats }

const fewest_lines_to_warn = 20

// So many other lines usually mean that the log has a layout which wasn't named.
pub fn warning(stats: Stats) -> Text? {
  (records, others) = (stats.lines.records, stats.lines.other_lines)
  if others < fewest_lines_to_warn or others <= records { return none }
  "flowpack: {others} of {others + records} lines aren't records, so they pack poorly: "
    + "give the log's layout with --columns and --separator"
}

// What `--stats` prints.
pub fn summary(stats: Stats) -> Text {
  lines = stats.lines
  records = lines.records
  var text = """
    records: {records}
    paired replies: {lines.replies}
    forgotten requests: {lines.forgotten}
    other lines: {lines.other_lines}
    bytes in: {stats.text_bytes}
    bytes out: {stats.packed_bytes}
    """
  if records > 0 {
    text.add("\nbytes per record: {(F64(stats.packed_bytes) / F64(records)).to_fixed(2)}")
  }

  text
}
