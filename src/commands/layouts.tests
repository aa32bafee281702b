// Logs whose layout is named by --columns and --separator.
import server/scenarios { CommandResult, read_file_bytes, run_command }
import ../main { counts_for, refusal, with_tool }
import ../small_logs { mixed_log, packed_request }

const tabbed_log = concat([
  "#fields\tts\tuid\torig_h\torig_p\tresp_h\tresp_p\tproto\torig_bytes\tresp_bytes\n",
  "1800000000.002113\tCxT9a1\t10.1.0.7\t40001\t198.18.0.1\t443\ttcp\t102\t14000\n",
  "1800000000.004870\tCq02Lm\t10.1.0.7\t40001\t198.18.0.1\t443\ttcp\t-\t-\n",
  "1800000000.010400\tCxT9a1\t198.18.0.1\t443\t10.1.0.7\t40001\ttcp\t14000\t102\n",
  "1800000000.011000\t\t2001:db8::5\t5353\t2001:db8::35\t53\tudp\t007\t\n",
  "1800000000.012345\tCq02Lm\t198.18.0.1\t443\t10.1.0.7\t40001\ttcp\t0\t0\n",
  "1800000000.013001\tC77bZe\t198.18.0.1\t443\t10.1.0.7\t40001\ttcp\t40\t0\n",
  "1800000000.019\tCd4,|e\t2001:db8::35\t53\t2001:db8::5\t5353\tudp\t120\t7\n",
  "#close\t2027-01-15-09-00-00\n",
])

test "a log with tabs, IDs and missing counts pairs its records" with scenarios {
  layout = "--columns start,other,source,source_port,destination,destination_port,other,sent,received --separator tab"
  with_tool(() => {
    expect counts_for(tabbed_log, layout)
      == "records: 7, paired replies: 3, forgotten requests: 0, other lines: 2"
  })
}

const spaced_log = concat([
  "interface srcaddr dstaddr srcport dstport protocol packets bytes start end action\n",
  "eni-0a1 172.31.16.139 172.31.16.21 20641 22 6 20 4249 1800000010 1800000070 ACCEPT\n",
  "eni-0a1 172.31.16.21 172.31.16.139 22 20641 6 18 5120 1800000010 1800000070 ACCEPT\r\n",
  "eni-0a1 - - - - - - - 1800000070 1800000130 -\n",
  "eni-0a1 172.31.9.69 172.31.9.12 49761 3389 6 1 40 1800000075 1800000130 \n",
  "eni-0a1 172.31.9.69 172.31.9.12 49761 3389 6 1 40 1800000075 1800000130 \"NO ROUTE\"\n",
  "eni-0a1 172.31.9.69 172.31.9.12 049762 3389 6 1 40 1800000076 1800000130 REJECT\n",
  "eni-0a1 172.31.9.12 172.31.9.69 3389 49761 6 1 40 1800000077 1800000130 REJECT",
])

test "a log with spaces has no quoting, and keeps its other lines" with scenarios {
  layout = "--columns other,source,destination,source_port,destination_port,other,other,sent,start,end,other --separator space"
  with_tool(() => {
    expect counts_for(spaced_log, layout)
      == "records: 3, paired replies: 1, forgotten requests: 0, other lines: 5"
  })
}

test "a log with bars and only addresses and ports pairs its repeated flows" with scenarios {
  (request, reply) = ("443|198.18.0.1|40001|10.1.0.7", "40001|10.1.0.7|443|198.18.0.1")
  to_itself = "123|::1|123|::1"
  text = "{request}\n{request}\n{reply}\n{reply}\r\n{reply}\n{request}\n"
    + "{to_itself}\n{to_itself}\n{to_itself}\n{to_itself}|\n"
  layout = "--columns destination_port,destination,source_port,source --separator bar"
  with_tool(() => {
    expect counts_for(text, layout)
      == "records: 9, paired replies: 4, forgotten requests: 0, other lines: 1"
    expect run_command("unpack named -o named.fp") == refusal(1, "this isn't a packed file")
    expect run_command("unpack named.fp -o ./named.fp")
      == refusal(2, "the output would replace the input")
    expect run_command("unpack named.fp") == CommandResult { stdout: text }
  })
}

const dated_log = concat([
  "2027-01-15 08:00:00.002,2027-01-15 08:00:00.544,10.1.0.7,198.18.0.1,40001,443,TCP,349,3680\n",
  "2027-01-15T08:00:00.010Z,2027-01-15T08:00:01Z,198.18.0.1,10.1.0.7,443,40001,TCP,3680,349\n",
  "2016-12-31 23:59:60,2027-02-30 00:00:00.000000001,10.1.0.8,198.18.1.2,52070,53,UDP,70,140\n",
  "2028-02-29 23:59:59.999999999,9999-12-31T23:59:59.999999999Z,198.18.1.2,10.1.0.8,53,52070,UDP,140,70\n",
  "1.50,1.5,10.1.0.8,198.18.1.2,52071,53,UDP,18446744073709551615,18446744073709551616\n",
  "18446744073709551615.999999999,0.0000000001,10.1.0.8,198.18.1.2,52072,53,UDP,70,140\n",
  "1969-12-31 23:59:59,2027-01-15T09:00:00+01:00,10.1.0.8,198.18.1.2,52073,53,UDP,70,140\n",
  ",01.,10.1.0.8,198.18.1.2,52074,53,,1.2 M,-1\r\n",
])

test "times come back as they were written, whatever their form" with scenarios {
  layout = "--columns start,end,source,destination,source_port,destination_port,other,sent,received"
  with_tool(() => {
    expect counts_for(dated_log, layout)
      == "records: 8, paired replies: 2, forgotten requests: 0, other lines: 0"
  })
}

test "a bad layout exits with 2, says why and writes nothing" with scenarios {
  flow = "source,source_port,destination,destination_port"
  (options, message) = each(
    (
      "--columns start,source,source_port,destination,sent",
      "--columns is missing destination_port",
    ),
    (
      "--columns {flow},end,end,proto",
      "--columns has the unknown name \"proto\"; --columns repeats end",
    ),
    (
      "--columns {flow} --separator colon",
      "--separator is comma, tab, space or bar, and not \"colon\"",
    ),
    ("--separator comma", "--separator needs --columns"),
  )

  with_tool(() => {
    expect run_command("pack {options}", input: mixed_log) == refusal(2, message)
    expect run_command("pack log {options} -o packed") == refusal(2, message)
    expect read_file_bytes("packed") is none
    expect run_command("unpack {options}", input: packed_request).exit_code == 2
  })
}
