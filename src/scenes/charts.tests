// The chart accounts for every byte of the shrunk file.
import server/scenarios { CommandResult, run_command, write_file }
import ../block { block_size }
import ../main { with_tool }
import ../samples { dump, noise }
import ./runs { failed_with, output_not_plain }
import ./shrunk_files { restored, shrunk, shrunk_with }

test "the chart of a dump" with scenarios {
  with_tool(() => {
    file = shrunk(concat([noise(block_size), dump([:noise, :flags, :steps, :constant], 8003)]))
    expected = """
      57,155 bytes are kept in 51,616 (90.3%)

      kept as            original  shrunk  share
      raw byte planes       2,000   2,001   3.9%  ▉
      raw bit planes          250     251   0.5%  ▏
      byte change lists     2,000     112   0.2%
      bit change lists        500      62   0.1%
      constant planes       3,250      12   0.0%
      stored blocks        49,152  49,152  95.2%  ██████████████████████▉
      trailing bytes            3       3   0.0%
      headers                   0      23   0.0%

      element  blocks
      4 bytes       1  ████████████████████████

      Inside the 4-byte elements
      byte  bits 7-0  shrunk    kept
         0  ████████   2,001  100.0%  ████████████████████████
         1  ▁▁·····█     323   16.2%  ███▉
         2  ········     112    5.6%  █▍
         3  ········       2    0.1%

      Each bit is drawn by how much of it is kept, from · (almost none) to █ (all).

      """
    expect run_command("chart dump.bps") == CommandResult { stdout: expected }
    expect expected.contains("kept in {file.size.with_commas()} ")
  })
}

test "the chart of an empty file" with scenarios {
  with_tool(() => {
    _ = shrunk([])
    expected = """
      0 bytes are kept in 13

      kept as  original  shrunk   share
      headers         0      13  100.0%  ████████████████████████

      """
    expect run_command("chart dump.bps") == CommandResult { stdout: expected }
  })
}

test "a log of records is shrunk, charted and restored" with scenarios {
  flickers = "OPPOPOOOPPOPPPOOPOPOOPPPOPOOPOPPOPPOPOOO" + "PPOPPPOOPOPOOPPPOPOOPOPPOPPOPOOOPPOPPPOO"
  log = concat([
    List
      .filled_by(80, i => i)
      .flat_map(i => concat([[u8(40 + i), flickers[i], 'A', u8(122 - i)], "b;\n"])),
    "end",
  ])

  with_tool(() => {
    file = shrunk_with("1,3x2", log)
    expected = """
      563 bytes are kept in 76 (13.5%)

      kept as          original  shrunk  share
      raw bit planes         20      22  28.9%  ███████
      constant planes       533      24  31.6%  ███████▋
      trailing bytes         10      10  13.2%  ███▏
      headers                 0      20  26.3%  ██████▍

      element  blocks
      records       1  ████████████████████████

      Inside the 7-byte records
      field  bytes  steps  shrunk   kept
          1      1      1       2   2.5%  ▋
          2      2      1      36  22.8%  █████▌
          3      2      1       4   2.5%  ▋
          4      2      0       4   2.5%  ▋

      """
    expect run_command("chart dump.bps") == CommandResult { stdout: expected }
    expect restored(file) == log
  })
}

test "a wrong list of fields leaves the block to the widths" with scenarios {
  text = "abx\n".repeat(30) + "aby\n".repeat(30)
  with_tool(() => {
    expect run_command("shrink --fields 5,2 - wrong.bps", input: text) == CommandResult {}
    expected = """
      240 bytes are kept in 26 (10.8%)

      kept as            original  shrunk  share
      byte change lists        60       7  26.9%  ██████▌
      constant planes         180       6  23.1%  █████▌
      headers                   0      13  50.0%  ████████████

      element  blocks
      4 bytes       1  ████████████████████████

      Inside the 4-byte elements
      byte  bits 7-0  shrunk   kept
         0  ········       2   3.3%  ▊
         1  ········       2   3.3%  ▊
         2  ▁▁▁▁▁▁▁▁       7  11.7%  ██▊
         3  ········       2   3.3%  ▊

      Each bit is drawn by how much of it is kept, from · (almost none) to █ (all).

      """
    expect run_command("chart wrong.bps") == CommandResult { stdout: expected }
    expect run_command("restore wrong.bps -") == CommandResult { stdout: text }
  })
}

test "the last list of fields counts, and a refused --remove leaves its file" with scenarios {
  records = List.filled_by(60, i => [u8('#' + i), '!', '!', "aabbba"[i % 6]])
  with_tool(() => {
    write_file("log", concat([records.flat_map(record => copy record[..]), "ok"]))
    expect run_command("shrink --fields 2 --fields=03,1 log log.bps") == CommandResult {}
    expect run_command("restore --remove log.bps ./log.bps")
      == failed_with("the output would overwrite the input")
    expect run_command("restore --remove log.bps /dev/null") == failed_with(output_not_plain)
    expected = """
      242 bytes are kept in 60 (24.8%)

      kept as          original  shrunk  share
      raw bit planes         15      18  30.0%  ███████▎
      constant planes       221      18  30.0%  ███████▎
      trailing bytes          6       6  10.0%  ██▍
      headers                 0      18  30.0%  ███████▎

      element  blocks
      records       1  ████████████████████████

      Inside the 4-byte records
      field  bytes  steps  shrunk   kept
          1      3      1       6   3.4%  ▉
          2      1      0      30  50.8%  ████████████▎

      """
    expect run_command("chart log.bps") == CommandResult { stdout: expected }
  })
}
