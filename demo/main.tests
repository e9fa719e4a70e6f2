import system { FakeEnv, FakeLog, FakeStdout }

fn run(arguments: [Text]) -> (u8, Text) {
  var stdout = FakeStdout.new(), env = FakeEnv.new()
  env.arguments = arguments
  code = with Console = edit stdout, Env = take env, Log = FakeLog.new() { main() }
  (code, stdout.out.utf8_lossy())
}

test "it prints the directory and then its key" {
  (code, printed) = run([])
  expect code == 0
  expect printed.starts_with("Siobhán: shih-VAWN\nSaoirse: SEER-shuh\n")
  expect printed.contains("Leicester: LESS-ter\n\nKey\n  aw: aw in law\n")
}

test "a bad transcription fails the run, but the others are still printed" {
  expect run(["ʘa", "ˈoʊ"]) == (1, "ˈoʊ: OH\n\nKey\n  oh: o in go\n")
}
