import system { FakeLog, FakeStdout }

test "the demo prints an annotated tree, a conflict and a violation" {
  var stdout = FakeStdout.new()
  code = with Console = edit stdout, Log = FakeLog.new() { main() }
  expect code == 0
  expect stdout.out.utf8_lossy().trim_end() == `
    fn(file: uncopyable, fallback) {
      let text = read(&file) [release file];
      match &text {
        empty => {
          release text;
          move fallback
        }
        other => {
          release fallback;
          concat(copy text, move text)
        }
      }
    }
    2:17: 'socket' can't be copied, but it's consumed here and still needed at 3:12
    2:3: 'page' is given up in arm 'yes' but not in 'no'
    `
}
