// These tests run main on a simulated machine, which has no reader to govern. The scripts in test/
// use real processes.
import server/scenarios { run_command }

fn refusal(arguments: Str) -> Text {
  var message = ""
  scenarios.run(main, autostart: false, files: [("day", "fish")], () => {
    result = run_command(arguments)
    expect result.exit_code == 2
    message = result.stderr
  })

  message
}

test "a wrong command line is refused" with scenarios {
  expect refusal("--file day").contains("READER")
}

test "each option's range is checked" with scenarios {
  (option, complaint) = each(
    ("--min-gap lots", "has to be a size"),
    ("--min-gap 100P", "has to be a size"),
    ("--max-gap wide", "has to be a size"),
    ("--max-gap 100P", "has to be a size"),
    ("--rerun --hold lots", "has to be a size"),
    ("--interval 0s", "has to be at least 1ms"),
    ("--settle=-1s", "--settle"),
  )
  expect refusal("{option} --file day count").contains(complaint)
}

test "--hold is refused without --rerun" with scenarios {
  message = refusal("--hold {each("0", "1M", "256M")} --file day count")
  expect message.contains("--hold") and message.contains("--rerun")
}

test "a --max-gap below --min-gap is refused, even if that's the default" with scenarios {
  options =
    each("--min-gap 2M --max-gap 1M", "--max-gap 1023 --min-gap 1K", "--max-gap 8M", "--max-gap 0")
  message = refusal("{options} --file day count")
  expect message.contains("--max-gap") and message.contains("--min-gap")
}

test "a size reads back as it's shown" (bytes: Size) {
  expect ByteCount.read("{ByteCount { bytes }}")?.bytes == bytes
}
