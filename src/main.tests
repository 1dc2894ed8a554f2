// These tests run the real main on a simulated machine.
import server/scenarios { CommandResult, read_file_bytes, run_command }

fn with_tool(scene: fn()) { scenarios.run(main, autostart: false, scene) }

fn contents(path: Str) -> List<u8> { read_file_bytes(path) else panic("the file is missing") }

fn refusal(exit_code: u8, message: Str) -> CommandResult {
  CommandResult { exit_code, stderr: "heapex: {message}\n" }
}

test "sample writes a heap of the size that's asked for" with scenarios {
  with_tool(() => {
    expect run_command("sample a --size 288")
      == CommandResult { stdout: "made 1 block in 288 bytes\n" }
    expect run_command("sample b --size 2K").exit_code == 0
    expect contents("a").size == 288 and contents("b").size == 2048
  })
}

test "sample refuses a size that no heap can have" with scenarios {
  with_tool(() => {
    for size in ["272", "1000", "2T", "big"] {
      expect run_command("sample a --size {size}")
        == refusal(2, "--size has to be a multiple of 16, from 288 to 1T")
    }

    expect read_file_bytes("a") is none
  })
}

test "a file that can't be written gives 3" with scenarios {
  with_tool(() => {
    expect run_command("sample nowhere/a --size 1K").exit_code == 3
  })
}
