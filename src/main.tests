// These tests run the real main on a simulated machine.
import server/scenarios { CommandResult, run_command }

const genes = "gene,level\na,7\nb,1\nc,0\nd,10\n"

fn with_table(text: Str, scene: fn()) {
  scenarios.run(main, autostart: false, files: [("genes.csv", text.bytes)], scene)
}

fn refusal(message: Str) -> CommandResult {
  CommandResult { exit_code: 1, stderr: "heatorder: {message}\n" }
}

test "a table is printed in the old order" with scenarios {
  with_table(genes, () => {
    expect run_command("genes.csv") == CommandResult { stdout: "gene,level\nc,0\nb,1\na,7\nd,10\n" }
  })
}

test "a bad table is refused, with the place of its mistake" with scenarios {
  with_table("gene,level\na,NA\n", () => {
    expect run_command("genes.csv")
      == refusal("genes.csv: line 2, column 2: expected a number, but found \"NA\"")
    expect run_command("other.csv") == refusal("other.csv: no such file or folder")
    expect run_command("").exit_code == 2
  })
}
