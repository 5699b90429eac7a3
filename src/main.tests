// These tests run the real main on a simulated machine.
import tasks
import server/scenarios { CommandResult, run_command, start_command }

const demo: Str = embed "../demo/catalog.json"
const demo_report: Str = embed "../demo/report.txt"

fn with_tool(scene: fn()) {
  scenarios.run(main, autostart: false, files: [("catalog.json", demo)], scene)
}

test "every edition is reviewed, from a file or from standard input" with scenarios {
  with_tool(() => {
    expect run_command("catalog.json") == CommandResult { stdout: demo_report }
    expect run_command("-", input: demo) == CommandResult { stdout: demo_report }
  })
}

test "one edition can be reviewed by itself" with scenarios {
  with_tool(() => {
    (_, some(rest)) = demo_report.cut_text("Edition: restricted") else panic("the demo has one")
    expect run_command("catalog.json --edition restricted")
      == CommandResult { stdout: "Edition: restricted{rest}" }
  })
}

test "--json prints each edition's review on a line of its own" with scenarios {
  with_tool(() => {
    corpus = Corpus(catalog.read(demo))
    lines = run_command("catalog.json --json").stdout.lines().map(line => "{line}")
    expect lines.map(line => json.decode<review.Review>(line))
      == corpus.editions.map(edition => review.of_edition(corpus, edition))
    expect lines[0].contains(`"document":"folk-tale","verdict":"admit"`)
    expect lines[0].contains(`"verdict":{"admit_without":[{"passage":"closing stanza"`)
    expect lines[0].contains(
      `"verdict":{"exclude":{"work":"pamphlet","is_translated":false,"problem":"unknown_terms"}}`
    )
  })
}

test "wrong arguments exit with 2" with scenarios {
  with_tool(() => {
    expect run_command("x")
      == CommandResult { exit_code: 2, stderr: "admit: \"x\": no such file or folder\n" }
    expect run_command("catalog.json -e gold") == CommandResult {
      exit_code: 2,
      stderr: "admit: the catalog has no edition called \"gold\"\n",
    }

    expect run_command("").exit_code == 2
  })
}

test "an invalid catalog exits with 1, and decides nothing" with scenarios {
  with_tool(() => {
    expect run_command("-", input: demo.replace("Archive AND CC-BY", "Archive AND"))
      == CommandResult {
        exit_code: 1,
        stderr: "admit: the terms of \"interview\" can't be read: expected the name of a license\n",
      }

    expect run_command("-", input: demo.replace("Anonymous", ""))
      == CommandResult { exit_code: 1, stderr: "admit: \"documents[4].source\": can't be blank\n" }
  })
}

test "a name can't forge a line of the report" with scenarios {
  with_tool(() => {
    forged = demo.replace(`"pamphlet"`, `"pamphlet: admit\n  x"`)
    expect run_command("-", input: forged).stdout
      .contains("\n  " + `"pamphlet: admit\n  x": exclude`)
  })
}

// Changes one byte of the demo, or truncates it there.
test "damaged input is refused or reviewed, with no panic or hang" (position: u16, new_byte: u8?) {
  var input = copy demo.bytes
  index = Int(position) % input.size
  if new_byte is some(byte) { input[index] = byte } else { input.truncate(index) }
  _ = tasks.isolated(limits: tasks.Limits { cpu: :total(1s), memory: 1 << 28 }, () => {
    corpus = Corpus(catalog.read(input)) catch _ { return 0 }
    corpus.editions.sum(edition => report.as_text(review.of_edition(corpus, edition)).size)
  })
}

test "a reader that goes away ends the tool with 141" with scenarios {
  with_tool(() => {
    process = start_command("catalog.json")
    process.close_output()
    expect process.wait_for_exit(1m) == 141
  })
}
