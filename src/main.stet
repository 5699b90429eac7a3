// The command, which reads a catalog and prints the library's review of each edition.
import cli
import io
import json
import system
import ./catalog { Edition }
import ./corpus { Corpus }
import ./report
import ./review

// Decides which documents in a catalog may enter each edition of a corpus.
data Options {
  catalog: cli.FileOrDash,  // a JSON file, or - for standard input
  edition: Text?,           // review only this edition
  as_json: Bool,            // print each edition as one line of JSON
}

Options is cli.Cli {
  catalog as "CATALOG", edition as "-e --edition NAME", as_json as "--json"
}

table Trouble     | exit_code: u8 {
  invalid_catalog | 1
  bad_arguments   | 2
  lost_output     | 3
}

data Failure { trouble: Trouble, message: Text }

fn load(file: cli.FileOrDash) -> Corpus {
  source = io.reader_or_stdin(file.path()).read_all() catch e {
    fail Failure { trouble: :bad_arguments, message: "{e}" }
  }

  Corpus(catalog.read(source)) catch e {
    fail Failure { trouble: :invalid_catalog, message: "{e}" }
  }
}

fn chosen_editions(corpus: Corpus, wanted: Text?) -> List<Edition> {
  name = wanted else return corpus.editions
  edition = corpus.editions.first_where(each => each.name == name) else fail Failure {
    trouble: :bad_arguments,
    message: "the catalog has no edition called \"{name}\"",
  }

  [edition]
}

fn run(options: Options) {
  corpus = load(options.catalog)
  editions = chosen_editions(corpus, options.edition)
  io.with_stdout(print => {
    for at, edition in editions {
      reviewed = review.of_edition(corpus, edition)
      if options.as_json {
        print(json.encode(reviewed) + "\n")
      } else {
        if at > 0 { print("\n") }
        print(report.as_text(reviewed))
      }
    }
  }) catch e {
    fail Failure { trouble: :lost_output, message: "the output is incomplete: {e}" }
  }
}

fn main() -> u8 {
  options = cli.read<Options>("admit") catch e { return cli.report(e) }
  run(options) catch failure {
    return io.report(failure.trouble.exit_code, "admit: {system.unquoted_line(failure.message)}")
  }

  0
}
