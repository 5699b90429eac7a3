#!/bin/sh
# Adds the library to a new project, as its users do, and reviews the demo from there. It runs in an
# empty folder.
set -eu
library=$(cd "$(dirname "$0")/.." && pwd)

stet new caller tool empty
cd caller
stet add "$library" corpus/admit
cp "$library/demo/catalog.json" src/
cat > src/main.stet <<'END'
import corpus/admit

const written: [u8] = embed "catalog.json"

fn main() {
  checked = admit.Corpus(admit.read_catalog(written))
  reports = checked.editions.map(edition => admit.as_text(admit.review_edition(checked, edition)))
  Console.print(reports.join("\n").trim_end())
}
END

stet run > report
diff "$library/demo/report.txt" report
