#!/bin/sh
# Another project has to be able to add the library, and call it as README.md shows.
set -e
library=$(cd "$(dirname "$0")/.." && pwd)

stet new caller tool empty
cd caller
stet add "$library" court/credit
sed -n '/^```stet$/,/^```$/p' "$library/README.md" | grep -v '^```' > src/sample.stet
cp "$library/examples/rivera.json" src/
cat > src/sample.tests <<'END'
const example: [u8] = embed "rivera.json"

expect credits(example) == ["CR-101: 30 days", "CR-102: 40 days", "CR-103: 28 days", "TR-7: 0 days"]
expect credit.prepare(Docket.read(example)).overlaps == []
END
stet test src/sample.stet
