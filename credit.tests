const example: [u8] = embed "examples/rivera.json"
const example_worksheet: Str = embed "examples/rivera.txt"

expect text(Docket.read(example)) == example_worksheet
