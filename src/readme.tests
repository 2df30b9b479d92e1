// Checks that README.md's first program runs as it's shown there.
import server/scenarios
import ./main { printed }

const readme: [u8] = embed "../README.md"
const first: [u8] = embed "../examples/first.bots"

// Whether README.md has the text as an indented block.
fn is_shown(text: Str) -> Bool {
  block = text.lines().map(line => if line.is_empty() { "" } else { "    {line}" }).join("\n")
  readme.contains("\n\n{block}\n\n")
}

test "README.md shows the first program, its trace and its explanations" with scenarios {
  program = first.utf8_lossy()
  expect is_shown(program)
  for command in ["run -", "why - 7", "why - 13"] { expect is_shown(printed(command, program)) }
}
