// Reads an option whose value is several values with commas between them.
import cli
import ./refusal { Refusal }

// Each value goes to cli as an operand, so that it's written and limited just like an option of
// its type, and gets the same messages. `usage` says what's needed, if there aren't `count` of
// them.
pub fn read<T: cli.Cli + Owned>(text: Str, count: Int, usage: Str) -> T {
  words = text.split(',').list()
  if words.size != count { fail Refusal { reason: "needs {usage}" } }

  // After "--", cli takes no word for an option, so a value such as --help is just a bad value.
  cli.parse<T>("flue", ["--"] + words) catch e { fail Refusal { reason: "{e}" } }
}
