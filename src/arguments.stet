// Reads the command line. std/cli knows that "-1/2" is a number, but takes "-½" for an option.
import cli
import ./numbers

// This stands for such a number's minus while cli reads it. A dash and a space never start an
// option, and no real argument has a NUL in it.
const disguised_minus = "- \0"

fn disguised(word: Str) -> Text {
  rest = word.strip_prefix("-") else return word
  if numbers.starts_with_fraction_sign(rest) { disguised_minus + rest } else { word }
}

// An operand or an option's value, with no disguise.
pub data Argument { typed: Text }

pub Argument is Shown {
  fn text(self) -> Text { @typed }
}

pub Argument is FromText {
  fn read(text: Str) -> Argument? { Argument { typed: text.replace(disguised_minus, "-") } }
}

fn parse<T: cli.Cli + Owned>(words: [Text]) -> T {
  cli.parse<T>("lasts", words.map(word => word[..]))
}

// T has to hold its texts as Arguments.
pub fn read<T: cli.Cli + Owned>() -> T {
  typed = Env.args().map(arg => "{arg}")
  parse<T>(typed.map(word => disguised(word))) catch cli.Error { reason: :unknown_command, .. } {
    parse<T>(typed)  // This fails too, but its message doesn't quote a disguise.
  }
}

// Only `cli.read` gives a path, and the limits only allow the file if the type that it reads fits
// the command line as it was typed. So this has each of main's options, and a flag for each size
// that looks like one.
data FileOption {
  scales: cli.File,
  girth: cli.AnyText?,
  width: cli.AnyText?,
  has_negative_size: Bool,
  words: List<Text>,
}

FileOption is cli.Cli {
  scales as "-s --scales FILE",
  girth as "-g --girth",
  has_negative_size as "-½ -⅓ -⅔ -¼ -¾ -⅙ -⅚ -⅛ -⅜ -⅝ -⅞",
  words as "WORD"
}

// Returns the file that --scales names. It fails if there's an operand such as "-½in".
pub fn scales_path() -> Path { cli.read<FileOption>("lasts").scales.path() }
