// Reads the command line into a Request.
//
// std/cli knows that "-1/2" is a number, but takes "-½" for an option. This module works around
// that, so that no other has to know, and it does so by reading the command line twice:
//
// 1. `read_options` disguises the minus of each such number, and has `cli.parse` read the result.
//    That gives everything but the path of the file of scales.
// 2. The program may only open a file that the user named, so it can't make a path from text that
//    it has edited. For --scales, `scales_path` has `cli.read` read the words as they were typed.
import cli
import unicode
import ./failure { Failure }
import ./length { Length }
import ./measurements { Feet }
import ./numbers
import ./pair { Pair }
import ./sections { with_plain_spaces }

pub data Request { scales_path: Path, girth: Length?, job: Job }

pub type Job =
  | size(Feet)
  | convert(size: Text, from: Text, to: Text?, width: Text?)
  | refuse_length(Failure)  // This waits, since a problem with the file is reported first.

// Converts foot measurements among shoe sizing scales, in exact fractions.
data Options {
  scales: Argument?,  // the file of scales (default: scales.txt)
  girth: Argument?,   // the distance around the ball of the foot, such as 240mm
  width: Argument?,   // for convert: use the girth that this width has in the size, such as F
  command: Command,
}

type Command =
  // print the size on each scale for a length such as 26.5cm or "10 1/3 in".
  // For a pair, give the left foot's length and then the right's: it's sized for the longer
  | foot(length: Argument, right: Argument?)
  // convert a size to one scale, or to all the others
  | convert(size: Argument, from: Argument, to: Argument?)

Options is cli.Cli {
  scales as "-s --scales FILE",
  girth as "-g --girth GIRTH",
  width as "--width LABEL",
  command as "COMMAND"
}

// A dash and a space never start an option, and no real argument has a NUL in it.
const disguised_minus = "- \0"

fn disguised(word: Str) -> Text {
  rest = word.strip_prefix("-") else return word
  if numbers.starts_with_fraction_sign(rest) { disguised_minus + rest } else { word }
}

// An operand or an option's value, which loses its disguise as it's read.
data Argument { typed: Text }

Argument is Shown {
  fn text(self) -> Text { @typed }
}

Argument is FromText {
  fn read(text: Str) -> Argument? { Argument { typed: text.replace(disguised_minus, "-") } }
}

fn parse(words: [Text]) -> Options { cli.parse<Options>("lasts", words.map(word => word[..])) }

fn read_options() -> Options {
  typed = Env.args().map(arg => "{arg}")
  parse(typed.map(word => disguised(word))) catch cli.Error { reason: :unknown_command, .. } {
    parse(typed)  // This fails too, but its message doesn't quote a disguise.
  }
}

// The command line as the second reading sees it. Only `scales` is used, but `cli.read` refuses an
// option that it doesn't know. So this declares the others again, and lets a size such as "-½" by
// as a flag. A test fails if it differs from Options, or from the fraction signs of numbers.stet.
data SecondReading {
  scales: cli.File,
  girth: cli.AnyText?,
  width: cli.AnyText?,
  has_negative_size: Bool,
  words: List<Text>,
}

SecondReading is cli.Cli {
  scales as "-s --scales FILE",
  girth as "-g --girth GIRTH",
  width as "--width LABEL",
  has_negative_size as "-½ -⅓ -⅔ -¼ -¾ -⅙ -⅚ -⅛ -⅜ -⅝ -⅞",
  words as "WORD"
}

fn scales_path(options: Options) -> Path {
  if options.scales is none { return "scales.txt" }
  cli.read<SecondReading>("lasts").scales.path()
}

// The unit is never assumed, since each scale has its own.
fn read_measurement(what: Str, argument: Argument) -> Length {
  length = Length.parse(with_plain_spaces(argument.typed)) else fail Failure.bad_argument(
    "the {what} has to be a number with mm, cm or in, such as 26.5cm, but it's '{argument}'"
  )

  if not length.mm.is_positive() { fail Failure.bad_argument("the {what} has to be above 0") }
  length
}

// If both lengths of a pair are wrong, it's the left that's reported.
fn read_feet(first: Argument, second: Argument?) -> Feet {
  right = second else return :one(read_measurement("length", first))
  :two(Pair {
    left: read_measurement("left foot's length", first),
    right: read_measurement("right foot's length", right),
  })
}

fn has_minus(length: Argument?) -> Bool { length?.typed.starts_with("-") else false }

fn read_job(options: Options, width: Text?) -> Job {
  match options.command {
    :convert(size, from, to) => :convert(size.typed, from.typed, to?.typed, width)
    :foot(first, second) => Job.size(read_feet(first, second)) catch failure {
      // This can't wait if the second reading would refuse a length such as "-½in" as an option.
      if options.scales is not none and (has_minus(first) or has_minus(second)) { fail failure }
      :refuse_length(failure)
    }
  }
}

// Returns the label in the form that the file's labels are kept in.
fn read_width(options: Options) -> Text? {
  written = try options.width
  if options.command is :foot(_, _) { fail Failure.bad_argument("--width is only for convert") }
  if options.girth is not none {
    fail Failure.bad_argument("give --width or --girth, but not both")
  }

  unicode.nfc(with_plain_spaces(written.typed))
}

pub fn read() -> Request {
  // A conversion has a girth or a width, and never both.
  claim if succeeds and result.job is :convert(_, _, _, some(_)) { result.girth is none }

  options = read_options()
  width = read_width(options)
  girth = options.girth.map(written => read_measurement("girth", written))
  job = read_job(options, width)
  Request { scales_path: scales_path(options), girth, job }
}
