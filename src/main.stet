import cli
import io
import system
import unicode
import ./arguments { Argument }
import ./fraction { Fraction }
import ./length { Length }
import ./numbers
import ./pair { Pair }
import ./ratio
import ./report { Foot }
import ./scale { Scale, name_key }
import ./scale_file
import ./sections { with_plain_spaces }

// Converts foot measurements among shoe sizing scales, in exact fractions.
data Options {
  scales: Argument?,  // the file of scales (default: scales.txt)
  girth: Argument?,   // the distance around the ball of the foot, such as 240mm
  width: Argument?,   // for convert: use the girth that this width has in the size, such as F
  command: Command,
}

type Command =
  // print the size on each scale for a length such as 26.5cm or "10 1/3 in".
  // For a pair, give the left foot's length and then the right's: it's sized for the longer
  | foot(length: Argument, right: Argument?)
  // convert a size to one scale, or to all the others
  | convert(size: Argument, from: Argument, to: Argument?)

// An option that's added here is needed in `arguments.FileOption` too.
Options is cli.Cli {
  scales as "-s --scales FILE",
  girth as "-g --girth GIRTH",
  width as "--width LABEL",
  command as "COMMAND"
}

// Each case holds the message for the user.
type Failure = bad_scales(Text) | bad_argument(Text) | lost_output(Text)

fn load_scales(path: Path) -> List<Scale> {
  contents = io.read(path) catch e {
    hint = if e.reason is :missing { " (name your file of scales with --scales)" } else { "" }
    fail Failure.bad_scales("{e.unquoted()}{hint}")
  }

  scales = scale_file.parse(sections.decode(contents)) catch e {
    fail Failure.bad_scales("{path}:{e.line}: {e.message}")
  }

  if scales.is_empty() {
    fail Failure.bad_scales("{path}: there are no scales in this file")
  }

  scales
}

// The unit is never assumed, since each scale has its own.
fn read_measurement(what: Str, text: Str) -> Length {
  length = Length.parse(with_plain_spaces(text)) else fail Failure.bad_argument(
    "the {what} has to be a number with mm, cm or in, such as 26.5cm, but it's '{text}'"
  )

  if not length.mm.is_positive() { fail Failure.bad_argument("the {what} has to be above 0") }
  length
}

// If both lengths are wrong, it's the left that's reported.
fn read_pair(left: Str, right: Str) -> Pair {
  Pair {
    left: read_measurement("left foot's length", left),
    right: read_measurement("right foot's length", right),
  }
}

fn find_scale(scales: [Scale], name: Str) -> Scale {
  key = name_key(with_plain_spaces(name))
  scales.first_where(scale => name_key(scale.name) == key) else {
    names = scales.map(scale => scale.name).join(", ")
    fail Failure.bad_argument("there's no scale named '{name}'. The file has: {names}")
  }
}

// Finds the girth that a width has in a size.
fn find_girth(source: Scale, size: Fraction, label: Str) -> Length {
  name = "{source.name} {numbers.mixed(size)}"
  match source.girth_of(size, label) {
    :one(girth) if girth.mm.is_positive() => girth
    :one(_) => fail Failure.bad_argument("the girth of {label} in {name} has to be above 0")
    :several => fail Failure.bad_argument(
      "{label} has more than one girth in {name}: give the one that you mean with --girth"
    )
    :no_such_width([]) => fail Failure.bad_argument("{name} has no width '{label}', or any other")
    :no_such_width(labels) =>
      fail Failure.bad_argument("{name} has no width '{label}'. It has: {labels.join("; ")}")
  }
}

// A conversion goes by way of the foot, so that each scale adds its own toe room.
fn convert(
  source: Scale,
  written_size: Str,
  targets: [Scale],
  girth: Length?,
  width: Text?,
) -> Text {
  proved require girth is none or width is none

  // Every size on offer is converted, unless its last leaves no room for a foot, or it has no one
  // girth for the width.
  claim succeeds
    == (numbers.parse(with_plain_spaces(written_size)) is some(given)
      and source.sizes.offers(given)
      and source.foot_mm(given.value()).top > 0
      and if width is some(label) {
        source.girth_of(given, label) is :one(found) and found.mm.is_positive()
      })

  // The size that's converted is the one that was given.
  claim before report.conversion(from, converted, named, to, foot) {
    numbers.parse(with_plain_spaces(written_size)) == converted
      and from == source
      and to == targets
      and named == width
      and if width is none { foot.girth == girth }
  }

  size = numbers.parse(with_plain_spaces(written_size)) else fail Failure.bad_argument(
    "the size has to be a number such as 8.5, but it's '{written_size}'"
  )

  if not source.sizes.has(size) {
    fail Failure.bad_argument("{source.name} has no size {numbers.mixed(size)}")
  }

  length = source.foot_for(size)
  proof ratio.same_sign(length.mm.value(), source.foot_mm(size.value()))
  if not length.mm.is_positive() {
    fail Failure.bad_scales("{source.name} leaves no room for a foot in size {numbers.mixed(size)}")
  }

  foot = Foot {
    length,
    girth: if width is some(label) { find_girth(source, size, label) } else { girth },
  }

  report.conversion(source, size, width, targets, foot)
}

fn targets_for(scales: [Scale], source: Scale, name: Str?) -> List<Scale> {
  if name is some(given) { return [find_scale(scales, given)] }
  others = scales.filter(scale => scale.name != source.name)
  if others.is_empty() {
    fail Failure.bad_scales("there's no other scale to convert to")
  }

  others
}

// Returns the label in the form that the file's labels are kept in.
fn read_width(options: Options) -> Text? {
  written = try options.width?.typed
  if options.command is :foot(_, _) { fail Failure.bad_argument("--width is only for convert") }
  if options.girth is not none {
    fail Failure.bad_argument("give --width or --girth, but not both")
  }

  unicode.nfc(with_plain_spaces(written))
}

fn scales_path(options: Options) -> Path {
  if options.scales is none { return "scales.txt" }

  // The file can't be found beside a length such as "-½in", so a negative one is refused first.
  match options.command {
    :foot(length, none) if length.typed.starts_with("-") =>
      _ = read_measurement("length", length.typed)
    :foot(left, some(right)) if left.typed.starts_with("-") or right.typed.starts_with("-") =>
      _ = read_pair(left.typed, right.typed)
    else => {}
  }

  arguments.scales_path()
}

fn run(options: Options) {
  width = read_width(options)
  girth: Length? = if options.girth?.typed is some(text) {
    read_measurement("girth", text)
  } else {
    none
  }

  scales = load_scales(scales_path(options))
  output = match options.command {
    :foot(length, none) =>
      report.sizes_for(scales, Foot { length: read_measurement("length", length.typed), girth })
    :foot(left, some(right)) =>
      report.sizes_for_pair(scales, read_pair(left.typed, right.typed), girth)
    :convert(size, from, to) => {
      source = find_scale(scales, from.typed)
      convert(source, size.typed, targets_for(scales, source, to?.typed), girth, width)
    }
  }

  io.write_stdout(output) catch e {
    fail Failure.lost_output("the output was lost: {e.unquoted()}")
  }
}

fn main() -> u8 {
  options = arguments.read<Options>() catch e { return cli.report(e) }
  (run(options) catch cli.Error(e) { return cli.report(e) }) catch failure {
    (exit_code, message): (u8, Text) = match failure {
      :bad_scales(text) => (1, text)
      :bad_argument(text) => (2, text)
      :lost_output(text) => (3, text)
    }

    return io.report(exit_code, "lasts: {system.unquoted_line(message)}")
  }

  0
}
