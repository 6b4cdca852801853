import cli
import io
import ./arguments
import ./failure { Failure }
import ./fraction { Fraction }
import ./length { Length }
import ./measurements { Measurements }
import ./numbers
import ./ratio
import ./report
import ./scale { Scale, name_key }
import ./scale_file
import ./sections { with_plain_spaces }

fn load_scales(path: Path) -> List<Scale> {
  contents = io.read(path) catch e {
    hint = if e.reason is :missing { " (name your file of scales with --scales)" } else { "" }
    fail Failure.bad_scales("{e.unquoted()}{hint}")
  }

  scales = scale_file.parse(sections.decode(contents)) catch e {
    fail Failure.bad_scales("{path}:{e.line}: {e.message}")
  }

  if scales.is_empty() {
    fail Failure.bad_scales("{path}: there are no scales in this file")
  }

  scales
}

fn find_scale(scales: [Scale], name: Str) -> Scale {
  key = name_key(with_plain_spaces(name))
  scales.first_where(scale => name_key(scale.name) == key) else {
    names = scales.map(scale => scale.name).join(", ")
    fail Failure.bad_argument("there's no scale named '{name}'. The file has: {names}")
  }
}

// Finds the girth that a width has in a size.
fn find_girth(source: Scale, size: Fraction, label: Str) -> Length {
  name = "{source.name} {numbers.mixed(size)}"
  match source.girth_of(size, label) {
    :one(girth) if girth.mm.is_positive() => girth
    :one(_) => fail Failure.bad_argument("the girth of {label} in {name} has to be above 0")
    :several => fail Failure.bad_argument(
      "{label} has more than one girth in {name}: give the one that you mean with --girth"
    )
    :no_such_width([]) => fail Failure.bad_argument("{name} has no width '{label}', or any other")
    :no_such_width(labels) =>
      fail Failure.bad_argument("{name} has no width '{label}'. It has: {labels.join("; ")}")
  }
}

// A conversion goes by way of the foot, so that each scale adds its own toe room.
fn convert(
  source: Scale,
  written_size: Str,
  targets: [Scale],
  girth: Length?,
  width: Text?,
) -> Text {
  proved require girth is none or width is none

  // Every size on offer is converted, unless its last leaves no room for a foot, or it has no one
  // girth for the width.
  claim succeeds
    == (numbers.parse(with_plain_spaces(written_size)) is some(given)
      and source.sizes.offers(given)
      and source.foot_mm(given.value()).top > 0
      and if width is some(label) {
        source.girth_of(given, label) is :one(found) and found.mm.is_positive()
      })

  // The size that's converted is the one that was given.
  claim before report.conversion(from, converted, named, to, measured) {
    numbers.parse(with_plain_spaces(written_size)) == converted
      and from == source
      and to == targets
      and named == width
      and if width is none { measured.girth == girth }
  }

  size = numbers.parse(with_plain_spaces(written_size)) else fail Failure.bad_argument(
    "the size has to be a number such as 8.5, but it's '{written_size}'"
  )

  if not source.sizes.has(size) {
    fail Failure.bad_argument("{source.name} has no size {numbers.mixed(size)}")
  }

  length = source.foot_for(size)
  proof ratio.same_sign(length.mm.value(), source.foot_mm(size.value()))
  if not length.mm.is_positive() {
    fail Failure.bad_scales("{source.name} leaves no room for a foot in size {numbers.mixed(size)}")
  }

  measured = Measurements {
    feet: :one(length),
    girth: if width is some(label) { find_girth(source, size, label) } else { girth },
  }

  report.conversion(source, size, width, targets, measured)
}

fn targets_for(scales: [Scale], source: Scale, name: Str?) -> List<Scale> {
  if name is some(given) { return [find_scale(scales, given)] }
  others = scales.filter(scale => scale.name != source.name)
  if others.is_empty() {
    fail Failure.bad_scales("there's no other scale to convert to")
  }

  others
}

fn run() {
  request = arguments.read()
  scales = load_scales(request.scales_path)
  output = match request.job {
    :size(feet) => report.sizes_for(scales, Measurements { feet, girth: request.girth })
    :convert(size, from, to, width) => {
      source = find_scale(scales, from)
      convert(source, size, targets_for(scales, source, to), request.girth, width)
    }
    :refuse_length(failure) => fail failure
  }

  io.write_stdout(output) catch e {
    fail Failure.lost_output("the output was lost: {e.unquoted()}")
  }
}

fn main() -> u8 {
  run() catch e {
    return match e {
      cli.Error(error) => cli.report(error)
      Failure(failure) => failure.report()
    }
  }

  0
}
