// seedfall CARD [-o FILE] [--seed N] [--counts]
//
// Reads a card's description, and writes the card as an animated SVG.
import cli
import io
import markup
import system
import ./animation
import ./backdrop
import ./card { Card }
import ./director
import ./report

// Makes an animated card of seeds, leaves and snow that fall around a greeting.
data Options {
  card: cli.FileOrDash,  // the card's description in JSON, or - for standard input
  out: cli.File?,        // save to this file instead of printing
  seed: Int?,            // use this seed instead of the card's
  counts: Bool,          // write how many pieces are where at each second, instead of the picture
}

Options is cli.Cli { card as "CARD", out as "-o --out FILE" }

// The ways that a run can fail. Each one holds the reason, for the user.
type Failure = bad_input(Text) | write_failed(Text)

// The pieces are kept out of the box of the card that was read, and the greeting is drawn in it.
claim before animation.animate(film) {
  last card.parse returned given and film.stage.greeting == given.greeting
}

claim before backdrop.document(drawn, _) {
  last card.parse returned given and drawn.greeting == given.greeting
}

// They're kept above that card's ground too, which is the one that's drawn.
claim before animation.animate(film) {
  last card.parse returned given and film.stage.ground == given.ground
}

claim before backdrop.document(drawn, _) {
  last card.parse returned given and drawn.ground == given.ground
}

// They fall in that card's wind.
claim before director.direct(wanted) {
  last card.parse returned given and wanted.weather == given.weather
}

// The film lasts for that card's loop, whatever --seed says.
claim before animation.animate(film) {
  last card.parse returned given
    and if given.loop_seconds is some(seconds) { film.length == 10 * seconds }
}

// No work starts on a card whose pieces, times its height in pixels, come to over 20,000,000.
claim before director.direct(wanted) {
  (wanted.mix.seeds + wanted.mix.leaves + wanted.mix.flakes) * wanted.height <= 20_000_000 * 10
}

// Returns the card's description, and the file that held it, unless it came down a pipe.
fn read_source(path: Path?) -> (List<u8>, io.Stat?) {
  if path is some(named) { return (io.reader(named).read_all(), io.stat(named)) }
  redirected = io.open_stdin() else return (io.read_stdin(), none)
  (redirected.read_all(), redirected.stat())
}

fn read_card(options: Options) -> Card {
  (source, origin) = read_source(options.card.path()) catch e { fail Failure.bad_input("{e}") }
  if origin is some(from) and options.out is some(out) {
    replaced = io.stat(out.path()) catch e { fail Failure.write_failed("{e}") }
    if replaced is some(to) and from.is_same_file(to) {
      fail Failure.bad_input("the output would overwrite the card's description")
    }
  }

  card.parse(source) catch e { fail Failure.bad_input("{options.card.text()}: {e.message}") }
}

// Returns the output, and any warnings. It can't reach a clock, the system's random numbers or
// anything else outside, so the same card always gives the same output.
fn make(wanted: Card, is_counts: Bool) -> (Text, List<Text>) uses markup.any_html {
  outcome = director.direct(wanted)
  output = if is_counts {
    report.counts(outcome)
  } else {
    backdrop.document(wanted, animation.animate(outcome.film))
  }

  (output, report.warnings(wanted, outcome))
}

fn run(options: Options) {
  var wanted = read_card(options)
  if options.seed is some(seed) { wanted.seed = seed }
  (output, warnings) = make(wanted, options.counts)
  io.save_or_print(options.out?.path(), add => add(output)) catch e {
    fail Failure.write_failed("{e}")
  }

  for message in warnings { Log.line("seedfall: {system.unquoted_line(message)}") }
}

// Prints the message on standard error, with any control characters escaped, and returns the code.
fn report_error(exit_code: u8, message: Str) -> u8 {
  io.report(exit_code, "seedfall: {system.unquoted_line(message)}")
}

fn main() -> u8 {
  options = cli.read<Options>("seedfall") catch e { return cli.report(e) }
  run(options) catch failure {
    return match failure {
      :bad_input(message) => report_error(2, message)
      :write_failed(reason) => report_error(3, "couldn't write the output: {reason}")
    }
  }

  0
}
