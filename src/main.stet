// The command: it reads a network, and prints the report.
import big { Nat }
import cli
import io
import system
import ./census { Census, Lookups, is_out_of_reach }
import ./defect_range { DefectRange }
import ./examples
import ./flux
import ./memory { MemoryWatch, Need }
import ./network { Network }
import ./network_file
import ./report

// Counts the ways that hydrogens can sit on a network of water molecules under the ice rules.
data Options {
  network: cli.FileOrDash,  // the network's file, or - for standard input
  // how many oxygens may be outside their allowances: up to N, or M..N for M to N
  defects: DefectRange = DefectRange {},
  by_flux: Bool,     // add a table of the totals by net flux
  examples: Size?,   // how many arrangements to show, evenly spread (3 unless there's a --show)
  show: List<Text>,  // show the arrangement with this number
}

Options is cli.Cli {
  network as "NETWORK",
  defects as "-d --defects N",
  by_flux as "--by-flux",
  examples as "-e --examples N",
  show as "-s --show NUMBER"
}

const default_examples = 3

// Why a run stops, in words for the user.
data Refusal { message: Text }

fn read_network(file: cli.FileOrDash) -> Network {
  bytes = io.reader_or_stdin(file.path()).read_all() catch e { fail Refusal { message: "{e}" } }
  text = bytes.utf8() else fail Refusal { message: "the network isn't UTF-8 text" }
  network_file.parse(text) catch e {
    fail Refusal {
      message: match e {
        network_file.BadLine(line) => "line {line.number}: {line.problem.message()}"
        network_file.NoBonds(_) => "the network has no bonds"
      },
    }
  }
}

fn parse_number(text: Str) -> Nat {
  if Nat.parse_decimal(text, system.no_limit) is some(number) and not number.is_zero() {
    return number
  }

  fail Refusal { message: "--show takes an arrangement's number, and they start at 1" }
}

// What the user has asked for. `example_count` is of the evenly spread ones, which come before
// those in `shown`.
data Request {
  network: Network,
  defect_allowance: DefectRange,
  by_flux: Bool,
  example_count: Size,
  shown: List<Nat>,
}

fn Request.uses_flux(self) -> Bool { @by_flux or @network.flux is not none }

fn Request.lookups(self) -> Lookups { Lookups { count: @example_count + @shown.size } }

// Refuses each mistake that can be found without counting.
fn read_request(options: Options) -> Request {
  shown = options.show.map(text => parse_number(text))
  request = Request {
    network: read_network(options.network),
    defect_allowance: options.defects,
    by_flux: options.by_flux,
    example_count: options.examples else if shown.is_empty() { default_examples } else { 0 },
    shown,
  }

  if request.uses_flux() and not flux.can_add_shifts(request.network) {
    fail Refusal { message: "the shifts are too large to add up to a flux" }
  }

  if is_out_of_reach(request.network, options.defects) and request.shown.first() is some(number) {
    fail Refusal { message: why_not_counted(number, options.defects, "none") }
  }

  request
}

fn why_not_counted(number: Nat, defect_allowance: DefectRange, counted: Str) -> Text {
  "arrangement {number} isn't counted, since --defects {defect_allowance} counts {counted}"
}

fn why_not_shown(census: Census, number: Nat) -> Text {
  (skipped, total) = (census.skipped(), census.total())
  if skipped.is_zero() {
    return "there's no arrangement {number}, since the total is {total}"
  }

  (first, last) = (skipped.add(Nat.from_u64(1)), skipped.add(total))
  counted = if total.is_zero() { "none" } else { "numbers {first} to {last}" }
  why_not_counted(number, census.defect_allowance, counted)
}

// Counts the arrangements, and refuses a --show that names none of them.
fn take_census(request: Request, on_need: fn(Need)) -> Census {
  // The flux table takes the census's order, so the examples mustn't make that a wider one yet.
  lookups = if request.by_flux { Lookups {} } else { request.lookups() }
  census = Census(request.network, request.defect_allowance, lookups, on_need)
  if request.shown.first_where(number => not census.has_number(number)) is some(number) {
    fail Refusal { message: why_not_shown(census, number) }
  }

  census
}

// Prints a part of the report, after a blank line.
fn print_part(text: Str) { Console.print("\n{text.trim_end()}") }

// Prints the start of the report, which is all of it if the total is 0.
fn print_totals(request: Request, by_defects: [Nat], total: Nat) {
  Console.print(report.summary(request.network).trim_end())
  print_part(report.totals(request.defect_allowance.fewest, by_defects, total))
  if total.is_zero() { print_part(report.nothing_fits(request.network)) }
}

fn print_flux_table(census: Census, on_need: fn(Need)) {
  // The table takes much longer than the totals, which shouldn't wait for it in a pipe.
  _ = Stdout.flush()
  print_part(report.totals_by_flux(census.totals_by_flux(on_need), on_need))
}

fn print_example(census: Census, number: Nat, shows_flux: Bool, on_need: fn(Need)) {
  print_part(report.example(census, number, shows_flux, on_need))

  // A quick example takes less time than a flush, and the next ones soon fill the buffer.
  if census.has_slow_lookups() { _ = Stdout.flush() }
}

// It takes the census, so that a sweep for the examples can have that memory.
fn print_examples(request: Request, take census: Census, on_need: fn(Need)) {
  // The examples can take much longer than the counts, which shouldn't wait for them in a pipe.
  _ = Stdout.flush()
  ready = census.ready_for(request.lookups(), on_need)
  total = ready.total()
  size = examples.count(request.example_count, total)
  for index in 0..size {
    number = examples.number(index, size, total, ready.skipped())
    print_example(ready, number, request.uses_flux(), on_need)
  }

  for number in request.shown { print_example(ready, number, request.uses_flux(), on_need) }
}

// The main job: it counts, and prints each part of the report in turn.
fn answer(request: Request, on_need: fn(Need)) {
  if is_out_of_reach(request.network, request.defect_allowance) {
    print_totals(request, [], Nat.zero())
    return
  }

  census = take_census(request, on_need)
  print_totals(request, census.totals_by_defects(), census.total())
  if census.total().is_zero() { return }

  if request.by_flux { print_flux_table(census, on_need) }
  print_part(report.bonds(census, on_need))
  print_examples(request, census, on_need)
}

fn run(options: Options) {
  request = read_request(options)
  var watch = MemoryWatch { bond_count: request.network.bonds.size }
  answer(request, need => {
    if watch.warning(need) is some(warning) { Log.line("ice: {warning}") }
  })
}

fn main() -> u8 {
  options = cli.read<Options>("ice") catch e { return cli.report(e) }
  run(options) catch refusal {
    return io.report(2, "ice: {system.unquoted_line(refusal.message)}")
  }

  0
}
