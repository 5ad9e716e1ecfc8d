// The command: it reads a network, and prints the report.
import cli
import io
import system
import ./census { Census }
import ./network { Network }
import ./network_file
import ./report

// Counts the ways that hydrogens can sit on a network of water molecules under the ice rules.
data Options {
  network: cli.FileOrDash,  // the network's file, or - for standard input
  defects: Size = 0,        // how many oxygens may be outside their allowances
}

Options is cli.Cli { network as "NETWORK", defects as "-d --defects N" }

// Why a run stops, in words for the user.
data Refusal { message: Text }

fn read_network(file: cli.FileOrDash) -> Network {
  bytes = io.reader_or_stdin(file.path()).read_all() catch e { fail Refusal { message: "{e}" } }
  text = bytes.utf8() else fail Refusal { message: "the network isn't UTF-8 text" }
  network_file.parse(text) catch e {
    fail Refusal {
      message: match e {
        network_file.BadLine(line) => "line {line.number}: {line.problem.message()}"
        network_file.NoBonds(_) => "the network has no bonds"
      },
    }
  }
}

// Prints a part of the report, after a blank line.
fn print_part(text: Str) { Console.print("\n{text.trim_end()}") }

fn run(options: Options) {
  census = Census(read_network(options.network), options.defects)
  Console.print(report.summary(census.network).trim_end())
  print_part(report.totals(census))
  if census.total().is_zero() {
    print_part("No arrangement fits these pins and allowances.")
    return
  }

  print_part(report.bonds(census))
}

fn main() -> u8 {
  options = cli.read<Options>("ice") catch e { return cli.report(e) }
  run(options) catch refusal {
    return io.report(2, "ice: {system.unquoted_line(refusal.message)}")
  }

  0
}
