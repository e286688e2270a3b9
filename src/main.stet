// markup BILL
import cli
import io
import system
import ./bill

// Checks a bill, and prints it.
data Options { bill: cli.File }

Options is cli.Cli { bill as "BILL" }

const exit_bad_input: u8 = 2
const exit_output_lost: u8 = 3

// Prints the message on standard error, with any control characters escaped, and returns the code.
fn report_error(exit_code: u8, message: Str) -> u8 {
  io.report(exit_code, "markup: {system.unquoted_line(message)}")
}

fn main() -> u8 {
  options = cli.read<Options>("markup") catch e { return cli.report(e) }
  text = io.read_text(options.bill.path()) catch e { return report_error(exit_bad_input, "{e}") }
  introduced = bill.parse(text) catch e {
    line = if e.line_number is some(number) { ":{number}" } else { "" }
    return report_error(exit_bad_input, "{options.bill.text()}{line}: {e.message}")
  }

  printed = bill.assemble(introduced.title, introduced.sections.map(each => each.printed()))
  io.write_stdout(printed) catch e { return report_error(exit_output_lost, "{e}") }
  0
}
