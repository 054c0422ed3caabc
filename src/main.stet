// whocaused [--invoices] [FILE]
//
// Runs a workload on the simulated kernel, and prints the statement or the invoices.
import cli
import io
import system
import ./invoices { AmountTooLarge, Invoices, NoPrice }
import ./kernel { Flood, TooManyPages }
import ./ledger { ClockOverflow }
import ./parser { InvalidLine }
import ./periods { TooManyRows }

// Runs tenants' workloads on a simulated kernel, and charges shared work to whoever caused it.
data Options {
  file: cli.FileOrDash?,  // the workload, which is read from standard input if there's no file
  // print each period's invoices as comma-separated rows, in place of the statement
  invoices: Bool,
}

Options is cli.Cli { file as "FILE" }

data NoTenant {}

type Output = statement(Text) | invoices(Invoices)

fn output_for(input: [u8], options: Options) -> Output {
  workload = parser.parse(input)
  if workload.tenants.is_empty() { fail NoTenant {} }
  if options.invoices { return :invoices(kernel.invoice(workload)) }
  :statement(kernel.run(workload).text())
}

// Prints the message on standard error, with any control characters escaped, and returns the code.
fn report_error(exit_code: u8, message: Str) -> u8 {
  io.report(exit_code, "whocaused: {system.unquoted_line(message)}")
}

fn main() -> u8 {
  options = cli.read<Options>("whocaused") catch e { return cli.report(e) }
  input = io.reader_or_stdin(options.file?.path()).read_all() catch e {
    return report_error(2, "{e}")
  }

  output = output_for(input, options) catch e {
    return report_error(1, match e {
      InvalidLine(line) => "line {line.line_number}: {line.message}"
      NoTenant(_) => "the workload declares no tenant"
      ClockOverflow(_) => "the workload runs past cycle {Int.max_value()}, where the clock ends"
      TooManyPages(_) => "a flush would have more than {Int.max_value()} pages"
      Flood(flood) =>
        "more than {flood.limit.with_commas()} packets, requests and flushes are waiting at once"
      NoPrice(missing) => "tenant '{missing.tenant}' has no price"
      TooManyRows(rows) => "the invoices would have more than {rows.limit.with_commas()} rows"
      AmountTooLarge(large) =>
        "the amounts for tenant '{large.tenant}' would add up to more than {Int.max_value()} cents"
    })
  }

  io.with_stdout(add => match output {
    :statement(text) => add(text)
    :invoices(invoices) => invoices.write(add)
  }) catch e {
    return report_error(3, "the output is incomplete: {e.text()}")
  }

  0
}
