// roundness FILE --tolerance T [--filter N] [--limit L] [--decimals D]
import cli
import io
import ./gaussian { Cutoff }
import ./inspection { Inspection, inspect, meets }
import ./lengths { Limit, Tolerance }
import ./readings { parse }
import ./report
import ./shortening { Decimals, shorten }

// Finds the thinnest ring that holds a part's measured points. Each line of FILE has an angle in
// degrees and a radius. Exits with 0 if the result is certified, 1 if it isn't, 2 for bad input,
// 3 if the angles are too few, too sparse or too poorly spread, 4 if the report can't be written,
// and 5 if the part is over the limit.
data Options {
  file: cli.FileOrDash,  // the measurements, or - for standard input
  tolerance: Tolerance,  // how near a circle a contact is, in the radii's unit
  filter: Cutoff?,  // add a zone that's filtered at N undulations per revolution, from 5 to 5000
  limit: Limit?,  // the widest gap that passes, in the radii's unit
  decimals: Decimals?,  // print the results with at most D decimal places
}

Options is cli.Cli {
  file as "FILE"
  tolerance as "-t --tolerance T"
  filter as "--filter N"
  limit as "--limit L"
  decimals as "--decimals D"
}

table Exit      | code: u8 {
  certified     | 0
  not_certified | 1
  bad_input     | 2
  refused       | 3
  output_lost   | 4
  over_limit    | 5
}

fn main() -> u8 {
  // All of the input is parsed, and all of its readings are inspected, with the user's options.
  claim before parse(bytes) {
    any io.Reader.read_all(_, _) returned all { bytes == all }
  }

  claim before inspect(given, tolerance, cutoff, limit) {
    any parse(_) returned parsed { identical(given, parsed) }
      and any cli.read<Options>(_, _, _, _, _) returned asked {
        identical(tolerance, asked.tolerance)
          and cutoff == asked.filter
          and identical(limit, asked.limit)
      }
  }

  // The only report is of that inspection, with the user's decimal places, so there's none after a
  // refusal.
  claim before shorten(full, decimals, tolerance) {
    any inspect(_, _, _, _) returned answer { identical(full, answer) }
      and any cli.read<Options>(_, _, _, _, _) returned asked {
        decimals == asked.decimals and identical(tolerance, asked.tolerance)
      }
  }

  claim before report.describe(described, given) {
    any inspect(inspected, _, _, _) returned _ { identical(given, inspected) }
      and any shorten(_, _, _) returned printed { identical(described, printed) }
  }

  claim before io.write_stdout(bytes) {
    any report.describe(_, _) returned text { bytes == text.bytes }
  }

  claim never uses Stdout except [cli.read, cli.report, io.write_stdout]

  // Once the command line is accepted, exit code 0 means that the report was written, and that its
  // last zone is certified as it's printed, and within any limit with all of its digits.
  claim if result == 0 {
    cli.read<Options> failed _
      or (io.write_stdout returned _
        and any shorten(_, _, _) returned printed { printed.last().certificate is not none }
        and any inspect(_, _, _, limit) returned answer {
          if limit is some(given) { meets(answer.last(), given) }
        })
  }

  // A written report exits with 5 just if the part is over the limit, whatever its decimal places.
  claim not (io.write_stdout returned _) or any inspect(_, _, _, limit) returned answer {
    (result == 5) == (limit is some(given) and not meets(answer.last(), given))
  }

  // A refusal is explained, and has its own exit code.
  claim inspect never failed or (result == 3 and report.explain called and io.print_error called)

  options = cli.read<Options>("roundness") catch e { return cli.report(e) }
  input = io.reader_or_stdin(options.file.path()).read_all() catch e {
    return io.report(Exit.bad_input.code, "roundness: {e}")
  }

  readings = parse(input) catch e {
    return io.report(Exit.bad_input.code, "roundness: line {e.line}: {e.problem.message}")
  }

  found = inspect(readings, options.tolerance, options.filter, options.limit) catch refusal {
    io.print_error("roundness: refused: {report.explain(refusal, readings)}")
    return Exit.refused.code
  }

  shown = shorten(found, options.decimals, options.tolerance)
  io.write_stdout(report.describe(shown, readings)) catch e {
    return io.report(Exit.output_lost.code, "roundness: the report is incomplete: {e}")
  }

  outcome(shown).code
}

fn outcome(found: Inspection) -> Exit {
  if found.verdict is some(verdict) and not verdict.is_within { return :over_limit }
  if found.last().certificate is none { :not_certified } else { :certified }
}
