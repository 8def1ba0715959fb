// The command line. This is the only module that reads files or prints.
import cli
import io
import ./imposition
import ./old_module
import ./order { Order, Page, is_free_of_conflict }
import ./padding { Stock }
import ./page_list
import ./paper { Flip }
import ./plan { Plan, new_plan, old_plan }
import ./print_dialog
import ./report/comparison_table { describe_comparison }
import ./report/refusals { describe_conflict }
import ./report/sheet_table { describe_sheets }
import ./report/warnings { warnings_for_numbers }

const program_name = "booklet"

const exit_refused: u8 = 1
const exit_bad_input: u8 = 2
const exit_output_lost: u8 = 3

// Arranges a service booklet's pages on folded sheets. FILE, or - for standard input, has a line
// for each page, from cover to cover: `page TITLE`, or `facing TITLE` if it faces the page before
// it. Either word may end in a place: @left, @right, @inside-front, @inside-back or @center.
// `sheets --numbers` prints just the page numbers, to paste into a print dialog.
data Options {
  loose_center: Bool,        // allow a loose half sheet in the center, in the new version
  flip: Flip = :short_edge,  // the edge that the printer turns the paper over
  command: Command,
}

type Command =
  | sheets(file: cli.FileOrDash, SheetOptions)  // list what to print on each sheet
  | compare(file: cli.FileOrDash)               // fold both versions, and show where they differ

data SheetOptions {
  is_old: Bool,           // use the old C module in place of the new version
  is_numbers_only: Bool,  // print just the page numbers, to paste into a print dialog
}

Options is cli.Cli { flip as "--flip", command as "COMMAND" }
SheetOptions is cli.Cli { is_old as "--old", is_numbers_only as "--numbers" }

fn Options.stock(self) -> Stock {
  claim (result == :folded_only) == not @loose_center

  if @loose_center { :loose_center_allowed } else { :folded_only }
}

fn read_pages(command: Command) -> List<Page> {
  match command {
    :sheets(file, _) | :compare(file) => page_list.parse(io.reader_or_stdin(file.path()).read_all())
  }
}

// The text is for standard output, and the warnings are for standard error.
data Output { text: Text, warnings: List<Text> = [] }

fn choose_plan(order: Order, stock: Stock, flip: Flip, is_old: Bool) -> Plan {
  claim if is_old {
    last old_plan(order, flip) returned plan and result == plan
  } else {
    result == new_plan(order, stock, flip)
  }

  if is_old { old_plan(order, flip) } else { new_plan(order, stock, flip) }
}

// Fails if the numbers are withheld.
fn run_sheets(order: Order, stock: Stock, flip: Flip, sheets: SheetOptions) -> Output {
  // The table, the numbers and their warnings are all of one plan, in the version you asked for.
  claim last choose_plan(order, stock, flip, sheets.is_old) returned plan
    and if sheets.is_numbers_only {
      succeeds == print_dialog.can_be_pasted(plan.job)
        and if succeeds {
          result.text == print_dialog.line_to_paste(plan.job, order.pages.size)
            and result.warnings == warnings_for_numbers(order, plan, flip)
        }
    } else {
      succeeds and result == Output { text: describe_sheets(order, plan, flip) }
    }

  plan = choose_plan(order, stock, flip, sheets.is_old)
  if not sheets.is_numbers_only { return Output { text: describe_sheets(order, plan, flip) } }

  Output {
    text: print_dialog.line_to_paste(plan.job, order.pages.size),
    warnings: warnings_for_numbers(order, plan, flip),
  }
}

fn run_compare(order: Order, stock: Stock, flip: Flip) -> Output {
  // The comparison is of each version's sheets for this list, folded and under its own name.
  claim last old_module.impose(order.pages.size, flip) returned old_job
    and result.text == describe_comparison(
      order,
      old_job.fold(flip),
      imposition.impose(order, stock, flip).fold(flip),
    )
  claim result.warnings.is_empty()

  old_booklet = old_module.impose(order.pages.size, flip).fold(flip)
  new_booklet = imposition.impose(order, stock, flip).fold(flip)
  Output { text: describe_comparison(order, old_booklet, new_booklet) }
}

fn run(options: Options, order: Order) -> Output {
  // Each command ends just as its own function does, on your stock and for your printer.
  claim match options.command {
    :sheets(_, sheets) => if succeeds {
      last run_sheets(order, options.stock(), options.flip, sheets) returned output
        and result == output
    } else {
      run_sheets(order, options.stock(), options.flip, sheets) failed
    }
    :compare(_) => succeeds
      and last run_compare(order, options.stock(), options.flip) returned output
      and result == output
  }

  match options.command {
    :sheets(_, sheets) => run_sheets(order, options.stock(), options.flip, sheets)
    :compare(_) => run_compare(order, options.stock(), options.flip)
  }
}

// Every message of ours goes this way, since io.report and io.print_error would spell out the mark
// after a right-to-left title. It's written as it is, so it has to be safe for a terminal already.
// titles.for_print sees to that for a title, and an io.Error for a file's name.
fn print_message(message: Str) {
  // If this fails, there's nowhere left to say so.
  _ = Stderr.write("{program_name}: {message}\n")
}

// Returns the exit code, for main to return.
fn give_up(exit_code: u8, message: Str) -> u8 {
  print_message(message)
  exit_code
}

fn print_warnings(warnings: [Text]) {
  claim Stderr.write.calls.size == warnings.size
  claim every at, warning in warnings {
    Stderr.write.calls[at].args.bytes == "booklet: " + warning.bytes + "\n"
  }

  for warning in warnings { print_message(warning) }
}

fn main() -> u8 {
  // A run that succeeds has printed its report on the pages that it read, and nothing else.
  claim before run(options, order) {
    last cli.read<Options>(_, _, _, _, _) returned given
      and identical(given, options)
      and last read_pages returned pages
      and order.pages == pages
  }

  claim if result == 0 {
    last run returned output and io.printed() == output.text.bytes
  }

  // It has given its warnings too, and a run that fails has given none.
  claim print_warnings.calls.size == Int(result == 0)
  claim before print_warnings(warnings) { last run returned output and warnings == output.warnings }

  // A list that was read is refused exactly if it has a conflict, and then it gets no report.
  claim (result == exit_refused)
    == (last read_pages returned pages and not is_free_of_conflict(pages))
  claim if result == exit_refused { io.write_stdout never called }
  claim if result == exit_refused { io.printed() is some(text) and text.is_empty() }

  // Any other list that was read gets its report, unless the output is lost or the numbers are
  // withheld.
  claim (result == 0 or result == exit_output_lost)
    == (last read_pages returned pages and is_free_of_conflict(pages) and run never failed)
  claim if run failed { result == exit_bad_input and io.write_stdout never called }
  claim if result == exit_output_lost { io.write_stdout called }

  options = cli.read<Options>(program_name) catch e { return cli.report(e) }
  pages = read_pages(options.command) catch e {
    return match e {
      io.Error(reason) => give_up(exit_bad_input, "{reason}")
      page_list.BadLine(bad) =>
        give_up(exit_bad_input, "line {bad.line_number}: {bad.mistake.message}")
    }
  }

  order = Order(pages) catch refusal {
    for conflict in refusal.conflicts {
      print_message("refused: {describe_conflict(pages, conflict)}")
    }

    return exit_refused
  }

  output = run(options, order) catch obstacle {
    return give_up(exit_bad_input, "{obstacle.message}, so print from the table")
  }

  io.write_stdout(output.text) catch e {
    return give_up(exit_output_lost, "the output is incomplete: {e}")
  }

  print_warnings(output.warnings)
  0
}
