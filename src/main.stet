// Reads a callout, and prints its pages once the old parser has read them all back.
import cli
import io
import ./callout { Callout }
import ./display

type Count = Int where it >= 1

// Writes a mountain rescue callout as pager messages, one to a line.
data Options {
  callout: cli.File?,      // the callout in JSON, or else standard input
  page_bytes: Count = 80,  // how many bytes a page holds
}

Options is cli.Cli { callout as "CALLOUT" }

const refused: u8 = 1
const bad_input: u8 = 2
const output_lost: u8 = 3

fn read_callout(options: Options) -> Callout {
  Callout.parse(io.reader_or_stdin(options.callout?.path()).read_all())
}

fn main() -> u8 {
  options = cli.read<Options>("pager") catch e { return cli.report(e) }
  callout = read_callout(options) catch e { return io.report(bad_input, "pager: callout: {e}") }
  page = callout.uncut_page()
  if page.encoded().size > options.page_bytes {
    return io.report(refused, "pager: the callout doesn't fit on one page")
  }

  lines = display.checked_lines([page]) catch e { return io.report(refused, "pager: {e}") }
  io.write_stdout(lines) catch e { return io.report(output_lost, "pager: pages were lost: {e}") }
  0
}
