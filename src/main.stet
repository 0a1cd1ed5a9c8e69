// Reads a callout, and prints its pages once the old parser has read them all back.
import cli
import io
import ./callout { Callout }
import ./display
import ./glossary { Entry }
import ./layout { Count, Limits, Reason }
import ./writer { Omission }

// Writes a mountain rescue callout as pager messages, one to a line.
data Options {
  callout: cli.File?,        // the callout in JSON, or else standard input
  abbreviations: cli.File?,  // the team's abbreviations, in CSV
  language: Text?,           // the recipient's language
  page_bytes: Count = 80,    // how many bytes a page holds
  max_parts: Count?,         // omit the details that don't fit in this many parts
} where (abbreviations is none) == (language is none), "--abbreviations and --language go together"

Options is cli.Cli { callout as "CALLOUT" }

const refused: u8 = 1
const bad_input: u8 = 2
const output_lost: u8 = 3

fn read_callout(options: Options) -> Callout {
  claim if succeeds {
    any io.Reader.read_all(_, _) returned source { result == Callout.parse(source) }
  }

  Callout.parse(io.reader_or_stdin(options.callout?.path()).read_all())
}

// A language that the team has no abbreviations for is no reason to hold a callout back.
fn read_abbreviations(options: Options) -> List<Entry> {
  (some(file), some(language)) = (options.abbreviations, options.language) else return []
  entries = glossary.entries_in(io.read_text(file.path()), language)
  if entries.is_empty() {
    Log.line("warning: there are no abbreviations for {language}")
  }

  entries
}

table explanation(reason: Reason) -> Str {
  :word_too_long     => "a word is too long"
  :negation_too_long => "a negation is too long"
  :no_room           => "no room"
}

fn report_omission(omission: Omission) {
  detail = omission.detail
  io.print_error("omitted {detail.kind.name} ({explanation(omission.reason)}): {detail.text}")
}

fn main() -> u8 {
  // What's printed is the callout's pages, and only after the old parser has read them all back.
  claim before io.write_stdout(bytes) {
    any read_callout(_) returned given {
      any writer.write(from, _, _) returned written {
        any display.checked_lines(pages, _) returned checked {
          from == given and pages == written.pages and bytes == checked.bytes
        }
      }
    }
  }

  claim never uses Stdout except [io.write_stdout, cli.read, cli.report]

  options = cli.read<Options>("pager") catch e { return cli.report(e) }
  callout = read_callout(options) catch e { return io.report(bad_input, "pager: callout: {e}") }
  abbreviations = read_abbreviations(options) catch e {
    return io.report(bad_input, "pager: abbreviations: {e}")
  }

  limits = Limits { page_bytes: options.page_bytes, max_parts: options.max_parts }
  message = writer.write(callout, abbreviations, limits) catch e {
    return io.report(refused, "pager: {e}")
  }

  lines = display.checked_lines(message.pages, limits.page_bytes) catch e {
    return io.report(refused, "pager: {e}")
  }

  io.write_stdout(lines) catch e { return io.report(output_lost, "pager: pages were lost: {e}") }

  for omission in message.omissions { report_omission(omission) }
  for detail in message.with_divided_negation {
    io.print_error("warning: a negation was cut in {detail.kind.name}: {detail.text}")
  }

  if limits.max_parts is some(max_parts) and message.pages.size > max_parts {
    Log.line("warning: the coordinates and hazards took {message.pages.size} parts")
  }

  0
}
