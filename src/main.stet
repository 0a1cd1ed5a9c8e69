// Reads a callout, and prints its pages once the old parser has read them all back.
import cli
import io
import ./callout { Callout }
import ./dispatcher
import ./display
import ./glossary { Tables }
import ./layout { Count, Limits }
import ./table_file { Entry }
import ./writer

// Writes a mountain rescue callout as pager messages, one to a line.
data Options {
  callout: cli.File?,  // the callout in JSON, or else standard input
  abbreviations: cli.File?,  // the region's abbreviations, in CSV
  local_abbreviations: cli.File?,  // the team's own abbreviations, which override the region's
  language: Text?,  // the recipient's language
  page_bytes: Count = 80,  // how many bytes a page holds
  max_parts: Count?,  // omit the details that don't fit in this many parts
  trim: Bool,  // send the first clauses of a detail that doesn't fit, and flag what's missing
}
  where local_abbreviations is none or language is not none,
    "--local-abbreviations needs --language",
    local_abbreviations is not none or (abbreviations is none) == (language is none),
    "--abbreviations and --language go together"

Options is cli.Cli { callout as "CALLOUT" }

const refused: u8 = 1
const bad_input: u8 = 2
const output_lost: u8 = 3
const reports_lost: u8 = 4

fn read_callout(options: Options) -> Callout {
  claim if succeeds {
    any io.Reader.read_all(_, _) returned source { result == Callout.parse(source) }
  }

  Callout.parse(io.reader_or_stdin(options.callout?.path()).read_all())
}

fn read_table(file: cli.File?, language: Str) -> List<Entry> {
  claim if file is none { succeeds and result.is_empty() }
  claim if succeeds and file is some(named) {
    any io.read_text(path, _) returned source {
      identical(path, named.path()) and result == table_file.entries_in(source, language)
    }
  }

  given = file else return []
  table_file.entries_in(io.read_text(given.path()), language)
}

// No trouble with a table is a reason to hold a callout back. But a damaged row may hide a second
// meaning, or a phrase that the team overrides, so trouble with one table rules out both.
fn read_abbreviations(options: Options) -> Tables {
  claim if io.read_text failed _ or table_file.entries_in failed _ { result == Tables {} }
  claim if options.local_abbreviations is none { result.local.is_empty() }

  // Otherwise each table comes from its own option.
  claim if options.language is some(wanted) {
    read_table failed _
      or ((any read_table(file, named) returned rows {
        file == options.abbreviations and named == wanted and rows == result.regional
      })
        and (any read_table(file, named) returned rows {
          file == options.local_abbreviations and named == wanted and rows == result.local
        }))
  }

  language = options.language else return Tables {}
  regional = read_table(options.abbreviations, language) catch e {
    dispatcher.warn_of_regional_trouble("{e}")
    return Tables {}
  }

  local = read_table(options.local_abbreviations, language) catch e {
    dispatcher.warn_of_local_trouble("{e}")
    return Tables {}
  }

  if regional.is_empty() and local.is_empty() { dispatcher.warn_of_no_rows(language) }

  Tables { regional, local }
}

fn main() -> u8 {
  // The pages are written for the callout, the table and the limits that were given.
  claim before writer.write(from, entries, within_limits, trims) {
    any cli.read<Options>(_, _, _, _, _) returned asked {
      (any read_callout(source) returned given { source == asked and given == from })
        and (any read_abbreviations(source) returned given { source == asked and given == entries })
        and within_limits.page_bytes == asked.page_bytes
        and within_limits.max_parts == asked.max_parts
        and trims == asked.trim
    }
  }

  claim before display.checked_lines(_, page_bytes) {
    any writer.write(_, _, within_limits, _) returned _ { page_bytes == within_limits.page_bytes }
  }

  // What's printed is the callout's pages, and only after the old parser has read them all back.
  claim before io.write_stdout(bytes) {
    any read_callout(_) returned given {
      any writer.write(from, _, _, _) returned written {
        any display.checked_lines(pages, _) returned checked {
          from == given and pages == written.pages and bytes == checked.bytes
        }
      }
    }
  }

  claim io.write_stdout.calls.size <= 1

  // Apart from help, it ends with 0 only if the pages were printed and the dispatcher was told.
  claim if result == 0 { cli.read failed _ or io.write_stdout returned _ }
  claim if result == 0 {
    after writer.write(_, _, _, _) returned written {
      dispatcher.tell_what_to_pass_on(written) returned _
    }
  }

  // Nor does it end with 0 if a report was lost on its way.
  claim if result == 0 {
    cli.read failed _ or every Stderr.write(_) returned answer { answer is :done }
  }

  // Any other exit code says which step failed.
  claim result == 0
    or cli.read failed _
    or (result == 1 and (writer.write failed _ or display.checked_lines failed _))
    or (result == 2 and read_callout failed _)
    or (result == 3 and io.write_stdout failed _)
    or (result == 4 and io.write_stdout returned _ and dispatcher.tell_what_to_pass_on failed _)

  claim never uses Stdout except [io.write_stdout, cli.read, cli.report]

  options = cli.read<Options>("pager") catch e { return cli.report(e) }
  callout = read_callout(options) catch e {
    return io.report(bad_input, dispatcher.bad_callout_line("{e}"))
  }

  abbreviations = read_abbreviations(options)
  limits = Limits { page_bytes: options.page_bytes, max_parts: options.max_parts }
  message = writer.write(callout, abbreviations, limits, options.trim) catch e {
    return io.report(refused, dispatcher.refusal_line(e))
  }

  lines = display.checked_lines(message.pages, limits.page_bytes) catch e {
    return io.report(refused, dispatcher.misread_line("{e}"))
  }

  io.write_stdout(lines) catch e {
    return io.report(output_lost, dispatcher.lost_pages_line("{e}"))
  }

  dispatcher.tell_what_to_pass_on(message) catch _ { return reports_lost }
  dispatcher.warn_about_pages(message)
  0
}
