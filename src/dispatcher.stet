// Words and writes what the dispatcher is told, all of it on standard error. There are three kinds:
//
// - What the team didn't get as it was typed: an omission, a trim or a divided negation. These go
//   by `tell`, which fails if the line is lost, since the dispatcher has to pass the words on by
//   radio.
// - Any other warning. These go by `Log.line`, so losing one never changes the exit code.
// - Why the run failed. These are only worded here, and main reports each with its exit code.
//
// Where a line gives a cause, such as a missing file or a misread page, that failure words itself.
import printf
import system
import ./callout { Detail }
import ./layout { Overlong, Reason, Refusal }
import ./writer { Message, Omission }

// --- What has to be passed on ---

// Fails if a line can't be written.
pub fn tell_what_to_pass_on(message: Message) {
  claim if succeeds {
    every omission in message.omissions { report_omission(omission) returned _ }
  }

  claim if succeeds {
    every detail in message.with_divided_negation { report_division(detail) returned _ }
  }

  for omission in message.omissions { report_omission(omission) }
  for detail in message.with_divided_negation { report_division(detail) }
}

fn report_omission(omission: Omission) {
  claim if succeeds and omission.extent is :all(_) {
    any tell(line) returned _ {
      line.starts_with("omitted ") and line.ends_with(omission.detail.text)
    }
  }

  claim if succeeds and omission.extent is :after_words(count) {
    words = omission.detail.text.word_list()
    count <= words.size and any tell(line) returned _ {
      line.starts_with("trimmed ")
        and line.bytes.ends_with(
          words[..count].join(" ") + " [not sent: " + words[count..].join(" ") + "]"
        )
    }
  }

  detail = omission.detail
  match omission.extent {
    :all(reason) => tell("omitted {detail.kind.name} ({explanation(reason)}): {detail.text}")
    :after_words(count) => {
      words = detail.text.words().list()
      (sent, rest) = (words[..count].join(" "), words[count..].join(" "))
      tell("trimmed {detail.kind.name}: {sent} [not sent: {rest}]")
    }
  }
}

table explanation(reason: Reason) -> Str {
  :word_too_long => "a word is too long"
  :no_room       => "no room"
}

fn report_division(detail: Detail) {
  claim if succeeds {
    any tell(line) returned _ {
      line.starts_with("warning: a negation was cut") and line.ends_with(detail.text)
    }
  }

  tell("warning: a negation was cut in {detail.kind.name}: {detail.text}")
}

pub type Untold {}

// Unlike `io.print_error`, this fails if the line can't be written.
fn tell(line: Str) {
  claim if succeeds {
    any Stderr.write(bytes) returned answer {
      answer is :done and bytes == printf.replace_control_chars(line).bytes + ['\n']
    }
  }

  if Stderr.write("{printf.replace_control_chars(line)}\n") is not :done { fail Untold {} }
}

// --- Other warnings ---

pub fn warn_about_pages(message: Message) {
  if message.lacks_flag {
    Log.line("warning: no part has room to say that something is missing")
  }

  if message.is_over_limit {
    Log.line("warning: the coordinates and hazards took {message.pages.size} parts")
  }

  if message.overlong is some(Overlong { field, excess }) {
    text = quoted(field.text)
    Log.line("warning: {text} leaves no room for a part number. Bytes to remove: {excess}")
  }
}

pub fn warn_of_regional_trouble(cause: LogLine) {
  Log.line("warning: no abbreviations were used: {cause}")
}

pub fn warn_of_local_trouble(cause: LogLine) {
  Log.line("warning: no abbreviations were used: {cause} (the local table)")
}

pub fn warn_of_no_rows(language: Str) {
  Log.line("warning: there are no abbreviations for {language}")
}

// The dispatcher's words in double quotes, as an omission shows them. A log's own quoting would
// escape their quotes and backslashes, and cut them short.
fn quoted(text: Str) -> LogLine {
  system.unquoted_line("\"{printf.replace_control_chars(text)}\"")
}

// --- Why the run failed ---

pub fn bad_callout_line(cause: LogLine) -> LogLine { "pager: callout: {cause}" }

pub fn refusal_line(refusal: Refusal) -> LogLine {
  match refusal {
    :heading_too_long(excess) =>
      "pager: the incident number and meeting point overfill a part. Bytes to remove: {excess}"
    :essential_too_long(Overlong { field, excess }) => {
      text = quoted(field.text)
      "pager: {text} overfills a part, together with the meeting point. Bytes to remove: {excess}"
    }
  }
}

pub fn misread_line(cause: LogLine) -> LogLine { "pager: {cause}" }

pub fn lost_pages_line(cause: LogLine) -> LogLine { "pager: pages were lost: {cause}" }
