// Many writes from one stream, a line for each, such as "record A1 512.5 21.3".
import io
import ./measurement { Measurement, Reading, Thousandths }
import ./rename { Rename }
import ./words { Specimen, reason_of }
import ./write { Write }
import ./writer { Writer }

table BadLine  | message: Str {
  not_utf8     | "it isn't UTF-8"
  inner_return | "it has a carriage return between its words"
  wrong_words  | "expected record SPECIMEN STRENGTH STRETCH, correct SPECIMEN STRENGTH STRETCH [because REASON] or withdraw SPECIMEN because REASON"
  bad_rename   | "expected rename OLD NEW because REASON"
  bad_name     | "a specimen's name has to be one word of printable characters"
  bad_number   | "a number has to be 0 or more, with at most three decimal places"
  bad_reason   | "a reason has to be printable"
  unfinished   | "it has no line ending, so it may have been cut short"
}

fn parse_reading(word: Str) -> Reading? { Reading.of(try Thousandths.read(word)) }

fn parse_name(word: Str) -> Specimen { Specimen.of(word) else fail BadLine.bad_name }

fn parse_measurement(strength: Str, stretch: Str) -> Measurement {
  Measurement {
    strength: parse_reading(strength) else fail BadLine.bad_number,
    stretch: parse_reading(stretch) else fail BadLine.bad_number,
  }
}

fn parse_reason(words: [Str]) -> Text { reason_of(words) else fail BadLine.bad_reason }

spec fn has_return_between_words(line: [u8]) -> Bool {
  any at in 0..line.size {
    line[at] == '\r'
      and (any before in 0..at { not line[before].is_space() })
      and any after in at + 1..line.size { not line[after].is_space() }
  }
}

fn parse(line: [u8]) -> Write {
  claim never panics

  // What looks like two lines is never taken for one write.
  claim if succeeds { not has_return_between_words(line) }
  claim (fails BadLine.inner_return) == (line.utf8() is not none and has_return_between_words(line))

  text = line.utf8() else fail BadLine.not_utf8
  if line.trim().has('\r') { fail BadLine.inner_return }
  words = text.words().list()
  match words {
    ["record", name, strength, stretch] =>
      Write(parse_name(name), :recorded(parse_measurement(strength, stretch)))
    ["correct", name, strength, stretch] =>
      Write(parse_name(name), :corrected(parse_measurement(strength, stretch), none))
    ["correct", name, strength, stretch, "because", _, ..] => Write(
      parse_name(name),
      :corrected(parse_measurement(strength, stretch), parse_reason(words[5..])),
    )
    ["withdraw", name, "because", _, ..] =>
      Write(parse_name(name), :withdrawn(parse_reason(words[3..])))
    ["rename", old_name, new_name, "because", _, ..] =>
      :rename(Rename(parse_name(old_name), parse_name(new_name), parse_reason(words[4..])))
    ["rename", ..] => fail BadLine.bad_rename
    else => fail BadLine.wrong_words
  }
}

type Progress { line_number: Int = 0, has_refusal: Bool = false }

fn Progress.refuse(edit self, reason: Str) -> Text {
  @has_refusal = true
  "refused line {@line_number}: {reason}\n"
}

const byte_order_mark = "\u{feff}"

// Drops one byte-order mark, if the lines that come next are the first of the input. They're only
// looked at once they've ended, so a mark that arrived in pieces is whole by then.
fn Progress.without_mark(self, next_lines: [u8]) -> [u8] {
  from next_lines

  if @line_number > 0 { return next_lines }
  next_lines.strip_prefix(byte_order_mark) else next_lines
}

type Line = blank | write | bad(BadLine)

// Makes the writes in some whole lines, and returns an answer for each line that isn't blank.
fn Progress.apply_lines(edit self, edit writer: Writer, input: [u8]) -> Text {
  proved require writer.is_usable
  claim if succeeds { writer.is_usable }

  // Nothing is printed while the writes are being made.
  claim never uses Stdout

  var lines = List<Line>(), writes = List<Write>()
  for line in @without_mark(input).split('\n') {
    if line.trim().is_empty() {
      lines.push(:blank)
      continue
    }

    writes.push(parse(line) catch problem {
      lines.push(:bad(problem))
      continue
    })

    lines.push(:write)
  }

  refusals = writer.apply(writes)

  var answers = "", answered = 0
  for line in lines {
    @line_number += 1
    match line {
      :blank => {}
      :bad(problem) => answers.add(@refuse(problem.message))
      :write => {
        write = writes[answered]
        answers.add(match refusals[answered] {
          some(refusal) => @refuse(write.explain(refusal))
          none => write.acknowledgment()
        })

        answered += 1
      }
    }
  }

  answers
}

// Reads standard input to its end, and returns whether every line was accepted. The lines that have
// arrived share a sync, and are answered before it waits for more.
pub fn run(edit writer: Writer) -> Bool {
  proved require writer.is_usable

  // It prints only the answers to writes that have been made, and refusals.
  claim before io.write_stdout(text) {
    (last Progress.apply_lines returned answers and text == answers.bytes)
      or (last Progress.refuse returned answer and text == answer.bytes)
  }

  var progress = Progress {}, unfinished = List<u8>()
  while io.read_stdin_chunk() is some(chunk) {
    end = chunk.find_last('\n') else {
      unfinished.extend(chunk)
      continue
    }

    unfinished.extend(chunk[..end])
    io.write_stdout(progress.apply_lines(edit writer, unfinished))
    unfinished = copy chunk[end + 1..]
  }

  // If the sender died in the middle of 21.3, then 2 would still be a number.
  if not progress.without_mark(unfinished).trim().is_empty() {
    progress.line_number += 1
    io.write_stdout(progress.refuse(BadLine.unfinished.message))
  }

  not progress.has_refusal
}
