// Reads the two files that the command line names.
import cli
import io
import ./failure { bad_input }
import ./plans { Plan }
import ./records
import ./roster { Visitor }
import ./sheet { InvalidRow }

fn read_bytes(file: cli.FileOrDash) -> List<u8> {
  io.reader_or_stdin(file.path()).read_all() catch e { fail bad_input("{e}") }
}

pub fn read_visitors(file: cli.FileOrDash) -> List<Visitor> {
  bytes = read_bytes(file)
  text = bytes.utf8() else fail bad_input("the records aren't UTF-8")
  records.parse(text) catch e { fail bad_input("{e}") }
}

// Unlike those about the records, these messages name their file.
pub fn read_plans(file: cli.FileOrDash, visitors: [Visitor]) -> List<Plan> {
  claim if succeeds {
    every row in result { row.visitor < visitors.size }
  }

  name = file.file()?.text() else "standard input"
  bytes = read_bytes(file)
  plans.parse(decode_rows(bytes), visitors) catch e { fail bad_input("{name}: {e}") }
}

fn decode_rows(bytes: [u8]) -> Str {
  bytes.utf8() else {
    at = bytes.find_invalid_utf8() else panic("they aren't UTF-8")
    fail InvalidRow {
      line: bytes[..at].count(byte => byte == '\n') + 1,
      reason: "the row isn't UTF-8",
    }
  }
}
