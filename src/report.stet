// How the commands word what they find.
import io
import system

// Why a command won't go on.
pub data Refusal { message: Text }

// Returns a name on one line and safe for a terminal, with `\xNN` for each byte that isn't.
pub fn shown(name: Str) -> Text {
  var text = ""
  for char in name.chars {
    raw = system.raw_name_bytes("{char}")
    if char == '\\'
        or char.is_unsafe_to_print()
        or Int(char) < 0x20
        or raw.size != char.utf8_size() {
      for byte in raw { text.add("\\x{Int(byte).hex(2)}") }
    } else {
      text.push_char(char)
    }
  }

  text
}

pub fn print_lines(lines: [Text]) {
  for line in lines { Console.print(line) }
}

pub fn warn(message: Str) { io.print_error("spare-drive: {message}") }

expect shown("Ålesund/log 1.txt") == "Ålesund/log 1.txt"
expect shown("a\nb\t\\") == `a\x0ab\x09\x5c`
expect shown(system.decode_file_name([0x61, 0xff, 0x1b])) == `a\xff\x1b`
