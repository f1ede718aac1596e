// Spells file names for printing, as io's own messages do, but without cutting a long one short.

// In an argument, a byte that isn't UTF-8 is this code point plus the byte.
const raw_byte_base = 0x10fe00

// Escapes what's unsafe to print, so that different names are never spelled alike. That includes a
// backslash that would pass for the start of an escape.
pub fn spell(name: Str) -> Text {
  var spelled = ""
  for c in name.replace(`\u{`, `\u{5c}u{`).replace(`\x{`, `\u{5c}x{`).chars {
    if not c.is_unsafe_to_print() {
      spelled.push_char(c)
    } else if Int(c) >= raw_byte_base {
      spelled.add("\\x\{{(Int(c) - raw_byte_base).hex(2)}}")
    } else {
      spelled.add("\\u\{{Int(c).hex(1)}}")
    }
  }

  spelled
}

test spell {
  "Göl 1.AT2"    => "Göl 1.AT2"
  `old\x\quake`  => `old\x\quake`
  "G\u{10fef6}l" => `G\x{f6}l`
  `G\x{f6}l`     => `G\u{5c}x{f6}l`
  "a\tb"         => `a\u{9}b`
  `a\u{9}b`      => `a\u{5c}u{9}b`
}

expect spell("é\t/".repeat(1000)) == `é\u{9}/`.repeat(1000)
