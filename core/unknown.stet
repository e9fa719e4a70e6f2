// Reports the symbols that aren't in the table, for transcriptions and entries alike.

// The offset counts bytes from the start of the transcription or entry.
pub data UnknownSymbol { symbol: Text, offset: Size }

pub UnknownSymbol is Shown {
  fn text(self) -> Text {
    // The code points tell look-alikes apart, such as g and ɡ, and reveal invisible characters.
    codes = @symbol.char_list().map(char => "U+{Int(char).hex(4).upper_ascii()}")
    "“{@symbol}” ({codes.join(" ")})"
  }
}

// The message for a text that has these.
pub fn not_in_table(found: [UnknownSymbol], with_offsets: Bool) -> Text {
  items = found.map(one => if with_offsets { "{one} at byte {one.offset}" } else { one.text() })
  "not in the table: {items.join(", ")}"
}
