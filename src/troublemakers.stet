// The built-in table of characters that can't be seen, or can't be shown safely.

// `warning` finishes a sentence that begins with the character's name.
pub table Effect  | warning: Str {
  line_end        | "ends the line"
  carriage_return | "is how Windows begins a line ending, and it often stays behind when lines are split"
  tab             | "looks like spaces, but doesn't equal them"
  null            | "ends a string in C, so some programs never see what follows it"
  escape          | "begins a command to the terminal, which could recolor, move or hide text"
  control         | "is a command for a device, and isn't meant to be seen"
  high_control    | "is a command for a device, and often comes from reading Windows-1252 as Latin-1"
  separator       | "ends a line in some programs and not in others"
  space           | "looks like an ordinary space, but doesn't equal one"
  blank           | "looks like a space or like nothing, but isn't whitespace, so trimming leaves it"
  invisible       | "can't be seen, but still makes two strings differ"
  soft_hyphen     | "is only seen where a line breaks, but still makes two strings differ"
  joiner          | "can't be seen, and changes how letters or emoji connect"
  selector        | "can't be seen, and asks for another look for the character before it"
  tag             | "can't be seen, and belongs only in a few flags, so it may be hiding a message"
  byte_order      | "can't be seen, and some editors put it at the start of a file"
  direction       | "can't be seen, and can change the order in which the text near it is shown"
  override        | "forces the direction of the text after it, so what you read may not be what's stored"
  replacement     | "is what a decoder writes for bytes that it can't read, so the text was damaged earlier"
  object          | "holds the place of a picture or an attachment that's no longer there"
}

// `label` is the character's stand-in. It has to fit above the character's bytes, so it has at most
// four letters below U+0800, and six from there on.
pub data Entry { label: Text, name: Text, effect: Effect }

fn entry(label: Str, name: Str, effect: Effect) -> Entry { Entry { label, name, effect } }

pub table find(char: Char) -> Entry? {
  '\0'                                      => entry("NUL", "null", :null)
  '\x07'                                    => entry("BEL", "bell", :control)
  '\x08'                                    => entry("BS", "backspace", :control)
  '\t'                                      => entry("TAB", "tab", :tab)
  '\n'                                      => entry("LF", "line feed", :line_end)
  '\x0b'                                    => entry("VT", "vertical tab", :separator)
  '\x0c'                                    => entry("FF", "form feed", :separator)
  '\r'                                      => entry("CR", "carriage return", :carriage_return)
  '\x1b'                                    => entry("ESC", "escape", :escape)
  '\x01'..='\x1f'                           => entry("^{Char(u32(char) + 0x40)}", "control character", :control)
  '\x7f'                                    => entry("DEL", "delete", :control)
  '\u{85}'                                  => entry("NEL", "next-line control", :separator)
  '\u{9b}'                                  => entry("CSI", "control sequence introducer", :escape)
  '\u{80}'..='\u{9f}'                       => entry("C1", "C1 control", :high_control)

  '\u{a0}'                                  => entry("NBSP", "no-break space", :space)
  '\u{1680}'                                => entry("OGHAM", "Ogham space mark", :space)
  '\u{2000}' or '\u{2002}'                  => entry("ENSP", "en space", :space)
  '\u{2001}' or '\u{2003}'                  => entry("EMSP", "em space", :space)
  '\u{2004}'..='\u{2006}'                   => entry("NARROW", "narrow space", :space)
  '\u{2007}'                                => entry("FIGSP", "figure space", :space)
  '\u{2008}'                                => entry("PUNCSP", "punctuation space", :space)
  '\u{2009}'                                => entry("THINSP", "thin space", :space)
  '\u{200a}'                                => entry("HAIRSP", "hair space", :space)
  '\u{202f}'                                => entry("NNBSP", "narrow no-break space", :space)
  '\u{205f}'                                => entry("MMSP", "medium mathematical space", :space)
  '\u{3000}'                                => entry("IDSP", "ideographic space", :space)
  '\u{2028}'                                => entry("LSEP", "line separator", :separator)
  '\u{2029}'                                => entry("PSEP", "paragraph separator", :separator)
  '\u{2800}'                                => entry("BLANK", "blank braille pattern", :blank)
  '\u{115f}' or '\u{1160}' or '\u{3164}' or '\u{ffa0}' => entry("FILLER", "Hangul filler", :blank)
  '\u{1d159}'                               => entry("BLANK", "null notehead", :blank)
  '\u{13441}' or '\u{13442}'                => entry("BLANK", "blank hieroglyph", :blank)

  '\u{ad}'                                  => entry("SHY", "soft hyphen", :soft_hyphen)
  '\u{34f}'                                 => entry("CGJ", "combining grapheme joiner", :invisible)
  '\u{180e}'                                => entry("MVS", "Mongolian vowel separator", :invisible)
  '\u{200b}'                                => entry("ZWSP", "zero-width space", :invisible)
  '\u{200c}'                                => entry("ZWNJ", "zero-width non-joiner", :joiner)
  '\u{200d}'                                => entry("ZWJ", "zero-width joiner", :joiner)
  '\u{2060}'                                => entry("WJ", "word joiner", :invisible)
  '\u{2061}'..='\u{2064}'                   => entry("MATHOP", "invisible mathematical operator", :invisible)
  '\u{fe0e}'                                => entry("VS15", "text-style selector", :selector)
  '\u{fe0f}'                                => entry("VS16", "emoji-style selector", :selector)
  '\u{fe00}'..='\u{fe0d}' or '\u{e0100}'..='\u{e01ef}' => entry("VS", "variation selector", :selector)
  '\u{feff}'                                => entry("BOM", "byte order mark", :byte_order)
  '\u{e0021}'..='\u{e007e}'                 => entry("tag {Char(u32(char) - 0xe_0000)}", "tag character", :tag)
  '\u{e0001}' or '\u{e0020}' or '\u{e007f}' => entry("tag", "tag character", :tag)

  '\u{2d7f}'                                => entry("JOINER", "Tifinagh consonant joiner", :joiner)
  '\u{1107f}'                               => entry("JOINER", "Brahmi number joiner", :joiner)
  '\u{13440}'                               => entry("MIRROR", "hieroglyph mirroring sign", :selector)
  '\u{16fe4}'                               => entry("FILLER", "Khitan filler", :invisible)
  '\u{1bc9d}'                               => entry("THICK", "Duployan thick letter selector", :selector)
  '\u{16f8f}'..='\u{16f92}'                 => entry("TONE", "Miao tone position", :selector)
  '\u{1da9b}'..='\u{1da9f}'                 => entry("FILL", "SignWriting fill modifier", :selector)
  '\u{1daa1}'..='\u{1daaf}'                 => entry("ROTATE", "SignWriting rotation modifier", :selector)

  '\u{61c}'                                 => entry("ALM", "Arabic letter mark", :direction)
  '\u{200e}'                                => entry("LRM", "left-to-right mark", :direction)
  '\u{200f}'                                => entry("RLM", "right-to-left mark", :direction)
  '\u{202a}'                                => entry("LRE", "left-to-right embedding", :direction)
  '\u{202b}'                                => entry("RLE", "right-to-left embedding", :direction)
  '\u{202c}'                                => entry("PDF", "end of an embedding or override", :direction)
  '\u{202d}'                                => entry("LRO", "left-to-right override", :override)
  '\u{202e}'                                => entry("RLO", "right-to-left override", :override)
  '\u{2066}'                                => entry("LRI", "left-to-right isolate", :direction)
  '\u{2067}'                                => entry("RLI", "right-to-left isolate", :direction)
  '\u{2068}'                                => entry("FSI", "first-strong isolate", :direction)
  '\u{2069}'                                => entry("PDI", "end of an isolate", :direction)

  '\u{fffc}'                                => entry("OBJ", "object replacement character", :object)
  '\u{fffd}'                                => entry("REPL", "replacement character", :replacement)
  else                                      => none
}

expect find('\u{200b}')?.name == "zero-width space"
expect find('\x01')?.label == "^A"
expect find('\u{e0041}')?.label == "tag A"
expect find('a') is none
