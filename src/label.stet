// A label names a language, a script, a region and a screen size, and may leave out any of them. On
// a variant it says what the variant needs. As a preference it says what the caller can take.

must only panic explicitly

// A code holds its letters in ASCII from the top byte down, so codes sort alphabetically. A part
// that's left out is 0. So is the last byte of a language's code, where a record keeps its kind.
pub type Label {
  internal language: u32 = 0,
  internal script: Script = 0,
  internal region: Region = 0,
  internal width: u16 = 0,
  internal height: u16 = 0,
} where language % 256 == 0

pub Label is Equal, Ordered

// A script's code with only the low five bits of each letter, which number them from 1 to 26.
pub type Script = u32 where it < 1 << 20

// The regions 000 to 999 and then AA to ZZ, numbered from 1 to 1,676. Only a forged image has a
// higher number. That doesn't print as any region that parses to it, so `mount` refuses it.
pub type Region = u16 where it < 1 << 12

const first_digit_region = 1
const first_letter_region = first_digit_region + 1000

pub type Pixels = Int where 1 <= it <= 65_535

pub data BadLabel { text: Text }

BadLabel is Shown {
  fn text(self) -> Text {
    "\"{@text}\" isn't a label, such as fr, pt-BR, sr-Latn@320x240, *-Cyrl, *@128x64 or *, "
      + "or was stated as a region and isn't one, such as CH or 419"
  }
}

// The label `*`, which leaves out every part.
pub fn Label.neutral() -> Label { Label {} }

// Reads LANGUAGE[-SCRIPT][-REGION][@WIDTHxHEIGHT] in either case, where the language may be `*`.
pub fn Label.parse(text: Str) -> Label fails BadLabel {
  claim succeeds == is_label(text.lower_ascii())

  parse_lower_case(text.lower_ascii()) else fail BadLabel { text }
}

// Reads a region by itself, in either case.
pub fn region_named(text: Str) -> Region fails BadLabel {
  claim succeeds == is_region(text.lower_ascii())
  claim if succeeds { result != 0 }

  parse_region(text.lower_ascii()) else fail BadLabel { text }
}

// Whether a text in lower case is a label.
pub spec fn is_label(text: [u8]) -> Bool {
  opaque

  (locale, screen) = text.cut('@')
  (language, rest) = locale.cut('-')
  (language == "*" or (2 <= language.size <= 3 and are_letters(language)))
    and (if rest is some(parts) {
      match parts.cut('-') {
        (script, some(region)) => is_script(script) and is_region(region)
        (part, none) => is_script(part) or is_region(part)
      }
    })
    and if screen is some(size) {
      size.cut('x') is (width, some(height)) and is_side(width) and is_side(height)
    }
}

spec fn is_script(text: [u8]) -> Bool { text.size == 4 and are_letters(text) }

// Whether a text in lower case is a region.
pub spec fn is_region(text: [u8]) -> Bool {
  (text.size == 2 and are_letters(text))
    or (text.size == 3 and every byte in text { '0' <= byte <= '9' })
}

spec fn are_letters(text: [u8]) -> Bool {
  every byte in text { 'a' <= byte <= 'z' }
}

spec fn is_side(digits: [u8]) -> Bool {
  digits.parse_digits(10) is some(pixels) and 1 <= pixels <= 65_535
}

fn parse_lower_case(text: Str) -> Label? {
  (locale, screen) = text.cut('@')
  (language, rest) = locale.cut('-')
  var label = Label {}
  if language != "*" { label.language = try parse_code(language, 2, 3) }
  if rest is some(parts) {
    (first, second) = parts.cut('-')
    if second is none and first.size != 4 {
      label.region = try parse_region(first)
    } else {
      label.script = script_of_code(try parse_code(first, 4, 4))
      if second is some(region) { label.region = try parse_region(region) }
    }
  }

  if screen is some(size) {
    (width, height) = size.cut('x')
    label.width = try parse_pixels(width)
    label.height = try parse_pixels(try height)
  }

  label
}

fn parse_code(letters: [u8], shortest: Int, longest: Int) -> u32? {
  require longest <= 4
  claim if longest < 4 and result is some(code) { code % 256 == 0 }

  if not shortest <= letters.size <= longest { return none }
  if not letters.all(letter => letter is 'a'..='z') { return none }
  var padded = [u8(0); 4]
  padded[..letters.size].copy_from(letters)
  padded.load_be32(0)
}

pub fn script_of_code(code: u32) -> Script {
  ((code >> 9) & (31 << 15)) | ((code >> 6) & (31 << 10)) | ((code >> 3) & (31 << 5)) | (code & 31)
}

pub fn code_of_script(script: Script) -> u32 {
  claim script_of_code(result) == script

  if script == 0 { return 0 }
  0x6060_6060
    | ((script & (31 << 15)) << 9)
    | ((script & (31 << 10)) << 6)
    | ((script & (31 << 5)) << 3)
    | (script & 31)
}

// Reads a region in lower case.
fn parse_region(text: [u8]) -> Region? {
  claim (result is not none) == is_region(text), result != 0

  match text {
    ['0'..='9', '0'..='9', '0'..='9'] => u16(
      first_digit_region + 100 * Int(text[0] - '0') + 10 * Int(text[1] - '0') + Int(text[2] - '0')
    )
    ['a'..='z', 'a'..='z'] =>
      u16(first_letter_region + 26 * Int(text[0] - 'a') + Int(text[1] - 'a'))
    else => none
  }
}

fn region_text(region: Region) -> Text {
  number = Int(region) - first_letter_region
  if number < 0 { return (Int(region) - first_digit_region).zero_pad(3) }
  [number / 26, number % 26].map(letter => u8('A') + u8(letter)).utf8_lossy()
}

fn parse_pixels(digits: Str) -> u16? { u16(try Pixels.of(try digits.parse_digits(10))) }

fn code_letters(code: u32) -> List<u8> { code.be_bytes().filter(letter => letter != 0) }

Label is Shown {
  fn text(self) -> Text {
    var text: Text = if @language == 0 { "*" } else { code_letters(@language).utf8_lossy() }
    script = code_letters(code_of_script(@script))
    if not script.is_empty() {
      text.add("-{script[..1].upper_ascii().utf8_lossy()}{script[1..].utf8_lossy()}")
    }

    if @region != 0 { text.add("-{region_text(@region)}") }
    if @width != 0 { text.add("@{@width}x{@height}") }
    text
  }
}
