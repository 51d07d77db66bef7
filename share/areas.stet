// Postal areas, and how much mail a job may have for them.

pub const max_areas = 2_000

pub type Pieces = Int where 1 <= it <= 1_000_000, "Enter from 1 to 1,000,000 pieces."

// An area as someone typed it.
pub type AreaText = Text where is_area(it), "Enter an area of up to 10 letters and digits."

// Mail is only pooled if its areas match, so each is saved in this one spelling.
pub fn area_code(text: Str) -> Text { text.trim().replace(" ", "").replace("-", "").upper_ascii() }

pub fn is_area(text: Str) -> Bool {
  code = area_code(text)
  1 <= code.size <= 10 and code.bytes.all(c => c is 'A'..='Z' | '0'..='9')
}

expect area_code(" sw1-a 2") == "SW1A2" and area_code("021") == "021"
expect is_area(each("941", "k1a", "94107-1234"))
expect not is_area(each("", " - ", "94.1", "é1", "12345678901"))

// What a mailing takes an area to be.
pub table AreaKind | label: Str    | wanted: Str {
  as_written       | "As written"  | "up to 10 letters and digits"
  zip3             | "3-digit ZIP" | "3, 5 or 9 digits"
  zip5             | "5-digit ZIP" | "5 or 9 digits"
}

// `code` is an area as it's saved, without spaces and hyphens.
pub fn AreaKind.takes(self, code: Str) -> Bool {
  spec is_digits = every c in code.bytes { '0' <= c <= '9' }
  claim result == match self {
    :as_written => true
    :zip3 => is_digits and code.size is 3 | 5 | 9
    :zip5 => is_digits and code.size is 5 | 9
  }

  if self is :as_written { return true }
  (code.size is 5 | 9 or (code.size == 3 and self is :zip3)) and code.bytes.all(c => c.is_digit())
}

// The area that pieces for `code` count under.
pub fn AreaKind.area_of(self, code: Str) -> Str {
  claim if self is :as_written { result == code }
  claim if self is :zip3 and @takes(code) { result.bytes == code.bytes[..3] }
  claim if self is :zip5 and @takes(code) { result.bytes == code.bytes[..5] }

  match self {
    :as_written => code
    :zip3 => code.first_bytes(3)
    :zip5 => code.first_bytes(5)
  }
}

expect AreaKind.zip3.takes(each("021", "94107", "941071234"))
expect not AreaKind.zip3.takes(each("", "21", "2134", "941071", "21341234", "9410712345", "K1A"))
expect AreaKind.zip5.takes(each("94107", "941071234"))
expect not AreaKind.zip5.takes(each("941", "2134", "9410A", "94107123A"))
