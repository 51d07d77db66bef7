// Postal areas, and how much mail a job may have for them.

pub const max_areas = 2_000

pub type Pieces = Int where 1 <= it <= 1_000_000, "Enter from 1 to 1,000,000 pieces."

// An area as someone typed it.
pub type AreaText = Text where is_area(it), "Enter an area of up to 10 letters and digits."

// Mail is only pooled if its areas match, so each is saved in this one spelling.
pub fn area_code(text: Str) -> Text { text.trim().replace(" ", "").replace("-", "").upper_ascii() }

pub fn is_area(text: Str) -> Bool {
  code = area_code(text)
  1 <= code.size <= 10 and code.bytes.all(c => c is 'A'..='Z' | '0'..='9')
}

expect area_code(" sw1-a 2") == "SW1A2" and area_code("021") == "021"
expect is_area(each("941", "k1a", "94107-1234"))
expect not is_area(each("", " - ", "94.1", "é1", "12345678901"))
