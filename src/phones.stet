// What the lab knows about one phone.
import ./versions { Version }

// A name has one spelling, so that "Pixel 8" and "pixel-8" can't become two models.
pub type Name = Text where is_name(it), "must be 1 to 40 lower-case letters, digits or hyphens"

fn is_name(text: Str) -> Bool {
  1 <= text.size <= 40 and text.bytes.all(byte => byte is 'a'..='z' | '0'..='9' | '-')
}

// A screen's diagonal.
pub type Inches = Decimal(2) where 0 < it < 100

// Only the version ever changes.
pub data Specs { system: Name, model: Name, screen: Inches, version: Version }

pub data Phone { specs: Specs }
