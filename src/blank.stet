// Text that looks blank. The saved types can't rule it out, since an early release saved some,
// which has to open and be corrected.
import unicode
import ../share/wording { Wording }

pub fn looks_blank(text: Str) -> Bool {
  text.chars.all(
    char => char.is_space()
      or unicode.category(char) is :control
      or unicode.is_default_ignorable(char)
  )
}

pub fn has_blank_part(wording: Wording) -> Bool {
  looks_blank(wording.title) or looks_blank(wording.body)
}
