// Dates, times, prices and phone numbers are the same in both languages, so a figure that's in only
// one is usually a slip. It may also just be spelled out, so this warns and never refuses.
import icons { Icon }
import messages

table Say                     | text: Literal? {
  differ                      | `The figures don't match.`
  only_welsh(figures: Text)   | `Only in the Welsh: {figures}.`
  only_english(figures: Text) | `Only in the English: {figures}.`
}

Say is translated

pub view FigureCheck(welsh: Str, english: Str) {
  live only_welsh = only_in(welsh, english)
  live only_english = only_in(english, welsh)

  if not (@only_welsh.is_empty() and @only_english.is_empty()) {
    <p class="alert warning figures">
      <Icon name={icons.triangle_alert}/>
      <span>
        <strong>{say(:differ)}</strong>
        if not @only_welsh.is_empty() { " {say(:only_welsh(@only_welsh.join(", ")))}" }
        if not @only_english.is_empty() { " {say(:only_english(@only_english.join(", ")))}" }
      </span>
    </p>
  }
}

fn only_in(text: Str, other: Str) -> List<Text> {
  others = figures_in(other)
  var missing = List<Text>()
  for figure in figures_in(text) {
    if not others.has(figure) and not missing.has(figure) { missing.push(figure) }
  }

  missing
}

// A point or a colon between digits is part of the figure, and a thousands comma is left out.
fn figures_in(text: Str) -> List<Text> {
  var figures = List<Text>(), figure = ""
  for at, byte in text.bytes {
    is_between_digits = not figure.is_empty() and text.bytes.get(at + 1)?.is_digit() == true
    if byte.is_digit() {
      figure.push(byte)
    } else if is_between_digits and byte is '.' | ':' {
      figure.push('.')
    } else if not figure.is_empty() and not (byte is ',' and digits_from(text, at + 1) == 3) {
      figures.push(replace(edit figure, ""))
    }
  }

  if not figure.is_empty() { figures.push(figure) }
  figures
}

const digits = ascii_set("0123456789")

fn digits_from(text: Str, start: Int) -> Int { text.bytes.skip(start, digits) - start }

expect figures_in("£1,250.50 by 7:30pm on the 3rd, 4. Or 5") == ["1250.50", "7.30", "3", "4", "5"]
expect only_in("3ydd Mawrth am 7.30", "At 7:30 on March 3rd").is_empty()
expect only_in("12, 12 a 8", "8 and 120") == ["12"]
expect only_in("Mae'n costio £2,50", "It costs £250") == ["2", "50"]
expect only_in("Bysiau 1,2,3", "Buses 1, 2 and 3").is_empty()

// One or two digits can't be the thousands of the number before them.
type Small = Int where 0 <= it < 100

test "a list's numbers are each found, however they're separated" (first: u32, rest: List<Small>) {
  numbers: List<Int> = [Int(first)] + rest.map(it => Int(it))
  written = numbers.map(it => it.with_commas()).join(each(",", ", ", ". ", "-", " a "))
  expect figures_in("£{written}.") == numbers.map(it => "{it}")
}
