// Checks and compares uuids, as 32 hex digits with no hyphens or grouped 8-4-4-4-12.

pub fn is_valid(text: [u8]) -> Bool {
  claim result == is_uuid(text)

  is_grouped = text.size == 36 and [8, 13, 18, 23].all(at => text[at] == '-')
  if text.size != 32 and not is_grouped { return false }
  for index in 0..32 {
    if text[place_of_digit(text, index)].to_digit(16) is none { return false }
  }

  true
}

pub fn is_above(a: [u8], b: [u8]) -> Bool {
  proved require is_uuid(a) and is_uuid(b)
  claim result == (number_of(a) > number_of(b))

  spec a_digits = without_hyphens(a)
  spec b_digits = without_hyphens(b)
  for index in 0..32 {
    invariant value_of_digits(a_digits[..index], 16) == value_of_digits(b_digits[..index], 16)

    x = a[place_of_digit(a, index)].lower_ascii()
    y = b[place_of_digit(b, index)].lower_ascii()
    prove x == a_digits[index].lower_ascii() and y == b_digits[index].lower_ascii()
    if x != y {
      proof first_digits_decide(a_digits, b_digits, index + 1)
      proof first_digits_decide(b_digits, a_digits, index + 1)
      return x > y
    }
  }

  false
}

fn place_of_digit(text: [u8], index: Int) -> Int {
  if text.size == 32 { return index }
  index + [8, 12, 16, 20].count(group_start => group_start <= index)
}

pub spec fn is_uuid(text: [u8]) -> Bool {
  digits = without_hyphens(text)
  digits.size == 32 and every digit in digits { digit is '0'..='9' | 'a'..='f' | 'A'..='F' }
}

pub spec fn number_of(text: [u8]) -> Int { value_of_digits(without_hyphens(text), 16) }

// Only hyphens that are all in their places are taken out.
spec fn without_hyphens(text: [u8]) -> [u8] {
  if text.size == 36
      and text[8] == '-'
      and text[13] == '-'
      and text[18] == '-'
      and text[23] == '-' {
    text[..8] + text[9..13] + text[14..18] + text[19..23] + text[24..]
  } else {
    text
  }
}

proof fn first_digits_decide(a: [u8], b: [u8], count: Int) {
  require 0 <= count <= a.size, a.size == b.size, every digit in b { digit_of(digit) < 16 }
  claim if value_of_digits(a[..count], 16) > value_of_digits(b[..count], 16) {
    value_of_digits(a, 16) > value_of_digits(b, 16)
  }

  if count < a.size { first_digits_decide(a[..a.size - 1], b[..b.size - 1], count) }
}
