// How a secret looks inside base64, wherever it lies in the data that was encoded.
import codec

// How many bytes of its first group of three come before the secret.
type Alignment = Int where 0 <= it < 3

pub fn forms(secret: [u8]) -> List<List<u8>> {
  var all = List<List<u8>>()
  for url in [false, true] {
    for alignment in 0..3 {
      shifted = concat([List.filled(alignment, u8(0)), secret])
      digits = codec.base64_with(shifted, codec.Base64Options { url, padded: true }).into_bytes()
      (first, end) = own_digits(alignment, secret.size)
      if first < end { all.push(digits[first..end]) }

      // If the data ends with the secret, its last digit and any padding are known too.
      all.push(digits[first..].trim_end_chars("="))
      all.push(digits[first..])
    }
  }

  all
}

// The range of the digits that don't depend on the secret's neighbors.
fn own_digits(alignment: Alignment, secret_size: Size) -> (Int, Int) {
  // They're exactly the digits whose six bits all come from the secret.
  claim every digit: Size {
    (result.0 <= digit < result.1)
      == (8 * alignment <= 6 * digit and 6 * digit + 6 <= 8 * (alignment + secret_size))
  }

  ((8 * alignment + 5) / 6, 8 * (alignment + secret_size) / 6)
}

test "the forms of one secret" {
  expect forms("hunter2").first_items(9).join(" ")
    == "aHVudGVyM aHVudGVyMg aHVudGVyMg== h1bnRlcj h1bnRlcjI h1bnRlcjI= odW50ZXIy odW50ZXIy odW50ZXIy".bytes
}

test "whatever surrounds a secret, a form covers all but eight of its bits" (
  before: List<u8>,
  secret: List<u8>,
  after: List<u8>,
) {
  plain = concat([before, secret, after])
  for encoded in [codec.base64(plain), codec.base64_url(plain)] {
    present = forms(secret).filter(form => encoded.bytes.contains(form))
    covered = present.map(form => form.trim_end_chars("=").size).max() else 0
    expect 6 * covered >= 8 * secret.size - 8
  }
}
