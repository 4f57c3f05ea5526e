import codec
import /src/envelope { unwrap, wrap }

// The checksum is the published check value of CRC-64/XZ.
expect codec.hex(wrap("123456789"))
  == "41524231" + "0900000000000000" + "fa3919dfbbc95d99" + "313233343536373839"

test "an envelope gives back its contents" (contents: List<u8>) {
  wrapped = wrap(contents)
  expect unwrap(wrapped) == contents[..]
}

test "an envelope that's cut short, added to or changed doesn't open" (
  contents: List<u8>,
  byte: u8,
) {
  wrapped = wrap(contents)
  expect unwrap(wrapped + [byte]) is none

  for at in 0..wrapped.size {
    expect unwrap(wrapped[..at]) is none

    var changed = copy wrapped
    changed[at] = byte
    expect (unwrap(changed) is none) == (byte != wrapped[at])
  }
}
