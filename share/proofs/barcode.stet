// What the proof of `read` has to know about trimming a text and taking a character out of it.
part of barcode

proof fn replacing_filters(bytes: [u8], gap: u8) {
  decreases bytes.size
  claim bytes.replace([gap], []) == bytes.filter(byte => byte != gap)

  if bytes.find_bytes([gap]) is some(at) {
    replacing_filters(bytes[at + 1..], gap)
    prove bytes == bytes[..at] + [gap] + bytes[at + 1..]
  }
}

proof fn trimming_keeps_digits(bytes: [u8]) { claim digits_in(bytes.trim()) == digits_in(bytes) }

proof fn dropping_a_gap_keeps_digits(bytes: [u8], gap: u8) {
  require gap is ' ' | '-'
  claim digits_in(bytes.replace([gap], [])) == digits_in(bytes)
  claim every byte in bytes.replace([gap], []) { byte != gap and bytes.has(byte) }

  replacing_filters(bytes, gap)
  filtering_keeps_digits(bytes, gap)
}

proof fn filtering_keeps_digits(bytes: [u8], gap: u8) {
  require gap is ' ' | '-'
  claim digits_in(bytes.filter(byte => byte != gap)) == digits_in(bytes)

  if bytes.size > 0 { filtering_keeps_digits(bytes[1..], gap) }
}
