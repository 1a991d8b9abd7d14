// Why a `capital` line can't change what's forbidden: no `forbid` line comes before one.

part of reader

spec fn any_forbids(lines: [[u8]], kind: Apostrophe) -> Bool {
  line = lines.last() else return false
  any_forbids(lines[..lines.size - 1], kind) or words_on(line, kind).first() == "forbid"
}

// Until the first `forbid` line, nothing is forbidden, whatever the capitals turn out to be.
proof fn forbids_nothing_yet(lines: [[u8]], text: [u8], capitals: [Capital], kind: Apostrophe) {
  require not any_forbids(lines, kind)
  claim not has_forbid_line(lines, text, capitals, kind)

  if lines.size > 0 {
    forbids_nothing_yet(lines[..lines.size - 1], text, capitals, kind)
  }
}
