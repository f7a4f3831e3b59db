import time
import ../rules/agate { Height }
import ../rules/claims { Claim }

pub fn label_for(stone: Int, is_favorite: Bool = false) -> Label {
  raced_at = time.parse("2027-02-14T12:00:00Z") else panic("that's a time")
  Label { race_id: "race {stone}", stone, raced_at, serial: stone, is_favorite }
}

// No two of these heights are the same, and each uses every bit that it has.
pub fn contents_with(made: [Claim]) -> Contents {
  heights: List<Height> =
    List.filled_by(full_spot_count, spot => 0.03 + F64(spot).sqrt() / 70_001.0)
  picture = List.filled(4 * portrait.size * portrait.size, u8(200))
  Contents { pebble: Pebble { heights, claims: made }, picture }
}

fn sample() -> Contents {
  contents_with([Claim { eye: 3, finder: :flint, seconds_left: 167 }])
}

test "a pebble reads back exactly, and a mark changes nothing else" {
  file = write(label_for(42), sample())
  expect label_in(file) == label_for(42) and contents_in(file) == sample()
  marked = with_mark(file, true) else panic("it has a label")
  expect label_in(marked) == label_for(42, is_favorite: true) and contents_in(marked) == sample()
  expect with_mark(marked, false) == file
}

test "a changed bit or a lost end is noticed, and damaged rock leaves the label" {
  file = write(label_for(42), sample())
  label_end = end_of_first_part(file) else panic("it has a label")
  for at in List.filled_by(label_end + 40, at => at) + [file.size / 2, file.size - 1] {
    var changed = copy file
    changed[at] ^= 1
    if at < label_end {
      expect label_in(changed) is none and label_in(file[..at]) is none
    } else {
      expect label_in(changed) == label_for(42) and label_in(file[..at]) == label_for(42)
      expect contents_in(changed) is none and contents_in(with_mark(changed, true) else []) is none
    }

    expect contents_in(file[..at]) is none
  }
}

test "no other bytes pass for a pebble, even with the right checksums" (junk: List<u8>) {
  expect label_in(junk) is none and contents_in(junk) is none
  expect contents_in(sealed(junk) + sealed(junk)) is none
}
