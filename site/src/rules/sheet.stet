// The answer while it's being filled in.
import ./answer { Answer, Digit }
import ./crossing { GroupSize }
import ./place { Place }

pub type Sheet {
  // There's a count for each of the castle's towers, from left to right.
  pub readonly counts: List<Digit?>,
  // The row that the next typed digit goes in. After the last row, it's one past the end.
  pub readonly cursor: Int,
}
  claim @counts.size <= 4 and 0 <= @cursor <= @counts.size

pub type Reading = unfinished | too_many(Int) | ready(Answer)

pub fn Sheet.new(towers: Int) -> Sheet {
  require 0 <= towers <= 4

  Sheet { counts: List.filled(towers, none), cursor: 0 }
}

pub fn Sheet.point_at(edit self, row: Int) {
  if 0 <= row < @counts.size { @cursor = row }
}

// Moves on from a row that was only looked at, unless it's still to be filled in.
pub fn Sheet.leave(edit self, row: Int) {
  if @cursor == row and @counts.get(row) is some(some(_)) { @cursor += 1 }
}

pub fn Sheet.write(edit self, digit: Digit) {
  if @cursor == @counts.size { return }
  @counts[@cursor] = digit
  @cursor += 1
}

// Rubs out a row, and points at it.
pub fn Sheet.erase(edit self, row: Int) {
  if not 0 <= row < @counts.size { return }
  @counts[row] = none
  @cursor = row
}

pub fn Sheet.read(self, group: GroupSize) -> Reading {
  // A blank is never taken for a zero, and an answer says just what was written.
  claim (result == :unfinished) == @counts.any(count => count is none)
  claim if result is :ready(answer) {
    every row, count in @counts { count == answer.at(Place.all[row + 1]) }
      and every row in @counts.size..4 { answer.at(Place.all[row + 1]) == 0 }
      and answer.group == group
  }

  // A sheet that's filled in is refused only if it comes to more than the group.
  spec written = @counts.sum(count => Int(count else 0))
  claim if result is :too_many(total) { total == written and written > group }

  var digits: [Digit; 4] = [0; 4]
  for row, count in @counts { digits[row] = count else return :unfinished }
  answer = Answer.of(group, digits) else return :too_many(digits.sum(digit => Int(digit)))
  :ready(answer)
}
