// The answer while it's being filled in.
import ./answer { Answer, Digit }
import ./crossing { GroupSize }
import ./place { Place }
import ./visit { Visit }

pub type Sheet {
  // There's a count for each of the castle's towers, from left to right.
  pub readonly counts: List<Digit?>,
  // The row that the next typed digit goes in. After the last row, it's one past the end.
  pub readonly cursor: Int,
}
  claim @counts.size <= 4 and 0 <= @cursor <= @counts.size

pub type Reading = unfinished | too_many(Int) | ready(Answer)

pub fn Sheet.new(towers: Int) -> Sheet {
  require 0 <= towers <= 4
  claim result.counts.size == towers and result.cursor == 0
  claim every count in result.counts { count is none }

  Sheet { counts: List.filled(towers, none), cursor: 0 }
}

pub fn Sheet.point_at(edit self, row: Int) {
  claim @counts == old @counts
  claim @cursor == if 0 <= row < @counts.size { row } else { old @cursor }

  if 0 <= row < @counts.size { @cursor = row }
}

// Moves on from a row that was only looked at, unless it's still to be filled in.
pub fn Sheet.leave(edit self, row: Int) {
  claim @counts == old @counts

  if @cursor == row and @counts.get(row) is some(some(_)) { @cursor += 1 }
}

pub fn Sheet.write(edit self, digit: Digit) {
  // A digit goes in the row that's pointed at, and no other count is lost.
  claim @counts.size == old @counts.size and @cursor == min(old @cursor + 1, @counts.size)
  claim every row, count in old @counts {
    @counts[row] == if row == old @cursor { some(digit) } else { count }
  }

  if @cursor == @counts.size { return }
  @counts[@cursor] = digit
  @cursor += 1
}

// Rubs out a row, and points at it.
pub fn Sheet.erase(edit self, row: Int) {
  claim @counts.size == old @counts.size
  claim every other, count in old @counts {
    @counts[other] == if other == row { none } else { count }
  }

  if not 0 <= row < @counts.size { return }
  @counts[row] = none
  @cursor = row
}

pub fn Sheet.read(self, group: GroupSize) -> Reading {
  // A blank is never taken for a zero, and an answer says just what was written.
  claim (result == :unfinished) == @counts.any(count => count is none)
  claim if result is :ready(answer) {
    every row, count in @counts { count == answer.at(Place.all[row + 1]) }
      and every row in @counts.size..4 { answer.at(Place.all[row + 1]) == 0 }
      and answer.group == group
  }

  // A sheet that's filled in is refused only if it comes to more than the group.
  spec written = @counts.sum(count => Int(count else 0))
  claim if result is :too_many(total) { total == written and written > group }

  var digits: [Digit; 4] = [0; 4]
  for row, count in @counts { digits[row] = count else return :unfinished }
  answer = Answer.of(group, digits) else return :too_many(digits.sum(digit => Int(digit)))
  :ready(answer)
}

// The question has a row for each of the castle's towers. Its true count is a digit, and a sheet
// that has those digits is taken and marked right.
pub proof fn the_truth_can_be_written(visit: Visit, sheet: Sheet) {
  spec towers = visit.castle.towers
  spec is_true = sheet.counts.size == towers.size
    and every row, tower in towers { sheet.counts[row] == Digit.of(visit.remaining(tower)) }
  claim every tower in towers { Digit.of(visit.remaining(tower)) is not none }
  claim if is_true {
    sheet.read(visit.group) is :ready(said) and said.is_right(visit)
  }

  if is_true {
    crossing.tallies_add_up(visit.group, visit.crossings)
    prove sheet.in_row(0) == visit.remaining(:rose) and sheet.in_row(1) == visit.remaining(:sun)
    prove sheet.in_row(2) == visit.remaining(:fern) and sheet.in_row(3) == visit.remaining(:moon)
    rows_add_up(sheet)
  }
}

spec fn Sheet.in_row(self, row: Size) -> Int {
  if row < @counts.size { Int(@counts[row] else 0) } else { 0 }
}

proof fn rows_add_up(sheet: Sheet) {
  claim sheet.counts.sum(count => Int(count else 0))
    == sheet.in_row(0) + sheet.in_row(1) + sheet.in_row(2) + sheet.in_row(3)
}
