// Closes and reopens lines. Nothing else may write a line's closing days.
import time { Date }
import server/db { Tx }
import ./access { Member }
import ./calendar
import ./lines { Line }
import ./rules/obligations { Paperwork, can_close }

// Call this after changing anything that counts toward a line. What isn't matched has no line.
// `is_write_off` says that the change was to accept a loss.
pub fn settle(member: Member, edit tx: Tx, line_id: Int?, is_write_off: Bool = false) {
  id = line_id else return
  days = closing_days(lines.find(member, edit tx, id), is_write_off, calendar.today())
  tx.must_change("""
    update {member.lines()} set closed_on = {days.closed_on}, was_closed_on = {days.was_closed_on}
    where id = {id}
    """)
}

data ClosingDays { closed_on: Date? = none, was_closed_on: Date? = none }

// A loss that's reported and then cancelled shouldn't move the day that its line closed. So while
// only reported losses keep the line open, that day is put by in `was_closed_on`.
fn closing_days(line: Line, is_write_off: Bool, today: Date) -> ClosingDays {
  claim (result.closed_on is not none) == can_close(line.tally, line.paperwork)

  // Once a loss is accepted, the line closes anew. Its totals can't show that, since a small loss
  // leaves it balanced throughout.
  old_day = if is_write_off { none } else { line.closed_on else line.was_closed_on }
  if can_close(line.tally, line.paperwork) {
    ClosingDays { closed_on: old_day else today }
  } else if can_close(line.tally, Paperwork { ..line.paperwork, open_losses: 0 }) {
    ClosingDays { was_closed_on: old_day }
  } else {
    ClosingDays {}
  }
}
