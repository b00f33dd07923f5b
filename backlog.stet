// What a sender knows of the blocks that its program is waiting to place. It sees only the tries.
import ./layout { UnitCount }
import ./link { no_deadline }
import ./requests { Need }

pub type Backlog {
  refused: Need? = none,
  is_passed_over: Bool = false,  // A smaller block has been tried since the largest last was.
  forget_at: MonotonicTime = no_deadline,
}

pub fn Backlog.new() -> Backlog { Backlog {} }

pub fn Backlog.has_block(self) -> Bool { @refused is not none }

pub fn Backlog.need(self) -> Need { @refused else Need {} }

pub fn Backlog.note_refused(edit self, count: UnitCount) {
  before = @refused else Need { least: count, most: count }
  refused = Need { least: min(before.least, count), most: max(before.most, count) }
  self = if count < before.most {
    Backlog { ..self, refused, is_passed_over: true }
  } else {
    Backlog { refused }
  }
}

pub fn Backlog.note_placed(edit self, count: UnitCount) {
  most = @refused?.most else return
  if count < most { @is_passed_over = true } else { self = Backlog {} }
}

// A grant has room for the smallest block, but the largest may still be waiting.
pub fn Backlog.note_granted(edit self) {
  if @refused is some(need) { @refused = Need { ..need, least: need.most } }
}

// Forgets the largest block once the program has tried only smaller ones for `patience`.
pub fn Backlog.note_time(edit self, now: MonotonicTime, patience: Duration) {
  if not @is_passed_over { return }
  @forget_at = min(@forget_at, now + patience)
  if now < @forget_at { return }
  Need { least, most } = @need()
  self = if least < most { Backlog { refused: Need { least, most: least } } } else { Backlog {} }
}
