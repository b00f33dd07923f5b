// What a sender knows of the blocks that its program is waiting to place. It sees only the tries.
import ./layout { UnitCount }
import ./requests { Need }

pub type Backlog { refused: Need? = none }

pub fn Backlog.new() -> Backlog { Backlog {} }

pub fn Backlog.need(self) -> Need { @refused else Need {} }

pub fn Backlog.note_refused(edit self, count: UnitCount) {
  before = @refused else Need { least: count, most: count }
  @refused = Need { least: min(before.least, count), most: max(before.most, count) }
}

pub fn Backlog.note_placed(edit self, count: UnitCount) {
  if count >= @need().most { @refused = none }
}

// A grant has room for the smallest block, but the largest may still be waiting.
pub fn Backlog.note_granted(edit self) {
  if @refused is some(need) { @refused = Need { ..need, least: need.most } }
}
