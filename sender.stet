// The side that places blocks.
import ./backlog { Backlog }
import ./layout { Layout }
import ./ledger { Ledger }
import ./link { Link, no_deadline }
import ./masks
import ./numbers { Numbers }
import ./packets { Kind, Life, Lives, Packet, SenderId }
import ./ranges { Part }
import ./refusals { BadPacket, Unplaced }
import ./requests { Need }
import ./room { Room }
import ./timing { Timing }

// Once a sender has asked for room, it doesn't ask again until a grant arrives. The relay turns
// a request down with a grant of nothing. An unanswered one has its packet's number and what that
// asked for, and an outdated one is due for a revision.
type Request = not_needed | due | unanswered(Size, Need) | outdated

// Only an active sender places blocks or asks for room.
pub type State = active | leaving | left | relay_restarted

// It can't be copied, since two copies would hand out the same bytes.
pub unique type Sender {
  layout: Layout,
  lives: Lives,  // The relay's is the highest that it has heard from.
  state: State = :active,
  has_said_farewell: Bool = false,
  link: Link,
  room: Room,
  backlog: Backlog,
  request: Request = :not_needed,
  revise_at: MonotonicTime = no_deadline,
  transmitted_at: MonotonicTime = MonotonicTime.distant_past(),
  has_asked_since: Bool = false,  // Its program has wanted room since it last transmitted.
  last_recall: Size = 0,          // The highest number that a recall has had.
  parts: List<Part> = [],         // Scratch space, kept to save allocating it for each notice.
}
  claim @link.side == :sender
  claim @room.extent_count() == @layout.extent_count

  // It has heard nothing until it knows the relay's life.
  claim if @lives.relay is none { @link.ledger.heard == [] and @link.confirmed == Numbers {} }

  // A farewell comes after every block has been confirmed, and no block comes after it.
  claim every message in @link.ledger.said { message.kind != :farewell or @has_said_farewell }
  claim if @has_said_farewell { @state != :active and @link.has_delivered_blocks() }
  claim if @has_said_farewell {
    any message in @link.ledger.said { message.kind == :farewell }
  }
  claim if @state == :left { @has_said_farewell and @link.is_settled() }

  // A life that it has heard from is never forgotten, so earlier ones stay refused.
  claim every pub method {
    @lives.sender == old @lives.sender and (@lives.relay else -1) >= (old @lives.relay else -1)
  }

  // It has just the units that the relay has handed it, less those that it has handed back.
  claim every unit: Int {
    Int(@room.has(unit)) == -@link.ledger.balance(unit, @layout.unit_size)
  }

// Makes a sender with no extents. Each one with this id needs a higher life than the last, so that
// packets from before aren't taken for its own.
pub fn Sender.new(
  id: SenderId,
  layout: Layout,
  timing: Timing = Timing {},
  life: Life = 0,
) -> Sender {
  claim result.id() == id and result.layout() == layout and result.ledger() == Ledger {}
  claim result.lives() == Lives { sender: life, relay: none }

  link = Link.new(:sender, id, timing, numbers.window)
  lives = Lives { sender: life, relay: none }
  Sender { layout, lives, link, room: Room.new(layout.extent_count), backlog: Backlog.new() }
}

// Chooses a place for a block in the relay's region, queues the block, and returns its offset. It
// asks the relay for more room when there's none, or little is left.
pub fn Sender.place(edit self, bytes: [u8]) -> ignorable Size fails Unplaced {
  claim never panics except [numbers.run_out]

  // Every byte of the block was free, and now isn't.
  claim if succeeds {
    every at in result..result + max(bytes.size, 1) {
      (old @room).is_free(at / @layout.unit_size) and not @room.is_free(at / @layout.unit_size)
    }
  }

  claim if fails { identical(@room, old @room) }
  claim if old @state != :active { fails :ended and identical(self, old self) }
  claim @carries_on_from(old self)

  if @state != :active { fail :ended }
  count = @layout.units_for(bytes.size) else fail :too_large
  if not @link.has_room() { fail :link_full }
  first_unit = @room.carve(count) else {
    @backlog.note_refused(count)
    @ask_for_room()
    fail :no_room
  }

  @link.queue_block(first_unit, bytes)
  @backlog.note_placed(count)
  if @room.is_low() { @ask_for_room() }
  first_unit * @layout.unit_size
}

// Asks for more extents, unless it's already waiting for some. `place` does this as needed, but
// calling it at the start saves the first block a round trip.
pub fn Sender.ask_for_room(edit self) {
  claim identical(@room, old @room)
  claim @carries_on_from(old self)

  if @state != :active { return }
  @has_asked_since = true
  if @request == :not_needed { @request = :due }
  @queue_request()
}

// Places no more blocks, and gives up every extent once those that it has placed are confirmed. Go
// on passing its packets until its `state` is `:left`.
pub fn Sender.leave(edit self) {
  claim never panics except [numbers.run_out]
  claim @link.carries_on_from(old @link) and @layout == old @layout and @lives == old @lives
  claim if old @state == :active { @state == :leaving } else { identical(self, old self) }
  claim not (old @has_said_farewell) or @has_said_farewell

  if @state != :active { return }
  @state = :leaving
  @request = :not_needed
  @queue_notices()
}

// Takes a packet from the relay. One that's refused changes nothing.
pub fn Sender.receive(edit self, bytes: [u8], now: MonotonicTime) fails BadPacket {
  claim never panics except [numbers.run_out]
  claim @layout == old @layout
  claim if fails { identical(self, Sender { ..old self, parts: @parts }) }
  claim if succeeds {
    packet = packets.parse(bytes)
    @lives == packet.lives
      and if (old self).belongs_to(packet.lives.relay else 0) {
        @link.has_accepted(old @link, packet)
          and (not (old @has_said_farewell) or @has_said_farewell)
      } else {
        state: State = if old @state == :left { :left } else { :relay_restarted }
        identical(self, Sender { ..old self, lives: @lives, state })
      }
  }

  // A packet for another life is refused, and so is one from an earlier relay than it knows of.
  claim if packets.parse(bytes) returns late
      and late.sender == @link.sender
      and late.kind.author == :relay
      and late.lives.relay is some(life) {
    if late.lives.sender != @lives.sender or life < (old @lives.relay else 0) { fails :wrong_life }
  }

  // A unit becomes free only if the packet is a new grant or notice of freeing, and names it.
  claim every unit: Int {
    if @room.is_free(unit) and not (old @room).is_free(unit) {
      packet = packets.parse(bytes)
      (old @link).is_new(packet)
        and packet.kind is :granted | :freed
        and ranges.names(packet.body, unit)
    }
  }

  // It doesn't stop asking for a refused block's room unless its program has cause to try again.
  claim if @state == :active and old @request != :not_needed and @request == :not_needed {
    not @backlog.has_block() or @room.free_units > old @room.free_units or @room.has_empty_extent()
  }

  // A repeat leaves it the same room, however late it comes.
  claim if succeeds and not (old @link).is_new(packets.parse(bytes)) {
    @room.free_units == old @room.free_units
      and every unit: Int { @room.is_free(unit) == (old @room).is_free(unit) }
  }

  // The very same bytes, straight afterward, change nothing at all (proved.stet).
  claim if succeeds { @has_absorbed(bytes, now) }
  claim if (old self).has_absorbed(bytes, now) { succeeds and identical(self, old self) }

  packet = packets.parse(bytes)
  relay_life = @check_address(packet)
  if relay_life > (@lives.relay else relay_life) or not @is_running() {
    if @is_running() { @state = :relay_restarted }
    @lives.relay = relay_life
    return
  }

  is_answer = packet.kind == :granted and @link.is_new(packet)
  free_before = @room.free_units
  @accept(packet, relay_life, now)
  if is_answer { @end_request(has_gained: @room.free_units > free_before) }
  @queue_notices()
  if @has_said_farewell and @link.is_settled() { @state = :left }
}

// Fails unless a packet is for this life of this sender, and from the latest relay that it knows of
// or a later one. Returns that relay's life.
fn Sender.check_address(self, packet: Packet) -> Life fails BadPacket {
  if packet.sender != @link.sender { fail :misaddressed }
  if packet.lives.sender != @lives.sender { fail :wrong_life }
  if packet.kind.author != :relay { fail :misaddressed }
  relay_life = packet.lives.relay else fail :malformed
  if relay_life < (@lives.relay else 0) { fail :wrong_life }
  relay_life
}

// Applies a packet's notice, if that's new, and records its arrival.
fn Sender.accept(edit self, packet: Packet, relay_life: Life, now: MonotonicTime) fails BadPacket {
  proved require @belongs_to(relay_life)

  @link.check(packet)
  if @link.is_new(packet) {
    ranges.read(packet.body, @layout.extent_count, edit @parts)
    @room.apply(packet.kind, @parts, is_early: packet.number > @link.received.floor)
    if packet.kind == :recalled { @last_recall = max(@last_recall, packet.number) }
  }

  @lives.relay = relay_life
  @link.accept(packet, now)
}

// A grant ends the request. It brings nothing if it turns that down, or a recall has overtaken it.
fn Sender.end_request(edit self, has_gained: Bool) {
  if has_gained { @backlog.note_granted() }
  @request = if not has_gained and @should_ask_again() { :due } else { :not_needed }
}

// The idle extent that it was turned down for may have been filled since. And a program that waits
// for `free_bytes` to rise won't ask for itself.
fn Sender.should_ask_again(self) -> Bool {
  @state == :active and (@room.is_low() or @backlog.has_block()) and not @room.has_empty_extent()
}

// Whether it still has dealings with the relay.
fn Sender.is_running(self) -> Bool { @state is :active | :leaving }

// This runs as soon as the link has room again, so that blocks can't crowd the notices out.
fn Sender.queue_notices(edit self) {
  proved require @is_running()
  claim every unit: Int { @room.is_free(unit) == (old @room).is_free(unit) }
  claim @room.free_units == old @room.free_units
  claim @room.has_empty_extent() == (old @room).has_empty_extent()
  claim @has_only_queued_since(old self)
  claim (@request == :not_needed) == (old @request == :not_needed)
  claim @is_caught_up() and (not (old self).is_caught_up() or identical(self, old self))

  if @has_said_farewell { return }
  if @owes_farewell() and @link.has_room() {
    @link.queue_request(:farewell, @layout, Need {})
    @has_said_farewell = true
    return
  }

  @queue_request()
  while @link.has_room() and @next_to_give_up() is some(units) { @queue_given_up(units == 0) }
}

// The relay takes every extent back on a farewell, so no block may still be on its way to one.
fn Sender.owes_farewell(self) -> Bool { @state == :leaving and not @link.has_block() }

// Returns the units to hand back with a recalled extent, or none while more are on their way, in a
// block or in a notice. The relay frees nothing in an extent after its recall.
fn Sender.to_hand_back(self, extent: Size) -> u64? {
  units = try @room.left_in(extent)
  is_final = units == masks.whole_extent
    or (@link.received.floor > @last_recall and not @link.has_block_for(extent))
  if is_final { units } else { none }
}

fn Sender.next_to_give_up(self) -> u64? {
  @to_hand_back(try @room.recalled.first_where(extent => @to_hand_back(extent) is not none))
}

// Gives up as many extents as fit in one notice, of those that are full or of those that aren't.
fn Sender.queue_given_up(edit self, are_full: Bool) {
  proved require @is_running() and @link.has_room()
  claim never panics except [numbers.run_out]
  claim every unit: Int { @room.is_free(unit) == (old @room).is_free(unit) }
  claim @room.free_units == old @room.free_units and @request == old @request
  claim @room.has_empty_extent() == (old @room).has_empty_extent()
  claim @has_only_queued_since(old self) and @has_said_farewell == old @has_said_farewell

  @parts.clear()
  var range_count = 0
  for done, extent in @room.recalled {
    invariant every other: Size {
      @parts.count(part => part.extent == other) <= @room.recalled[..done].count_of(other)
    }

    invariant every part in @parts {
      @room.recalled.has(part.extent)
        and @room.left_in(part.extent) == if are_full { 0 } else { part.units }
    }

    units = @to_hand_back(extent) else continue
    if (units == 0) != are_full { continue }
    part = if are_full { Part.whole(extent) } else { Part { extent, units } }
    range_count += masks.run_count(part.units)
    if range_count > ranges.max_ranges { break }
    @parts.push(part)
  }

  @room.give_up(@parts)
  @link.queue_notice(if are_full { :given_up_full } else { :given_up }, edit @parts)
}

fn Sender.queue_request(edit self) {
  proved require @is_running()
  claim identical(@room, old @room)
  claim @has_only_queued_since(old self) and @has_said_farewell == old @has_said_farewell

  if @request is :due | :outdated and @link.has_room() {
    kind: Kind = if @request == :due { :request } else { :revision }
    @request = :unanswered(@link.queued, @backlog.need())
    @revise_at = no_deadline
    @link.queue_request(kind, @layout, @backlog.need())
  }
}

// A revision waits for the last to be confirmed, so that they can't fill the link, and then for a
// round trip, since most requests are answered by then.
fn Sender.revise_request(edit self, now: MonotonicTime) {
  proved require @is_running()
  claim never panics except [numbers.run_out]
  claim identical(@room, old @room)
  claim @has_only_queued_since(old self)

  @backlog.note_time(now, @link.timing.idle_after)
  :unanswered(number, need) = @request else return
  if need == @backlog.need() or not @link.confirmed.has(number) { return }
  @revise_at = min(@revise_at, now + @link.timing.resend_after)
  if now >= @revise_at {
    @request = :outdated
    @queue_request()
  }
}

// A later life makes itself known, so that the relay can take back what the earlier ones had. Any
// first packet does that, so a request that's made in time goes in the greeting's place.
fn Sender.owes_greeting(self) -> Bool { @link.queued == 0 and @lives.sender > 0 }

// A new relay speaks only when it's spoken to. So a sender that stayed silent while it waited in
// line would never learn that the line had gone.
fn Sender.owes_reminder(self, now: MonotonicTime) -> Bool {
  @has_asked_since and @link.is_settled() and now >= @transmitted_at + @link.timing.idle_after
}

// Replaces `packet` with one to transmit to the relay, or returns false if nothing is due.
pub fn Sender.next_packet(edit self, now: MonotonicTime, edit packet: List<u8>) -> Bool {
  claim never panics except [numbers.run_out]
  claim if result {
    @is_running()
      and @link.ledger.may_send(@link.sender, packet)
      and packets.passes_between(packet, @lives)
  }

  claim @carries_on_from(old self) and identical(@room, old @room)

  if not @is_running() { return false }
  @revise_request(now)
  if @owes_greeting() { @link.queue_request(:greeting, @layout, Need {}) }
  if @owes_reminder(now) { @link.repeat_receipt(now) }
  if not @link.next_packet(@lives, now, edit packet) { return false }
  @transmitted_at = now
  @has_asked_since = false
  true
}

// How many bytes of its extents it could use now, though they may not be next to each other.
pub fn Sender.free_bytes(self) -> Size {
  if @state == :active { @room.free_units * @layout.unit_size } else { 0 }
}

pub fn Sender.state(self) -> State { @state }

// Returns the bytes of each block that the relay hasn't confirmed, in the order they were placed.
// It may have received some of them all the same.
pub fn Sender.unconfirmed(self) -> List<List<u8>> { @link.unconfirmed_blocks() }

// Whether the relay has confirmed receiving everything so far.
pub fn Sender.is_settled(self) -> Bool { @link.is_settled() and not @owes_greeting() }

// The rest of this file is only for proofs.

// Whether it has queued all that the link has room for.
spec fn Sender.is_caught_up(self) -> Bool {
  @has_said_farewell
    or not @link.has_room()
    or (not (@state == :leaving and @link.has_delivered_blocks())
      and @next_to_give_up() is none
      and @request is not :due | :outdated)
}

spec fn Sender.has_absorbed(self, bytes: [u8], now: MonotonicTime) -> Bool {
  packets.parse(bytes) returns packet
    and packet.sender == @link.sender
    and packet.kind.author == :relay
    and packet.lives == @lives
    and @lives.relay is not none
    and if @is_running() {
      @link.has_absorbed(packet, now)
        and @is_caught_up()
        and not (@has_said_farewell and @link.is_settled())
    }
}

// Whether it has accepted nothing since, taken back nothing it said, and is in the same state.
spec fn Sender.carries_on_from(self, before: Sender) -> Bool {
  @link.carries_on_from(before.link)
    and @layout == before.layout
    and @lives == before.lives
    and @state == before.state
    and (@has_said_farewell or not before.has_said_farewell)
}

spec fn Sender.has_only_queued_since(self, before: Sender) -> Bool {
  @carries_on_from(before) and @link.has_only_queued_since(before.link)
}

// What network.stet needs to know of a sender.
pub spec fn Sender.id(self) -> SenderId { @link.sender }
pub spec fn Sender.layout(self) -> Layout { @layout }
internal spec fn Sender.ledger(self) -> Ledger { @link.ledger }
internal spec fn Sender.lives(self) -> Lives { @lives }
pub spec fn Sender.has_said_farewell(self) -> Bool { @has_said_farewell }
pub spec fn Sender.is_confirmed(self, number: Size) -> Bool { @link.confirmed.has(number) }
pub spec fn Sender.has(self, unit: Int) -> Bool { @room.has(unit) }

// Whether it would act on a packet from that life of the relay.
pub spec fn Sender.belongs_to(self, life: Life) -> Bool {
  @is_running() and (@lives.relay else life) == life
}

pub proof fn balances(sender: Sender, unit: Int) {
  claim sender.ledger().is_valid()
  claim Int(sender.has(unit)) == -sender.ledger().balance(unit, sender.layout().unit_size)
}
