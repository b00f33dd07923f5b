// A relay and its senders, with a plain model that checks the rules in NOTES.md at each call. The
// model has a flag for each byte, and uses only what the package offers its users.
import extents { Block, Cap, Layout, Life, Relay, Sender, SenderId, SenderState }
import ./wire

fn is_confirmation(bytes: [u8]) -> Bool {
  wire.kind_of(bytes) is :given_up | :given_up_full | :farewell
}

data Placed { sender: SenderId, bytes: List<u8>, has_arrived: Bool = false }

// What the model knows of a sender's lives.
data History {
  life: Life = 0,            // The one that's running.
  relay_life: Life? = none,  // The highest that it has heard from.
  state: SenderState = :active,
  seen: Life = 0,          // The highest that the relay has had a packet from.
  accepted: Life = 0,      // Likewise, leaving out packets for an earlier relay.
  has_left: Bool = false,  // The relay has had a farewell from that life.
  answers_due: Int = 0,    // How many of those it may still answer.
  to_tell: Life? = none,   // One that has sent a packet for an earlier relay, and had no answer.
}

pub type Watched {
  layout: Layout,
  relay: Relay,
  relay_life: Life = 0,
  senders: List<Sender>,
  histories: List<History>,
  forger_life: Life = 0,
  caps: Map<SenderId, Cap> = Map(),
  pub now: MonotonicTime = MonotonicTime.distant_past(),
  pub readonly held: List<Block> = [],
  is_taken: List<Bool>,  // A byte is taken from when it's placed until its block is freed.
  placed: Map<Int, Placed> = Map(),  // By offset.
  pub readonly placed_count: Int = 0,
  pub readonly handovers: Int = 0,
  pub readonly handovers_with_blocks: Int = 0,
}

pub fn Watched.new(layout: Layout, sender_count: Size) -> Watched {
  var relay = Relay.new(layout)
  for id in 0..sender_count { relay.admit(u32(id)) }
  senders = List.filled_by(sender_count, id => Sender.new(u32(id), layout))
  histories = List.filled(sender_count, History {})
  Watched { layout, relay, senders, histories, is_taken: List.filled(layout.region_size(), false) }
}

// Makes a sender again, with a life that's `step` higher.
pub fn Watched.restart(edit self, sender: SenderId, step: Life = 1) {
  edit history = @histories[sender]
  history = History { ..history, life: history.life + step, relay_life: none, state: :active }
  @senders[sender] = Sender.new(sender, @layout, life: history.life)
}

// Replaces the relay with one whose life is `step` higher. Every block is lost.
pub fn Watched.restart_relay(edit self, step: Life = 1) {
  @relay_life += step
  @relay = Relay.new(@layout, life: @relay_life)
  for id, edit history in @histories {
    @relay.admit(u32(id))
    history = History { life: history.life, relay_life: history.relay_life, state: history.state }
  }

  @caps.clear()
  @held.clear()
  @placed.clear()
  @is_taken.fill(false)
}

pub fn Watched.leave(edit self, sender: SenderId) {
  @senders[sender].leave()
  if @histories[sender].state == :active { @histories[sender].state = :leaving }
  expect @state(sender) == @histories[sender].state
}

pub fn Watched.set_cap(edit self, sender: SenderId, cap: Cap?) {
  before = @owners()
  if cap is some(most) { @caps[sender] = most } else { @caps.swap_remove(sender) }
  expect @relay.set_cap(sender, cap, @now)
  for extent, owner in before { expect owner is none or @relay.owner_of(extent) == owner }
  @expect_caps_kept(before)
}

// Whoever has come to own an extent since `before` is within its cap.
fn Watched.expect_caps_kept(self, before: [SenderId?]) {
  for extent, owner in before {
    sender = @owner_of(extent) else continue
    if owner != sender and @caps.get(sender) is some(cap) { expect @extents_of(sender) <= cap }
  }
}

pub fn Watched.state(self, sender: SenderId) -> SenderState { @senders[sender].state() }

pub fn Watched.unconfirmed(self, sender: SenderId) -> List<Text> {
  @senders[sender].unconfirmed().map(bytes => bytes.utf8_lossy())
}

pub fn Watched.held_count(self) -> Size { @held.size }

pub fn Watched.free_bytes(self, sender: SenderId) -> Size { @senders[sender].free_bytes() }

pub fn Watched.ask_for_room(edit self, sender: SenderId) { @senders[sender].ask_for_room() }

pub fn Watched.place(edit self, sender: SenderId, size: Size) -> ignorable Bool {
  @place_bytes(sender, List.filled_by(size, i => u8.wrap(@placed_count * 31 + i))) is not none
}

// Returns the block's offset, or none if it wasn't placed.
pub fn Watched.place_bytes(edit self, sender: SenderId, bytes: [u8]) -> Size? {
  size = bytes.size
  if @histories[sender].state != :active {
    expect @senders[sender].place(bytes) fails :ended
    expect @free_bytes(sender) == 0
    return none
  }

  offset = @senders[sender].place(bytes) catch e {
    expect e != :ended and (e == :too_large) == (size > @layout.extent_size())
    return none
  }

  // A block for an earlier relay must never arrive.
  if @histories[sender].relay_life != @relay_life { return offset }

  for at in offset..offset + max(size, 1) {
    expect not @is_taken[at]
    @is_taken[at] = true
  }

  for at in [offset, offset + max(size, 1) - 1] {
    expect @relay.owner_of(at / @layout.extent_size()) == sender
  }

  @placed[offset] = Placed { sender, bytes }
  @placed_count += 1
  offset
}

pub fn Watched.read(self, position: Size) -> List<u8> { @relay.read(@held[position]) }

pub fn Watched.free(edit self, position: Size) {
  block = @held.remove(position)
  expect @relay.read(block) == @placed.swap_remove(block.offset)?.bytes
  @is_taken[block.offset..block.offset + max(block.size, 1)].fill(false)
  before = @owners()
  @relay.free(block, @now)
  @expect_caps_kept(before)
}

pub fn Watched.owners(self) -> List<SenderId?> {
  List.filled_by(@layout.extent_count, extent => @relay.owner_of(extent))
}

pub fn Watched.extents_of(self, sender: SenderId) -> Size {
  @owners().count(owner => owner == sender)
}

// A packet between a sender and the relay.
pub data Transmission { sender: SenderId, is_for_relay: Bool, bytes: List<u8> }

// Returns all that anyone has to transmit.
pub fn Watched.transmit(edit self) -> List<Transmission> {
  var due = List<Transmission>(), bytes = List<u8>()
  for id in 0..@senders.size {
    while @senders[id].next_packet(@now, edit bytes) {
      History { life, relay_life, state, .. } = @histories[id]
      expect wire.lives_in(bytes) == (life, relay_life) and state is :active | :leaving
      due.push(Transmission { sender: u32(id), is_for_relay: true, bytes })
    }
  }

  before = @owners()
  while @relay.next_packet(@now, edit bytes) is some(sender) {
    if edit @histories.get(sender) is some(history) {
      (life, relay_life) = wire.lives_in(bytes)
      expect relay_life == @relay_life
      if life != history.accepted {
        expect life == history.seen and history.answers_due > 0
        history.answers_due -= 1
      }

      if history.has_left { expect wire.kind_of(bytes) == :relay_receipt }
      if history.to_tell == life { history.to_tell = none }
    }

    due.push(Transmission { sender, is_for_relay: false, bytes })
  }

  // A packet for an earlier relay is answered at once, unless its sender's life has ended.
  for history in @histories { expect history.to_tell != history.seen }
  for extent, owner in before { expect owner is none or @relay.owner_of(extent) == owner }
  @expect_caps_kept(before)
  due
}

// An honest packet is never refused, however late it is, except as `:wrong_life`. Returns whether
// it got past that.
pub fn Watched.deliver(edit self, packet: Transmission) -> ignorable Bool {
  if packet.is_for_relay { @deliver_to_relay(packet) } else { @deliver_to_sender(packet) }
}

fn Watched.deliver_to_sender(edit self, packet: Transmission) -> Bool {
  edit sender = @senders[packet.sender]
  edit history = @histories[packet.sender]
  (life, named) = wire.lives_in(packet.bytes)
  relay_life = named else panic("a relay names its life")
  if life != history.life or relay_life < (history.relay_life else 0) {
    before = (sender.free_bytes(), sender.state(), sender.unconfirmed())
    expect sender.receive(packet.bytes, @now) fails :wrong_life
    expect (sender.free_bytes(), sender.state(), sender.unconfirmed()) == before
    return false
  }

  sender.receive(packet.bytes, @now)
  if relay_life > (history.relay_life else relay_life) and history.state != :left {
    history.state = :relay_restarted
  } else if history.state == :leaving and sender.state() == :left {
    expect sender.is_settled() and sender.unconfirmed().is_empty()
    expect relay_life < @relay_life or history.has_left
    history.state = :left
  }

  history.relay_life = relay_life
  expect sender.state() == history.state
  true
}

// The blocks of a life that has ended never arrive, so their bytes may be used again.
fn Watched.forget_blocks_on_their_way(edit self, sender: SenderId) {
  for offset, placed in copy @placed {
    if placed.sender != sender or placed.has_arrived { continue }
    @is_taken[offset..offset + max(placed.bytes.size, 1)].fill(false)
    @placed.swap_remove(offset)
  }
}

fn Watched.deliver_to_relay(edit self, packet: Transmission) -> Bool {
  before = @owners()
  (life, relay_life) = wire.lives_in(packet.bytes)
  if life < @histories[packet.sender].seen {
    expect @relay.receive(packet.bytes, @now) fails :wrong_life
    expect @owners() == before
    return false
  }

  @histories[packet.sender].seen = life
  if (relay_life else @relay_life) < @relay_life {
    expect @relay.receive(packet.bytes, @now) is none and @owners() == before
    @histories[packet.sender].answers_due += 1
    @histories[packet.sender].to_tell = life
    return true
  }

  is_new_life = life > replace(edit @histories[packet.sender].accepted, life)
  if is_new_life {
    @forget_blocks_on_their_way(packet.sender)
    @histories[packet.sender].has_left = false
  }

  if wire.kind_of(packet.bytes) == :farewell { @histories[packet.sender].has_left = true }
  if take @relay.receive(packet.bytes, @now) is some(block) {
    edit placed = @placed.get(block.offset) else panic("a block arrived that wasn't placed")
    expect not placed.has_arrived and placed.sender == block.sender
    placed.has_arrived = true
    @held.push(block)
  }

  @expect_caps_kept(before)
  if @histories[packet.sender].has_left { expect not @owners().has(packet.sender) }

  // A new life has nothing but the one extent that a first request may get.
  if is_new_life {
    expect @extents_of(packet.sender) <= Int(wire.kind_of(packet.bytes) == :request)
  }

  size = @layout.extent_size()
  for extent, owner in before {
    if owner is none or @relay.owner_of(extent) == owner { continue }
    expect owner == packet.sender and (is_new_life or is_confirmation(packet.bytes))
    expect @placed.all((offset, placed) => placed.has_arrived or offset / size != extent)
    @handovers += 1
    if @is_taken[extent * size..][..size].has(true) { @handovers_with_blocks += 1 }
  }

  true
}

// Admits a sender that the model knows nothing of, and returns its id.
pub fn Watched.admit_forger(edit self) -> SenderId {
  @relay.admit(u32(@senders.size))
  u32(@senders.size)
}

pub fn Watched.owner_of(self, extent: Size) -> SenderId? { @relay.owner_of(extent) }

// Gives the relay a forger's packet, and returns whether it was accepted. Either way, it may only
// take extents from the forger, and only put a block on free bytes in one of those.
pub fn Watched.deliver_forgery(edit self, forger: SenderId, bytes: [u8]) -> Bool {
  before = @owners()
  size = @layout.extent_size()
  arrival = @relay.receive(bytes, @now) catch _ {
    expect @owners() == before
    return false
  }

  if take arrival is some(block) {
    for at in block.offset..block.offset + max(block.size, 1) {
      expect before[at / size] == forger and not @is_taken[at]
      @is_taken[at] = true
    }

    @placed[block.offset] = Placed { sender: forger, bytes: @relay.read(block), has_arrived: true }
    @held.push(block)
  }

  for extent, owner in before {
    if owner is none or @relay.owner_of(extent) == owner { continue }
    expect owner == forger and (is_confirmation(bytes) or wire.lives_in(bytes).0 > @forger_life)
  }

  @expect_caps_kept(before)
  @forger_life = wire.lives_in(bytes).0

  true
}

// How many bytes are in empty spare extents, or free for some sender to use.
pub fn Watched.usable_bytes(self) -> Int {
  size = @layout.extent_size()
  var usable = @senders.sum(sender => sender.free_bytes())
  for extent, owner in @owners() {
    if owner is none and not @is_taken[extent * size..][..size].has(true) { usable += size }
  }

  usable
}

// Delivers all that anyone has to transmit, and returns whether there was anything.
fn Watched.exchange(edit self) -> Bool {
  due = @transmit()
  for packet in due { @deliver(packet) }
  not due.is_empty()
}

// Lets a second pass in which every packet gets through. Returns whether there were any.
fn Watched.pass_second(edit self) -> ignorable Bool {
  @now += 1s
  @exchange()
}

// Likewise, and then every block is freed but those of `kept_size`.
pub fn Watched.clear_second(edit self, kept_size: Size? = none) -> ignorable Bool {
  was_busy = @pass_second()
  while @held.find_where(block => block.size != kept_size) is some(position) { @free(position) }
  was_busy
}

// Delivers packets, and frees nothing, until each sender has just the free units of its extents,
// and no more extents than its cap.
fn Watched.expect_no_lost_room(edit self) {
  for _ in 0..120 { @pass_second() }
  @finish_handovers()
  for sender, cap in @caps { expect @extents_of(sender) <= cap }
  size = @layout.extent_size()
  for id in 0..u32(@senders.size) {
    var free = size * @extents_of(id)
    for offset, placed in @placed {
      if @owner_of(offset / size) == id {
        free -= max(placed.bytes.size, 1).round_up(@layout.unit_size)
      }
    }

    expect @senders[id].free_bytes() == free
  }
}

// Delivers packets until there are none, with no time passing.
pub fn Watched.finish_handovers(edit self) {
  while @exchange() {}
}

// Once the link clears, every block arrives, every byte comes back, the radio falls silent, and
// each sender can then get a whole extent.
pub fn Watched.expect_recovery(edit self) {
  @expect_no_lost_room()
  for _ in 0..120 { @clear_second() }
  expect @placed.is_empty() and not @clear_second()
  for id in 0..@senders.size {
    expect @senders[id].free_bytes() == @extents_of(u32(id)) * @layout.extent_size()
    expect @senders[id].is_settled()
  }

  for id in 0..@senders.size {
    var waited = 0
    while not @place(u32(id), @layout.extent_size()) {
      @clear_second()
      waited += 1
      expect waited < 60
    }
  }
}

// Once the link clears, nobody is still leaving, and no life that's over has an extent. One that
// belongs to an earlier relay is told if it tries a block. They all come back, and no room is lost.
pub fn Watched.expect_recovery_from_restarts(edit self) {
  for _ in 0..120 { @pass_second() }
  for index, history in copy @histories {
    id = u32(index)
    is_current = (history.relay_life else @relay_life) == @relay_life
    expect history.state != :leaving
    if history.has_left { expect not @owners().has(id) }
    if history.state == :active and is_current { expect history.accepted == history.life }
    for _ in 0..if is_current { 0 } else { 12 } {
      @place(id, @layout.extent_size())
      @pass_second()
    }

    if @state(id) != :active { @restart(id) } else { expect is_current }
  }

  @expect_recovery()
}
