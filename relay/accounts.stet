// What network.stet needs to know of a relay. It's all only for proofs.
part of relay

pub spec fn Relay.layout(self) -> Layout { @region.layout }

pub spec fn Relay.life(self) -> Life { @life }

internal spec fn Relay.standing_of(self, id: SenderId) -> Standing {
  if @owners.get(id) is some(owner) and owner < @peers.size {
    @peers[owner].standing()
  } else {
    Standing {}
  }
}

pub spec fn Relay.latest_life_of(self, id: SenderId) -> Life { @standing_of(id).latest_life }

pub spec fn Relay.has(self, block: Block) -> Bool { @region.has(block) }

pub spec fn Relay.holds(self, at: Int) -> Bool { @region.holds(at) }

pub spec fn Relay.is_owner(self, id: SenderId, extent: Int) -> Bool {
  @owners.get(id) is some(owner)
    and @region.extents.get(extent) is some(found)
    and found.owner() == owner
}

pub spec fn Relay.lends(self, id: SenderId, unit: Int) -> Bool {
  @owners.get(id) is some(owner) and @region.lends(owner, unit)
}

// Whether a sender has no extent, no place in line and nothing set aside.
pub spec fn Relay.has_nothing_for(self, id: SenderId) -> Bool {
  if @owners.get(id) is some(owner) {
    @region.has_none_for(owner)
      and not @waiting.has(owner)
      and every _, other in @set_aside { other != owner }
  }
}

pub spec fn Relay.keeps_ledgers_of(self, before: Relay) -> Bool {
  @life == before.life and every id: SenderId { @standing_of(id) == before.standing_of(id) }
}

internal proof fn balances(relay: Relay, id: SenderId, unit: Int) {
  spec standing = relay.standing_of(id)
  claim standing.ledger.is_valid() and standing.life <= standing.latest_life
  claim if standing.has_left {
    relay.has_nothing_for(id)
  } else {
    Int(relay.lends(id, unit)) == standing.ledger.balance(unit, relay.layout().unit_size)
  }
}
