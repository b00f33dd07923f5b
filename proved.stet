// Laws that take several calls. Each function here makes the real calls, and claims that the law
// held. Users can't import this file.
import ./layout { ExtentCount }
import ./ranges { Part }
import ./relay { Relay }
import ./sender { Sender }
import ./timing { Delay }

// A notice's ranges read back as they were written.
pub fn ranges_read_back(parts: [Part], extent_count: ExtentCount) -> Bool {
  proved require ranges.ascend(parts), parts.size <= ranges.max_ranges
  proved require every part in parts { part.extent < extent_count and part.units != 0 }
  claim succeeds and result

  var body = List<u8>(), found = List<Part>()
  ranges.write(parts, edit body)
  ranges.read(body, extent_count, edit found)
  proof ranges.same_units(found, parts)
  found == parts
}

// Rule 3. A packet that was accepted is accepted again, and the second time changes nothing at all.
pub fn twice_is_once_for_a_sender(
  edit sender: Sender,
  bytes: [u8],
  now: MonotonicTime,
  delay: Delay,
) -> ProofOnly<Bool> {
  claim succeeds and result

  sender.receive(bytes, now) catch _ { return proof_only(true) }
  spec once = sender
  sender.receive(bytes, now + delay)
  proof_only(identical(sender, once))
}

pub fn twice_is_once_for_the_relay(
  edit relay: Relay,
  bytes: [u8],
  now: MonotonicTime,
  delay: Delay,
) -> ProofOnly<Bool> {
  claim succeeds and result

  _ = relay.receive(bytes, now) catch _ { return proof_only(true) }
  spec once = relay
  block = relay.receive(bytes, now + delay)
  proof_only(block is none and identical(relay, once))
}
