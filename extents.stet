// Lets several senders place blocks in a relay's memory without asking each time.
//
// A Relay grants extents of its region to each Sender, which places blocks in them by itself.
// Numbered notices return the blocks that are freed, and recall extents for busier senders. Neither
// side does any input or output, and packets between them may be lost, repeated or reordered.

pub module

import ./layout
import ./packets
import ./peer
import ./refusals
import ./region
import ./relay
import ./sender
import ./timing

pub type Relay = relay.Relay
pub type Block = region.Block
pub type Sender = sender.Sender
pub type SenderState = sender.State
pub type SenderId = packets.SenderId
pub type Life = packets.Life
pub type Cap = peer.Cap

pub type Layout = layout.Layout
pub type ExtentCount = layout.ExtentCount
pub type UnitSize = layout.UnitSize
pub type UnitCount = layout.UnitCount

pub type Timing = timing.Timing
pub type Delay = timing.Delay
pub type Interval = timing.Interval

pub type Unplaced = refusals.Unplaced
pub type BadPacket = refusals.BadPacket

// Returns the id in a packet, which is that of the sender it's from or for. Anyone can write any
// id, so drop a packet unless your link vouches that it came from that sender.
pub fn sender_of(packet: [u8]) -> SenderId fails BadPacket {
  claim never panics

  packets.parse(packet).sender
}
