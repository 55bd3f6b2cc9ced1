// Lets claims say what a function has written. It takes no space or time in the built program.
import io

// The pieces that have been passed on, in order.
pub type Sent { pub readonly pieces: ProofOnly<List<List<u8>>> = proof_only([]) }

pub fn Sent.new() -> Sent { Sent {} }

pub spec fn Sent.bytes(self) -> [u8] { concatenated(@pieces) }

pub spec fn concatenated(pieces: [List<u8>]) -> [u8] { pieces.flat_map(piece => piece) }

// All output has to go through here, or claims won't see it.
pub inline fn Sent.pass(edit self, piece: [u8], add: fn([u8]) fails io.Error) {
  claim if succeeds { @pieces == old @pieces + [piece] }

  add(piece)
  @pieces = proof_only(@pieces + [piece])
}
