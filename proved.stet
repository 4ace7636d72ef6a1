// The package's promises that take more than one call, proved of the calls that a user makes. This
// file has no "pub module" line, so users can't import it.

import ./anybase { Codec }

// All bytes come back exactly, in any alphabet and with any options.
pub fn bytes_come_back(codec: Codec, bytes: [u8]) -> Bool {
  claim succeeds and result

  codec.decode(codec.encode(bytes)) == bytes
}
