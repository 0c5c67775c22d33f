// A household's link holds their whole invitation, and nothing else. So it needs no server, and no
// guest can find another household's events in it.
import codec
import json
import ./invitation { Invitation }

pub const prefix = "invitation="

pub fn to_fragment(shown: Invitation) -> Text { "{prefix}{codec.base64_url(json.encode(shown))}" }

pub fn from_fragment(fragment: Str) -> Invitation? {
  decoded = try codec.from_base64(try fragment.strip_prefix(prefix))
  json.try_decode<Invitation>(try decoded.utf8())
}

pub proof fn link_reads_back(shown: Invitation) { claim from_fragment(to_fragment(shown)) == shown }

test "an invitation reads back from its link" (shown: Invitation) {
  expect from_fragment(to_fragment(shown)) == shown
}
