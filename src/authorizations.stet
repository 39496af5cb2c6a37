// A document's authorizations, and their protocol numbers.
import ./documents { Ordinal }

// The authorization that was taken. It's final.
pub data Authorization {
  batch: Ordinal,
  revision: Ordinal,
  protocol: Text,

  // The content is dropped once it's authorized, or every run would load all that was ever sent.
  // This still tells a repeat of the document from a different one.
  content_hash: u64,

  was_withdrawn: Bool = false,  // whether it ended a withdrawal
}

// Any other authorization of the document, which is remembered so that a repeat of it is known.
pub data OtherAuthorization {
  query: Size,        // the request that it answers
  revision: Ordinal,  // the one that it was credited to, when it was first heard
  protocol: Text = "",
}

// Takes the protocol number of an authorization that's credited to this revision, if it's the same
// revision and there's no number yet.
pub fn Authorization.fill_in_protocol(edit self, revision: Ordinal, protocol: Str) {
  if revision == @revision { fill_in(edit @protocol, protocol) }
}

// Takes the protocol number of a repeat, if there's no number yet.
pub fn OtherAuthorization.fill_in_protocol(edit self, protocol: Str) {
  fill_in(edit @protocol, protocol)
}

// A protocol number never changes, but one that's missing can come later.
fn fill_in(edit protocol: Text, given: Str) {
  if protocol.is_empty() { protocol = given }
}

// Whether it's the same as `before`, unless that had no protocol number and it has gained one.
pub spec fn is_kept(granted: Authorization?, before: Authorization) -> Bool {
  granted is some(now)
    and Authorization { ..now, protocol: before.protocol } == before
    and (before.protocol.is_empty() or now.protocol == before.protocol)
}
