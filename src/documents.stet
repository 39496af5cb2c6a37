// Fiscal documents, as the provider supplies them.
import bytes { Bytes }
import json { Json }

// The provider's name for a document, such as its access key.
pub type Id = Text where not it.is_empty(), "can't be empty"

// The customer whose document it is. Documents with none count together as one more issuer.
pub type Issuer = Text where not it.is_empty(), "can't be empty"

// Revisions, batches and queries are all numbered from 1.
pub type Ordinal = Int where it >= 1

pub type Kind = invoice | correction | cancellation | return_note

pub Kind is Json { return_note as "return" }

pub data Document {
  id: Id,
  issuer: Issuer? = none,
  kind: Kind,
  revision: Ordinal = 1,
  deadline: Moment,
  depends_on: List<Id> = [],
  content: Text,  // What the tax service is to receive. It's passed on unread.
} where not depends_on.has(id), "a document can't depend on itself"

pub Document is Json
pub Document is Bytes

pub table Kind.label(self) -> Str {
  :invoice      => "invoice"
  :correction   => "correction"
  :cancellation => "cancellation"
  :return_note  => "return"
}
