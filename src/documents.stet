// Fiscal documents, as the provider supplies them.
import bytes { Bytes }
import json { Json }

// The provider's name for a document, such as its access key.
pub type Id = Text where not it.is_empty(), "can't be empty"

// The customer whose document it is. Documents with none count together as one more issuer.
pub type Issuer = Text where not it.is_empty(), "can't be empty"

// Revisions, batches and queries are all numbered from 1.
pub type Ordinal = Int where it >= 1

pub type Kind = invoice | correction | cancellation | return_note

pub Kind is Json { return_note as "return" }

// Where the tax service takes a document.
pub type Address = invoices | events

pub data Document {
  id: Id,
  issuer: Issuer? = none,
  kind: Kind,
  revision: Ordinal = 1,
  deadline: Moment,
  depends_on: List<Id> = [],
  content: Text,  // What the tax service is to receive. It's passed on unread.
} where not depends_on.has(id), "a document can't depend on itself"

pub Document is Json
pub Document is Bytes

// What the documents of one call to the service must have in common.
pub data Route { issuer: Issuer?, address: Address }

pub fn Document.route(self) -> Route {
  claim result.issuer == @issuer
  claim (result.address is :events) == (@kind is :correction | :cancellation)

  Route { issuer: @issuer, address: @kind.address() }
}

table Kind.address(self) -> Address {
  :invoice or :return_note     => :invoices
  :correction or :cancellation => :events
}

pub table Kind.label(self) -> Str {
  :invoice      => "invoice"
  :correction   => "correction"
  :cancellation => "cancellation"
  :return_note  => "return"
}
