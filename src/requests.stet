// What a run hands to the sender, for the tax service.
import json { Json }
import ./documents { Document, Ordinal }

pub data Batch { batch: Ordinal, written_at: Moment, documents: List<Document> }

pub Batch is Json
