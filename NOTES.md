# Notes

## Open questions
SPEC.md is a short brief. These were decided without the owner.

- **What does the tax service's side look like?** The brief gives no formats, and the command only
  writes and reads files. So the formats are our own JSON, a document's content is passed on unread,
  and another program, the sender, talks to the service.
- **May a batch mix kinds?** It does here, and holds 50 documents unless a run says otherwise. If the
  service takes invoices and events at separate addresses, the sender has to split a batch.
- **Is a document still sent after its deadline?** It is, ahead of those that aren't late. The
  service decides whether to accept it.
- **What if an earlier request turns out to have authorized a document that was later rejected?** A
  late response may not undo the rejection, but the document may really be authorized. So it stays
  rejected, and is queried until a newer answer settles it.
- **How is a rejection mended?** The provider gives the document again with a higher revision.

## Rules that must always hold
1. A document whose outcome is unknown is never sent again until a status query has found that the
   service doesn't have it, or the service has rejected it and the provider has revised it.
2. Nothing is sent until every document that it depends on is authorized.
3. No document is in two open batches.
4. A late response never undoes a later confirmed status, and an authorization is final.
5. A document that could be sent is never passed over for a less urgent one.
6. A crash or a second run at the same time never loses an accepted document, and never hands the
   sender the same batch twice.
