# Notes

## Open questions
None.

## Rules that always hold
1. A publication reads the same forever, even if its manual is renamed, and so does each revision that it lists.
2. Nobody approves a revision that they wrote, whatever roles they hold.
3. Nothing unapproved is published, however deeply it is nested.
4. No word of a safety warning is published without an approval from someone who is authorized that day, whichever fragment holds it.
5. No manual is published if one of its fragments includes itself through any chain. A refusal names the fragments at fault.
6. When any part of a warning changes, asking about the warning finds every published manual that still carries the older part in it. No more are published once the new revision has been saved, unless it's turned down. Turning down a draft never hides a manual that carries something older than the current revision.
7. Only writers write, only a revision's author withdraws it, only reviewers approve or reject, and only administrators publish or change who may do what.
8. A publication's text is its root's with each inclusion replaced, and it lists exactly the revisions in that text.
9. Nobody is shown a token, apart from the administrator who issues it.
10. Once a token, a role or a reviewer's dates have been taken away, no request that needs them saves anything, even one that had already begun.
11. No revision is ever both approved and turned down, even if the two requests arrive together. Turning down is final, and no revision that's turned down is ever published.
12. Every fragment that a manual's problems name in `unapproved` or `unauthorized_warnings` is in the review queue.
13. No name ever belongs to two manuals, even if the requests arrive together. A name that a manual has, or once had, is kept for it.
14. A manual's publications are numbered from 1 with no gap or repeat, even if it's renamed while it's being published.
15. Renaming never adds a manual to the outdated search, or drops one from it.
16. Publishing never deadlocks with another request, whatever roles the callers hold.
17. No write ignores what its body says, and no route but `/healthz` ignores an option.
18. Someone who pages to the end of the outdated search with no error has seen, just once, each publication that was in it all along.

## Other rules
- All that a warning includes, at any depth, is part of that warning. That's decided for each manual: the stricter rule holds for a fragment that it uses both inside and outside a warning, and the ordinary one if it's only outside, whatever other manuals do. No mark changes.
- `unauthorized_warnings` names each marked or included fragment that lacks the approval itself, once. One that doesn't exist is only `missing`.
- A revision may include a fragment that doesn't exist yet, or one that leads back to it. Only publishing refuses those.
- A text, a reason or an account's name can't contain the character U+0000.
- Marking a fragment as a warning takes a new revision, and so a new approval. Once a marked revision is approved, the fragment can never be unmarked.
- A body of only spaces isn't empty, so it gets 400. Spaces in or around `{}` are fine.
- An approval can't be withdrawn. Save a new revision instead.
- Withdrawing takes the writer role, so an author who has lost it gets 403 `wrong_role`.
- The outdated search on a fragment whose revisions are all turned down is empty, and not a 404.
- Each page of the review queue shows that moment. A revision that comes back into the queue has its old place, which may be on a page that was already read.
- A reviewer who loses the role is no longer authorized, whatever their dates. Revoking only their token doesn't end their authorization.
- One account's writes take turns. Changing its token, its roles or its dates waits for those that are ahead in the queue. A read that has begun may still finish.
- Setting a reviewer's dates replaces all of their earlier ones, which aren't kept.
- The first administrator's roles can't be changed, and it has no token but ADMIN_TOKEN.
- No account, fragment or manual is deleted, and only a manual can be renamed. It keeps its id, its root and its publications.
- Every name that a manual has had reads all of its publications, and their list.
- A publication's `manual` stays the name that it was published under.
- Once a rename has been answered, nothing is published under the former name. A request to publish that had already begun gets 404.
- Each page of the manuals or of the outdated search shows that moment. An item that's added between two pages may fall on one that was already read.
- A publication credits each revision to its earliest approver, and each part of a warning to the earliest who is authorized that day.
- Publishing a manual that hasn't changed makes another publication.
- Days are in UTC.
- A reviewer's dates limit all approving: nobody approves anything on a day outside them. On the day of publishing, only the approvers of warnings and their parts are looked at again.
- Publishing never passes over a pending revision for an older approved one. If the current one is pending, it's refused.
- A manual "still carries" what its latest publication has. That's outdated from when a newer revision is saved, approved or not, until every newer one is turned down. Superseded publications are listed on request.
- A revision's author is the account that saved it. If someone else saves the same words again, their first author may approve them.
- A stray `}}` is ordinary words, so `{hot}}` includes nothing.
- One account's load isn't limited.
- Administrators are trusted. They issue every token, so they could act as anyone.
