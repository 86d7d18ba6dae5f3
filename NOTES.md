# Notes

## Rules that always hold
1. A publication reads the same forever, even if its manual is renamed, and so does each revision that it lists.
2. A publication's text is its root's with each inclusion replaced, and it lists exactly the revisions in that text.
3. Nothing unapproved is published, however deeply it is nested.
4. No word of a safety warning is published without an approval from someone who is authorized that day, whichever fragment holds it.
5. No manual is published if one of its fragments includes itself through any chain.
6. A refusal to publish names the fragments at fault, and each that it names as `unapproved` or in `unauthorized_warnings` is in the review queue.
7. Nobody approves a revision that they wrote, whatever roles they hold.
8. No revision is both approved and turned down, even if the two requests arrive together. Both are final, so no revision that's turned down is ever published.
9. When any part of a warning changes, the outdated search on the warning finds every published manual that still carries the older part in it. Turning a revision down never hides one that carries something older than the current revision, and renaming never adds or drops one. Whoever pages to the end with no error has seen, just once, each publication that was in the search all along.
10. Once a new revision has been saved, no older one of that fragment is published, unless every newer one is turned down. If the current revision is pending, publishing is refused.
11. Only writers write, only a revision's author withdraws it, only reviewers approve or reject, and only administrators publish or change who may do what.
12. Once a token, a role or a reviewer's dates have been taken away, no request that needs them saves anything, even one that had already begun.
13. Nobody is shown a token, apart from the administrator who issues it.
14. A name that a manual has, or once had, never belongs to another, even if the requests arrive together.
15. A manual's publications are numbered from 1 with no gap or repeat, even if it's renamed while it's being published.
16. Publishing never deadlocks with another request, whatever roles the callers hold.
17. No write ignores what its body says, and no route but `/healthz` ignores an option.

## Other rules
### Accounts
- An account's name has 1 to 100 characters, and a list of roles can't repeat one.
- The first administrator's roles can't be changed, and it has no token but ADMIN_TOKEN.
- Setting a reviewer's dates replaces all of their earlier ones, which aren't kept. Days are in UTC.
- Nobody approves or rejects anything on a day outside their dates. Dates authorize only an account that holds the reviewer role.
- One account's writes take turns. Changing its token, its roles or its dates waits for those that are ahead in the queue. A read that has begun may still finish.

### Revisions
- A revision may include a fragment that doesn't exist yet, or one that leads back to it. Only publishing refuses those.
- A revision's author is the account that saved it. If someone else saves the same words again, their first author may approve them.
- Marking a fragment as a warning takes a new revision, and so a new approval. Once a marked revision is approved, the fragment can never be unmarked.

### Publishing
- Whether a fragment is part of a warning is decided for each manual. The stricter rule holds if the manual uses it both inside and outside a warning, and the ordinary one if it's only outside, whatever other manuals do.
- On the day of publishing, only the approvers of warnings and their parts are looked at again.
- `unauthorized_warnings` names each marked or included fragment that lacks the approval itself, once. One that doesn't exist is only `missing`.
- A publication credits each revision to its earliest approver, and each part of a warning to the earliest who is authorized that day.
- Publishing a manual that hasn't changed makes another publication.
- Once a rename has been answered, nothing is published under the former name. A request to publish that had already begun gets 404.

### Lists and requests
- A publication is outdated from when a newer revision is saved, approved or not, until every newer one is turned down. The search on a fragment whose revisions are all turned down is empty, and not a 404.
- Each page of a list shows that moment. An item that's added between two pages may fall on one that was already read, and so may a revision that comes back into the review queue, since it has its old place.
- No account, fragment or manual is deleted, and only a manual can be renamed.
- A text, a reason or an account's name can't contain the character U+0000.
- A body of only spaces isn't empty, so it gets 400. Spaces in or around `{}` are fine.
