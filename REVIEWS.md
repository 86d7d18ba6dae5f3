# Reviews

## 2027-01-07, at 709887e
One bug was found. No data was lost, and nothing was published that shouldn't have been.

### Bug: administrators who also approve warnings stall each other's publishing, and can get 503
**Input.** Make N accounts that are each both `reviewer` and `admin`, and authorized today. A writer saves N warnings, "Hot", and each account alone approves one. The first account also approves a root that includes them all. The writer makes 10 manuals on that root for each account. The N accounts then publish at the same time, each going through its own 10 manuals one after another. Nothing else is running.

**The right answer.** Every request gets 201 promptly. README.md lets an account hold any of the roles, the manuals are all different and all sound, and nothing that they rely on changes. When accounts that are only `admin` do the publishing, the whole job takes 0.3 s, with four of them or with eight.

**What it did.** The times vary from run to run, and the server's log reports deadlocks (40P01).

| N | The whole job | The slowest request | Replies |
|-|-|-|-|
| 2 | 10 s | 4 s | All 201 |
| 4, in three runs | 17 to 42 s | 30 s | All 201 |
| 8 | 166 s | 31 s | 23 of the 80 got 503 |

Some of the 503s said "it can't be done now", and others "it may have been done, so check before you try again". With N = 2, a single pair of requests sent together takes about a second.

### For the owner to decide
These were all seen, and none is counted as a bug.
- **A rename can hide a manual from someone who is paging through the outdated search.** With `hm000` to `hm100` all carrying an old warning, read the first page, rename `hm100` to `ha`, and read the next. It's empty, so the reader sees 100 of the 101, with no sign that one was missed. A new search finds them all. NOTES.md allows this, but it sits badly with its rules 6 and 15.
- **A manual with no problems can still be refused.** If its root includes a fragment of 200,000 bytes 41 times, `/problems` has four empty lists, and publishing gets 409 `too_large`.
- **Revoking a reviewer's token doesn't stop their approvals from counting.** A warning that only they had approved was published afterward. If the token was stolen, their dates or role have to go too.

An earlier ticket settled three more, which still behave as NOTES.md says. An author can approve their own words once someone else has saved them again. `{hot}}` is published as it stands, without the warning. A removed administrator can get the role back with a token that they issued.

### What else was tried
All of it was on the built program, with Postgres 15.
- 12,500 random steps against a model written for this review, with 547 publications. It compared refusals, texts, credited approvers, marks, rejections, renames, and the paged search and queue. Reviewers' dates began or ended yesterday, today or tomorrow.
- Odd names (`null`, `-`, 64 letters), odd text, and malformed JSON, dates, numbers and cursors.
- Strangers, and repeats with an `idempotency-key`, also after a rename or the loss of a role.
- Up to 16 callers at once, who created, revised, approved, turned down, renamed, published and set dates.
- Manuals of 9,991 fragments, published by six administrators at once, and while others wrote. Each took under 4 s. A search over 10,000 publications had each of them once.
- A database made by the build before renaming, and then eight `kill -9`s during renames and publishing. Every publication that had been answered was there, numbered with no gap.

## 2027-01-07, at 92a0f0d
No new bug was found. The code is the same as in the review above, so its bug is still open.

That deadlock has a second form, which whoever fixes it should try. An administrator who approved a manual's warning revokes the token or the role of another who is busy publishing it. That usually takes 1 to 2 s, where the first administrator took 0.1 s at most, and the log reports 40P01. It succeeded every time, with the publisher on up to 32 connections.

### For the owner to decide
These were all seen, and none is counted as a bug.
- **Approving and publishing ignore any body, and neither can be undone.** A reviewer who sent `{"approved": false, "reason": "wrong figure"}` to `…/approvals` got 201. They then couldn't reject the revision, and it was published. Publishing with `{"dry_run": true}` publishes. README.md says "No body", but a route that takes one refuses an unknown field with 400.
- **A misspelled search option is ignored.** `?include-superseded=true` gave an empty list where `?include_superseded=true` gave two publications.
- **The search on an unmarked part of a warning doesn't look inside it.** The warning `hot` includes `limit`, which includes `volts`. After `volts` changes, the searches on `hot` and on `volts` list the manual, and the one on `limit` is empty. README.md allows this, but it reads as an all-clear.
- **A writer can overwrite a correction without knowing.** A new revision can't say which one it was based on, and `If-Match` is ignored. The correction stays in the history, and only a reviewer can notice that it's gone.
- **The service can't show later that a warning's approver was authorized.** Once their dates are replaced, the publication still credits them, but the dates that it relied on are gone, as NOTES.md says.

### What else was tried
All of it was on the built program, with Postgres 15.
- Midnight, by moving the database's clock while publishing without a pause. The last publication was dated 23:59:59.996 on the reviewer's last day. After it came only refusals, and the queue asked for renewal. A period of just February 29 worked too.
- Three copies that started together on empty tables, with their connections cut every 0.3 s, and 987 callers who hung up. Retried with their keys, 562 publications and 2,818 revisions were each saved once.
- A dump and restore, after which a publication was the same to the byte and its database rule still held. Also stale statistics, and a database role with another time zone and date style.
- A long history: 7,500 publications of 302 fragments each, with 750 changes to the parts of one warning. The search had the right number of entries, at under 1.5 s a page.
- 1,500 races of three rejections and a withdrawal, half of them with three approvals too. Each had one outcome, and the losers got the right 409.
- Starvation. A manual of 9,901 fragments was published beside readers, writers and a quicker publisher. Approving, revising and setting dates each took under 1 s while eight administrators published it.
- Bursts of 300 publications by one administrator, 120 saves or approvals on one fragment, and 100 readers of a 7 MB text. None failed.
- Eight people who both write and review, beside four administrators who published and set their dates and roles. In 44,000 requests there was no deadlock.
- The `idempotency-key` with the largest revisions, sent six times at once, and reused with another body, path, account or token.

Not tried: a database whose default collation isn't C, since the development database can't make one.
