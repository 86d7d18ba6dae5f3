# Reviews

## 2027-01-07, at 709887e
One bug was found. No data was lost, and nothing was published that shouldn't have been.

### Bug: administrators who also approve warnings stall each other's publishing, and can get 503
**Input.** Make N accounts that are each both `reviewer` and `admin`, and authorized today. A writer saves N warnings, "Hot", and each account alone approves one. The first account also approves a root that includes them all. The writer makes 10 manuals on that root for each account. The N accounts then publish at the same time, each going through its own 10 manuals one after another. Nothing else is running.

**The right answer.** Every request gets 201 promptly. README.md lets an account hold any of the roles, the manuals are all different and all sound, and nothing that they rely on changes. When accounts that are only `admin` do the publishing, the whole job takes 0.3 s, with four of them or with eight.

**What it did.** The times vary from run to run, and the server's log reports deadlocks (40P01).

| N | The whole job | The slowest request | Replies |
|-|-|-|-|
| 2 | 10 s | 4 s | All 201 |
| 4, in three runs | 17 to 42 s | 30 s | All 201 |
| 8 | 166 s | 31 s | 23 of the 80 got 503 |

Some of the 503s said "it can't be done now", and others "it may have been done, so check before you try again". With N = 2, a single pair of requests sent together takes about a second.

### For the owner to decide
These were all seen, and none is counted as a bug.
- **A rename can hide a manual from someone who is paging through the outdated search.** With `hm000` to `hm100` all carrying an old warning, read the first page, rename `hm100` to `ha`, and read the next. It's empty, so the reader sees 100 of the 101, with no sign that one was missed. A new search finds them all. NOTES.md allows this, but it sits badly with its rules 6 and 15.
- **A manual with no problems can still be refused.** If its root includes a fragment of 200,000 bytes 41 times, `/problems` has four empty lists, and publishing gets 409 `too_large`.
- **Revoking a reviewer's token doesn't stop their approvals from counting.** A warning that only they had approved was published afterward. If the token was stolen, their dates or role have to go too.

An earlier ticket settled three more, which still behave as NOTES.md says. An author can approve their own words once someone else has saved them again. `{hot}}` is published as it stands, without the warning. A removed administrator can get the role back with a token that they issued.

### What else was tried
All of it was on the built program, with Postgres 15.
- 12,500 random steps against a model written for this review, with 547 publications. It compared refusals, texts, credited approvers, marks, rejections, renames, and the paged search and queue. Reviewers' dates began or ended yesterday, today or tomorrow.
- Odd names (`null`, `-`, 64 letters), odd text, and malformed JSON, dates, numbers and cursors.
- Strangers, and repeats with an `idempotency-key`, also after a rename or the loss of a role.
- Up to 16 callers at once, who created, revised, approved, turned down, renamed, published and set dates.
- Manuals of 9,991 fragments, published by six administrators at once, and while others wrote. Each took under 4 s. A search over 10,000 publications had each of them once.
- A database made by the build before renaming, and then eight `kill -9`s during renames and publishing. Every publication that had been answered was there, numbered with no gap.
