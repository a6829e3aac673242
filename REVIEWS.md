# Reviews

## 2027-01-09, of 0f1403d: no bug found

**Tried on the built server:**
- Strangers, unenrolled members, shut accounts, and the owner demoting themselves. Odd names, numbers,
  dates and cursors. Idempotency keys that were repeated, reused, and sent 20 times at once.
- 72,000 random steps from eight callers at once, then `kill -9`. None got a 500 or was lost. The
  metal added up across all splits and joins, and each artisan's value held and gold still out
  matched their packets. Of 30 claims that raced for the cover for three, three succeeded.
- Data from the first build (59b0c38), with packets at every stage. It read the same, took more
  work, and its held jobs resumed. A journal cut short, and a second server on one folder, are
  refused at the start.
- The largest split, a join of 100 packets, a board of 150,000 and a statement of 76,000 lines. None
  took over 0.1 s. Statements weren't tried across a change of summer time.

**For the owner to decide,** worst first. Each is as the notes or the server library say, so none is
counted as a bug. The tolerance is 5 mg, the normal loss 100 bp, and the fineness 750.
1. **Splits can write off metal as loss, with no scrap to show and no hold.** A clerk split a 10,000
   mg ring into 9,401 mg and 99 parts of 1 mg, which lost 500 mg, and joined the parts again. After
   ten rounds the ring weighed 5,000 mg, and its own account showed `loss_mg` 0. The loss is only in
   the ten split packets, and no route totals it. The owner settled that each split is judged by
   itself, but that ticket spoke of scrap (five splits left 311 mg of 10,000), and not of loss.
2. **A stolen owner's account can't be shut.** A restart with a new `OWNER_NAME` makes a second owner,
   with no invitation, which README.md doesn't say. That gets round a forgotten password. But the
   new owner gets 409 `own_account` on shutting the old one, and 403 `outranked` on demoting it, so
   both keep full rights for good.
3. **Replacing a stone can drop the setting.** A ring that lost a stone was withdrawn with `setting`
   to do, and joined to a new stone with an empty route, as NOTES.md describes. The piece was
   `finished`, with no warning. A join keeps none of a withdrawn component's operations, though a
   split and `add-work` keep them all.
4. **Solder that was never added earns gold.** A setter took 10,000 mg, returned it untouched and
   declared 100 mg of solder. It wasn't held, and her `owed_ug` fell by 75,000.
5. **A packet that's wholly lost still gets its normal loss.** A ruling of 0 mg on a 10,000 mg ring
   charged 9,900. With `same_operation`, the empty packet went back on the board, and was claimed.
6. **A held packet takes no added work (409 `held`), nor a withdrawn one from a clerk (403),** though
   the ticket lists neither refusal. That's the open question in NOTES.md, and the safer choice.
7. **Loose stones can't be issued if the scale reads 1 mg light.** 100 mg of stones weighed at 99 got
   422 `lighter_than_stones`, although that's within the tolerance.
