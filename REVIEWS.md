# Reviews

## 2027-01-09, of 0f1403d: no bug found

**Tried on the built server:**
- Strangers, unenrolled members, shut accounts, and the owner demoting themselves. Odd names, numbers,
  dates and cursors. Idempotency keys that were repeated, reused, and sent 20 times at once.
- 72,000 random steps from eight callers at once, then `kill -9`. None got a 500 or was lost. The
  metal added up across all splits and joins, and each artisan's value held and gold still out
  matched their packets. Of 30 claims that raced for the cover for three, three succeeded.
- Data from the first build (59b0c38), with packets at every stage. It read the same, took more
  work, and its held jobs resumed. A journal cut short, and a second server on one folder, are
  refused at the start.
- The largest split, a join of 100 packets, a board of 150,000 and a statement of 76,000 lines. None
  took over 0.1 s. Statements weren't tried across a change of summer time.

**For the owner to decide,** worst first. Each is as the notes or the server library say, so none is
counted as a bug. The tolerance is 5 mg, the normal loss 100 bp, and the fineness 750.
1. **Splits can write off metal as loss, with no scrap to show and no hold.** A clerk split a 10,000
   mg ring into 9,401 mg and 99 parts of 1 mg, which lost 500 mg, and joined the parts again. After
   ten rounds the ring weighed 5,000 mg, and its own account showed `loss_mg` 0. The loss is only in
   the ten split packets, and no route totals it. The owner settled that each split is judged by
   itself, but that ticket spoke of scrap (five splits left 311 mg of 10,000), and not of loss.
2. **A stolen owner's account can't be shut.** A restart with a new `OWNER_NAME` makes a second owner,
   with no invitation, which README.md doesn't say. That gets round a forgotten password. But the
   new owner gets 409 `own_account` on shutting the old one, and 403 `outranked` on demoting it, so
   both keep full rights for good.
3. **Replacing a stone can drop the setting.** A ring that lost a stone was withdrawn with `setting`
   to do, and joined to a new stone with an empty route, as NOTES.md describes. The piece was
   `finished`, with no warning. A join keeps none of a withdrawn component's operations, though a
   split and `add-work` keep them all.
4. **Solder that was never added earns gold.** A setter took 10,000 mg, returned it untouched and
   declared 100 mg of solder. It wasn't held, and her `owed_ug` fell by 75,000.
5. **A packet that's wholly lost still gets its normal loss.** A ruling of 0 mg on a 10,000 mg ring
   charged 9,900. With `same_operation`, the empty packet went back on the board, and was claimed.
6. **A held packet takes no added work (409 `held`), nor a withdrawn one from a clerk (403),** though
   the ticket lists neither refusal. That's the open question in NOTES.md, and the safer choice.
7. **Loose stones can't be issued if the scale reads 1 mg light.** 100 mg of stones weighed at 99 got
   422 `lighter_than_stones`, although that's within the tolerance.

## 2027-01-09, of 9b9028d: no bug found

This second review looked where the first didn't. The code is the same.

**Tried on the built server:**
- One data folder taken through the builds of 18c2b4a, af65449 and e159158 to this one, with 4,000
  random steps tried on each and `kill -9` between. Everything read the same after each upgrade. Both
  artisans' statements (829 lines) matched totals worked out afresh from the raw weighings, and each
  saw just their own events. Going back a build is refused at the start, and harms nothing.
- Memory full, a journal that can't grow, and a data folder that's a link, or is moved, removed or
  replaced while in use. The link works. In the other cases writes get 507 or 503, and every saved
  write was there after a restart, wherever the folder had been kept.
- Twelve stops, by SIGTERM and `kill -9`, under eight callers who retried by key. Each of 23,192
  packets was posted once. A dismissed clerk's repeat doesn't get the stored reply.
- Misspelled, doubled and fractional fields, odd names of operations, dates from the year 0 to 9999,
  and an artisan's name as `OWNER_NAME`, which gives her no rights.
- Paging through 450 of the largest packets, 16 of the largest splits at once, and 7 MB of nested
  JSON. No row was missed, and none of those took over 0.4 s.

**Tried on a simulated clock:** an issue every hour across both of 2027's changes of summer time. The
statements of those days had the right 23 and 25 lines, and the right totals.

**For the owner to decide,** worst first, and besides the seven above. None is counted as a bug, since
each follows from the notes, a ticket or the server library. The terms are as above.
1. **A wrong charge stays on the statement for good.** A 10,000 mg ring came back at 9,800, and the
   owner typed 980 in a ruling that charged the artisan. A hold and a second ruling put the packet's
   `loss_mg` right, at 200. But the artisan's `owed_ug` stayed at 6,652,500, where 75,000 was meant,
   and their `loss_ug` no longer agreed with the packet. Nor does any route lift the charge for a stone
   that turns up. Rulings are final, but nothing warns of a figure that's far from both weighings.
2. **A mistyped posting can only be corrected as a loss.** A 10,000 mg ring was posted as 100,000. After
   a hold and a ruling, its account showed `loss_mg` 90,000, of gold that never existed. No route
   cancels a posting, or corrects its fineness or its stones' value, which the insurance goes by.
3. **Changing one of an operation's terms resets those that aren't sent.** `polish` had `max_scrap_bp`
   100. A `PUT` with just its craft and a new normal loss put that back to 5,000, so later packets may
   come back half scrap with no hold. Only the reply shows it.
4. **The limit on scrap is for each job, as it is for each split.** At the default limit, four jobs took
   a 10,000 mg ring to 625 mg and 9,375 of scrap. It was never held, and ended `finished`.
5. **`/healthz` answers 200 while nothing can be saved,** whether the journal is full or the data folder
   is gone. So a monitor that goes by it won't notice that every handover is being refused.
6. **A join that's repeated under its idempotency key gets 403 `not_invited`,** though the account was
   made. Someone whose first reply was lost isn't told that they can simply log in.
7. **Setting the clock back** lets an expired invitation work again. It can also date a check-in before
   its issue, and that day's statement then had `closing_ug` -7,500,000. The full one was right.
8. **A misspelled query is ignored,** though a misspelled field in a body is refused. A statement with
   `?form=2027-01-10` covered all time, and its reply doesn't say what period it's for.
