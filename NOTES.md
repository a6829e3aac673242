# Notes

There are no open questions for the owner.

## What must always hold
1. **Accounts.** Nobody joins without an unused invitation, and a shut account can do nothing. Only
   a restart makes an owner's account, and the newest can never be shut.
2. **Insurance.** No claim takes an artisan above the value they are insured to hold. A job that's
   resumed counts against their insurance throughout.
3. **Handovers.** A packet is with one artisan at a time, whose craft suited it when it was issued,
   and both sides weigh it at every handover. Nobody records for the other side.
4. **Holds.** A packet with a missing stone, excessive loss or too much scrap goes no further until
   the owner rules, and only the owner can undo a withdrawal. Splitting gets no packet past either.
5. **Metal and stones.** Metal issued and added equals metal returned, scrap and recorded loss, to
   the milligram. In a split, the metal returned is the parts', and each stone is in exactly one
   part. A packet's stones change only by a ruling, a join or a split. Adding work changes no
   weight, stone or account.
6. **Routes.** An operation is struck off only when its job ends, one at a time. Splitting and
   adding work keep all that a packet had left, in the same order and on the same terms. A join
   drops no operation unless the owner asks for that.
7. **Records.** What has been recorded is never changed or erased, and no artisan sees another's
   records.
8. **Statements.** A statement accounts for all the gold that its artisan was given, and nobody is
   charged for a loss unless the owner has ruled so. A job that's resumed shows as if it had never
   been held, and no statement changes when a packet is split or given more work.
9. **Refunds.** Only the owner refunds, and never more than that artisan was charged on that packet.
   A refund changes no packet.

## Other rules
- The side that gives a packet weighs first, and a weighing can't be changed. A mistyped one that's
  too far off gets the packet held. The owner's ruling then gives the right figures, or for a
  receipt, resumes the job.
- The books go by the workshop's scale. A difference found at issue, within the tolerance, is the
  workshop's loss or gain. A packet's metal is its gross weight less its stones' declared weights.
- Normal loss is a share of the metal issued, rounded down. The scales' tolerance isn't added to it.
- A return is also held for an extra stone, a gain above the tolerance, more solder than its
  operation allows, or weighing less than its stones, which counts as an excessive loss. A gain
  that's accepted is a negative loss, and earns no credit.
- Solder is the artisan's own, and is credited on their word, up to the operation's limit. It's as
  fine as the piece, as a hallmark needs, and only metal of one fineness can be joined.
- An operation's terms are fixed for a packet when it's posted, for a part's or a piece's own route
  when it's made, and for added work when it's added. The price and the tolerance are always the
  current ones.
- A packet's value to the insurer is its pure gold at the current price, plus its stones at the
  value declared when it was posted. Labor and alloy count for nothing.
- A claim stands if gold rises or the insurance is cut, but the packet isn't issued while the
  artisan is above their limit. What they already have isn't recalled.
- A packet counts against its artisan's insurance from the claim until it's checked in, or a
  ruling ends the job. A hold before it has left the workshop ends the claim. Values are rounded up
  to a cent.
- An artisan whose packet staff have held can still record its return, once, for the owner to see.
  The ruling is then the workshop's weighing, and needn't wait for the artisan's.
- Every ruling but `resume` ends the job, so a packet that's to be redone goes back on the board. If
  it charges the artisan, that's the loss above the normal one, in gold, and the missing stones, in
  euros.
- A ruling is final, though its charge can be refunded. It can't add a stone. A replacement, or one
  that turns up, is posted in a packet with an empty route, and joined to the packet once that's
  finished or withdrawn.
- A charge is refunded on the packet that it was made on, and not on its piece or its parts, at that
  packet's fineness. A refund's line has no `operation`, since it may be for several jobs.
- An artisan sees a refund's event without its `stage`, and with no `concerns`, since the packet may
  be in another's hands by then.
- A withdrawn packet can be joined, split or given more work by the owner, or put back on its route
  by a hold and a ruling. Its parts are withdrawn too.
- A piece does each component's work in turn, so an operation that two of them had left is done
  twice. A clerk may send `drop_work`, which changes nothing, since they join only finished packets.
- A held packet takes no added work, even from the owner, who has to rule first. Only the owner adds
  work to a withdrawn one, and that puts all that it had left back on its route too.
- Each split is judged by itself. Its limits on scrap and on loss take no account of earlier splits.
- A split packet's event has every part's weighing. A part's first event has just its own, with a
  count for each of the lots that it kept.
- A split is final. The packet still shows the stones and the operations that its parts took over,
  as a joined one does. An artisan who can see a part sees the id that it was split from.
- A statement's days are those of Italy. `owed_ug` is the gold charged less the solder added, and a
  job stays in `closing_ug` while it's held.
- No payments are recorded. A statement says what its period adds to the artisan's debt or credit.
- The board may show what a packet weighs after another artisan's job, and a claim may show that an
  id exists. How long a reply takes needn't be checked for what it gives away.
- A claim on any packet that isn't on the artisan's own board gets the same `not_on_board`, whether
  it's taken, held or for another craft.
- An artisan can read the history of their own jobs, including the notes on holds and rulings.
- Nobody is both staff and an artisan. An artisan is never removed: giving them no crafts stops new
  claims, and the issue of what they've claimed. They can still return what they have.
- An invitation works for whoever has its code, and can't be revoked. It's checked before the name
  and the password, so a stranger can't learn from a join which names are taken.
- Accounts can't be deleted, and a forgotten password can't be reset. A shut one keeps its name, its
  role and its packets, and a login to it gets 403 `shut_out`.
- Someone whose account was stolen joins under a new name, and the old account stays shut, since
  reopening it lets in whoever knows its password.
- Every owner's account has all the owner's rights until it's shut, and none can be made a clerk's.
- Owners' accounts are in the order that they were made, whatever the clock said. Those made before
  the service kept that order come first, and go by the clock among themselves.
- Nothing is issued to a shut artisan, even if they had claimed it: that gets 409 `artisan_shut`.
  Staff can still check in what they had returned, and the owner can rule on or resume their jobs.
- A packet or a piece has at most 100 kg, 100 lots of stones and 50 operations still to do, and a
  piece has 2 to 100 components. A split has 2 to 100 parts, which may total 100 kg, and 10,000
  stones a lot.
- An artisan may try 2,000 claims an hour, and there may be 100,000 accounts.
