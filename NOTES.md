# Notes

There are no open questions for the owner.

## What must always hold
1. **Accounts.** Nobody joins without an unused invitation, and a shut account can do nothing. Only
   a restart makes an owner's account, and the newest can never be shut.
2. **Insurance.** No claim takes an artisan above the value they are insured to hold. A job that's
   resumed counts against their insurance throughout.
3. **Handovers.** A packet is with one artisan at a time, whose craft suited it when it was issued,
   and both sides weigh it at every handover. Nobody records for the other side.
4. **Holds.** A packet with a missing stone, excessive loss or too much scrap goes no further until
   the owner rules, and only the owner can undo a withdrawal. Splitting gets no packet past either.
5. **Metal and stones.** Metal issued and added equals metal returned, scrap and recorded loss, to
   the milligram. In a split, the metal returned is the parts', and each stone is in exactly one
   part. A packet's stones change only by a ruling, a join or a split. Adding work changes no
   weight, stone or account.
6. **Routes.** An operation is struck off only when its job ends, one at a time. Splitting and
   adding work keep all that a packet had left, in the same order and on the same terms. A join
   drops no operation unless the owner asks for that.
7. **Records.** What has been recorded is never changed or erased, and no artisan sees another's
   records.
8. **Statements.** A statement accounts for all the gold that its artisan was given, and nobody is
   charged for a loss unless the owner has ruled so. A job that's resumed shows as if it had never
   been held, and no statement changes when a packet is split or given more work.
9. **Refunds.** Only the owner refunds, and never more than that artisan was charged on that packet.
   A refund changes no packet.

## Other rules

### Insurance and claims
- A packet's value to the insurer is its pure gold at the current price, plus its stones at the
  value declared when it was posted, rounded up to a cent. Labor and alloy count for nothing.
- A packet counts against its artisan's insurance from the claim until it's checked in, or a ruling
  ends the job. A hold before it has left the workshop ends the claim.
- A claim stands if gold rises or the insurance is cut, but the packet isn't issued while the
  artisan is above their limit. What they already have isn't recalled.
- An artisan is never removed: giving them no crafts stops new claims, and the issue of what they've
  claimed. They can still return what they have.
- A claim on any packet that isn't on the artisan's own board gets the same `not_on_board`, whether
  it's taken, held or for another craft.

### Weighings
- The side that gives a packet weighs first. A mistyped weighing can't be changed, and gets the
  packet held if it's too far off.
- The books go by the workshop's scale. A difference found at issue, within the tolerance, is the
  workshop's loss or gain.
- Normal loss is a share of the metal issued, rounded down. The scales' tolerance isn't added to it.
- A return is also held for an extra stone, a gain above the tolerance, or weighing less than its
  stones, which counts as an excessive loss. A gain that's accepted is a negative loss, and earns no
  credit.
- Solder is the artisan's own, and is credited on their word, up to the operation's limit. It's as
  fine as the packet's metal, as a hallmark needs.

### Rulings
- A ruling on a packet that's out is the workshop's weighing of it, and needn't wait for the
  artisan's.
- A ruling is final, though its charge can be refunded. Since it can't add a stone, a replacement,
  or one that turns up, is posted in a packet with an empty route. That's joined to the packet once
  it's finished or withdrawn.
- A hold and a ruling can put a withdrawn packet back on its route.
- A charge is refunded on the packet that it was made on, and not on its piece or its parts. A
  refund's line has no `operation`, since it may be for several jobs.

### Joins and splits
- A join and a split are final. The packet still shows the stones and the operations that its piece
  or its parts took over.
- A clerk may send `drop_work`, which drops nothing, since they join only finished packets.
- A split packet's event has every part's weighing. A part's first event has just its own, with a
  count for each of the lots that it kept.

### What an artisan sees
- A statement's days are those of Italy. `owed_ug` is the gold charged less the solder added, and a
  job stays in `closing_ug` while it's held. No payments are recorded, so a statement says only what
  its period adds to the artisan's debt or credit.
- An artisan's history of their own jobs includes the notes on holds and rulings.
- The board may show what a packet weighs after another artisan's job, and a part shows the id that
  it was split from.

### Members' accounts
- An invitation works for whoever has its code, and can't be revoked. It's checked before the name
  and the password, so a stranger can't learn which names are taken.
- Accounts can't be deleted, and a forgotten password can't be reset. A clerk or an artisan whose
  account was stolen joins under a new name, and the old account stays shut.
- A shut account keeps its name, its role and its packets, and a login to it gets 403 `shut_out`. An
  issue to it gets 409 `artisan_shut`, but staff can still check in what it had returned, and the
  owner can rule on or resume its jobs.
- Every owner's account has all the owner's rights until it's shut, and none can be made a clerk's.
- Owners' accounts are in the order that they were made, whatever the clock said. Those made before
  the service kept that order come first, and go by the clock among themselves.

### Sizes
- A packet has at most 100 kg, 100 lots of stones and 50 operations still to do, and a piece has 2
  to 100 components. A split's parts may total 100 kg, and 10,000 stones a lot.
- An artisan may try 2,000 claims an hour, and there may be 100,000 accounts.
