# Notes

## Open questions for the owner
- **Whose is the solder, and how fine is it?** It's taken to be the artisan's own, so it's credited
  on their statement, and to be as fine as the piece, as a hallmark needs. For the same reason,
  only components of one fineness can be joined.
- **What is a packet worth to the insurer?** Its pure gold at the price that the owner last set,
  plus its stones at the value declared when it was posted. Labor and alloy count for nothing.
- **May a claim stand if gold rises, or the insurance is cut, afterward?** It stands, but the packet
  isn't handed over while the artisan is above their limit. What they already have isn't recalled.
- **How are statements settled?** The spec has no payments, so none are recorded. A statement says
  what its period adds to the artisan's debt or credit.

## What must always hold
1. No claim takes an artisan above the value they are insured to hold.
2. Metal issued and added equals metal returned, scrap and recorded loss, to the milligram.
3. A packet with a missing stone or excessive loss goes no further until the owner rules.
4. A packet is with one artisan at a time, whose craft suits it, and both sides weigh it at every
   handover. Nobody records for the other side.
5. A statement accounts for all the gold that its artisan was given, and nobody is charged for a
   loss unless the owner has ruled so.
6. What has been recorded is never changed or erased, and no artisan sees another's records.
