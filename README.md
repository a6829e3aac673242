# Gold Out, Gold Back

This is a job board for a jeweler's workshop that sends work out to independent casters, setters and
polishers. It follows the metal and the stones through every handover, and limits what each artisan
holds to the value they're insured for. It holds a suspicious return until the owner has ruled on
it, and gives each artisan a statement in pure gold. It's an HTTP service that speaks JSON.

## The words it uses

- A **packet** is some metal and stones that travel and are weighed together, such as a ring and the
  diamonds to be set in it. Its metal is its gross weight less its stones' declared weights.
- A **lot** is a number of like stones in a packet, each with the same weight and value.
- An **operation** is a kind of work, such as `setting`. Its **terms** say which craft it needs, and
  how much loss, solder and scrap it allows.
- A packet's **route** is the list of operations that it has left to do, in order.
- A **job** is one artisan doing the next operation on one packet. The artisan claims the packet
  from the **board**, and both sides weigh it as it goes out and as it comes back.
- A **hold** stops a packet that's in doubt. The owner's **ruling** then says what's really there,
  and may charge the artisan, or **withdraw** the packet from its route.
- A **piece** is a packet that's made by joining others, which are its **components**.
- A **part** is a packet that's made by splitting another.

There are three kinds of account:
- A **member's account** is what a person logs in to.
- A **packet's account** says what has become of its metal: how much was issued, added, returned,
  scrapped and lost. What a packet is recorded to contain is also called its **books**.
- An **artisan's account** has an entry as each of their jobs goes out, another as it's settled, and
  one for each refund. Their **statement** adds up those entries.

A new member can do no work until they have one of three roles:
- The **owner** sets the terms, lets people in, rules on holds, and may do all that a clerk does.
- A **clerk** posts, joins and splits packets, and records the workshop's weighings. The owner and
  the clerks are the **staff**.
- An **artisan** claims packets, and records their own weighings. Nobody is both staff and an
  artisan.

## Running it

Build the service and start it:

    stet build
    OWNER_NAME=owner OWNER_PASSWORD='a long password' tmp/main

It listens on `HOST` and `PORT` (127.0.0.1:8080), and keeps its data in the folder `DATA` (data/).
The owner's account is made at the first start.

Then run this in another terminal, with curl and Python 3, while the data is still new. The owner
invites a setter, Ada, sets the terms and posts a ring. Ada takes it out, and brings it back with a
diamond missing, so it's held until the owner rules.

```sh
call() { curl -s -X "$2" "127.0.0.1:8080$3" ${1:+-H "Authorization: Bearer $1"} ${4:+--json "$4"}; echo; }
field() { python3 -c "import json, sys; print(json.load(sys.stdin)['$1'])"; }

owner=$(call '' POST /login '{"name": "owner", "password": "a long password"}' | field token)
code=$(call $owner POST /invitations | field code)
joined=$(call '' POST /join '{"name": "ada", "password": "another long one", "invitation": "'$code'"}')
ada=$(echo "$joined" | field token) ada_id=$(echo "$joined" | field id)

call $owner PUT /rates '{"gold_cents_per_gram": 10000, "scale_tolerance_mg": 5}'
call $owner PUT /operations/setting '{"craft": "setter", "normal_loss_bp": 100, "max_solder_mg": 200}'
call $owner PUT /artisans/$ada_id '{"name": "Ada", "crafts": ["setter"], "insured_cents": 500000}'
ring=/packets/$(call $owner POST /packets '{"description": "Ring", "fineness": 750, "gross_mg": 10100,
  "stones": [{"kind": "diamond", "count": 10, "each_mg": 10, "each_cents": 1000}],
  "route": ["setting"]}' | field id)

call $ada GET /board
call $ada POST $ring/claim
call $owner POST $ring/issue '{"artisan": "'$ada_id'", "gross_mg": 10100, "stones": [10]}'
call $ada POST $ring/receive '{"gross_mg": 10101, "stones": [10]}'
call $ada POST $ring/return '{"gross_mg": 9900, "stones": [9], "scrap_mg": 150, "solder_mg": 40}'
call $owner POST $ring/check-in '{"gross_mg": 9900, "stones": [9], "scrap_mg": 150}'  # It's held.
call $owner POST $ring/rule '{"gross_mg": 9900, "stones": [9], "scrap_mg": 150, "solder_mg": 40,
  "course": "next_operation", "charge_artisan": true, "note": "One diamond is lost."}'
call $ada GET /artisans/$ada_id/statement
```

Each call prints its reply, and the last is Ada's statement. Its `charged_stones_cents` is 1,000,
for the diamond. Its `owed_ug` is -30,000, since the workshop owes her for the solder that she
added.

### If the owner's account is stolen, or its password is forgotten

1. Restart the service with a new `OWNER_NAME` and `OWNER_PASSWORD`. That makes another owner's
   account, as long as no account has that name. If you can't log in to it, try another name.
2. Log in to it, and find every earlier owner's account in `GET /members`. They have `role` 2.
3. Shut each with `PUT /members/:id/shut`. Then see that the list has them all as `shut`, since one
   that's still open can reopen an earlier one. A restart with an old `OWNER_NAME` reopens nothing.
4. After a theft, check the clerks, the artisans, the rates and the operations, and shut any account
   that you don't know. What the thief did stays done, and their invitations last up to seven days.

An owner can shut and reopen any owner's account that was made before theirs. Trying that on their
own, or on a later owner's, gets 409 `own_account`, so the newest can never be shut. Reopening an
account lets in whoever knows its password.

## Endpoints

Weights are in milligrams (`_mg`), pure gold in micrograms (`_ug`), money in euro cents, fineness in
thousandths, and shares of the metal issued in hundredths of a percent (`_bp`). `gross_mg` is metal
and stones together, without scrap, and a weighing's `stones` has one count for each of the packet's
lots. The tolerance is how far two weighings of the same thing may differ.

| Endpoint | Who | What it does |
|-|-|-|
| `POST /invitations` | owner | Returns a `code`, which is shown just once, and makes one account within seven days |
| `POST /join`, `/login` | anyone | Takes `name` and `password`, and returns an `id` and a bearer `token`. To join, send a code as `invitation` too |
| `POST /logout`, `/password` | a member | Ends the session, or replaces `old_password` with `password` |
| `GET /members` | owner | Lists the accounts |
| `PUT`, `DELETE /members/:id/shut` | owner | Ends a member's sessions and refuses their logins, or lets them log in again |
| `PUT`, `DELETE /clerks/:id` | owner | Appoints or dismisses a clerk |
| `PUT /artisans/:id` | owner | Enrolls a member, or changes their crafts and insured value |
| `PUT /rates`, `/operations/:name` | owner | Sets the price of gold and the scales' tolerance, or an operation's terms |
| `GET /rates`, `/board` | staff, artisans | Shows the rates, or the open packets that suit the caller's crafts |
| `GET /artisans`, `/operations`, `/packets?stage=` | staff | Lists them. `stage=held` is the owner's queue |
| `GET /artisans/:id`, and its `/packets` and `/statement?from=&to=` | staff, that artisan | Shows the value held, the packets held, or the statement between two dates |
| `POST /packets` | staff | Posts a packet with its route of operations |
| `POST /pieces` | staff | Joins `components` (packet ids) into a packet with a new `description`, and a `route` that comes before the work they had left. Only the owner may join a withdrawn packet |
| `GET /packets/:id`, and its `/history` | staff, its artisan | Shows the packet, or every step and weighing |

Each step is a `POST /packets/:id/STEP`. It takes the packet from one stage to another, and returns
the packet:

| Step | Who | From | To |
|-|-|-|-|
| `claim` | an artisan of the craft | `open` | `claimed` |
| `release` | its artisan, staff | `claimed` | `open` |
| `issue` | staff | `claimed` | `issued` or `held` |
| `receive` | its artisan | `issued` | `at_bench` or `held` |
| `return` | its artisan | `at_bench` | `returning` |
| `return` | its artisan | `held`, if the hold has no weighing of theirs | still `held`, with that weighing |
| `check-in` | staff | `returning` | `open` for the next operation, `finished` or `held` |
| `hold`, with a `note` | staff | any but `held`, `joined` and `split` | `held` |
| `split` | staff, but only the owner if it's withdrawn | `open`, `finished` or `withdrawn` | `split` or `held` |
| `add-work`, with a `route` and a `note` | staff, but only the owner if it's withdrawn | `open`, `finished` or `withdrawn` | `open` |
| `rule`, with a `course` of `next_operation`, `same_operation` or `withdraw` | owner | `held` | `open`, `finished` or `withdrawn` |
| `resume`, with a `note` | owner | `held`, if it's out and its artisan hasn't recorded its return | `at_bench` after a good receipt, or else `issued` |
| `refund`, with an `artisan` and a `note` | owner | any | the same |

### Requests and replies

A list takes `limit` and `cursor`, and returns `items` and the `next` cursor. A refusal has an
`error` code and a `message`. A split's body may be 8 MB, and any other 64 KiB.

A write that's repeated within a day with the same `idempotency-key` header is done once. A repeated
invitation gets 409 `already_done`, since its code isn't kept.

### Terms

An operation has a `craft` and a `normal_loss_bp`. Its `max_solder_mg` is 0 unless it's given, and
its `max_scrap_bp` is 5,000. Its terms are fixed for a packet when it's put on that packet's route.
The price of gold and the tolerance are always the current ones, and nothing can be claimed until
they're set.

A check-in is held for `excessive_scrap` if the workshop's scrap is above the operation's share of
the metal issued, rounded down. A ruling may book any amount of scrap.

### Rulings

`rule` ends the job and takes the packet off its artisan's insurance, so it's for a packet that's
back, or lost. One that's to be redone goes back on the board.

For a packet that's still with its artisan, as after a mistyped receipt, `resume` is the ruling that
lets the job carry on. It books nothing, and works even if their cover or crafts have been cut.
Resuming a packet that was held in the workshop gets 409 `no_job`.

### Refunds

`refund` takes back a charge. It has `metal_mg` and `stones_cents`, which are 0 unless they're
given. If both are 0, that's 400. Either may be at most what rulings on this packet charged that
artisan, less earlier refunds, and more gets 422 `more_than_charged`.

    {"artisan": "m06…", "metal_mg": 8820, "note": "I typed 980 for 9,800."}

Only staff and that artisan see its event. The artisan sees it with no `stage` and no `concerns`,
since the packet may be in another's hands by then. Their statement gains a `refunded` line, dated
now, which lowers that period's `charged_ug`, `owed_ug` and `charged_stones_cents`, even to below 0.
The loss and the missing stones stay as they were ruled.

### Joins

A piece's operations are its own `route`, on today's terms, and then all that each component had
left, in the components' order and on the terms already fixed. So an operation that two components
had left is done twice. If the owner sends `drop_work: true`, the piece has just its own route. A
piece with nothing to do is finished.

The code `piece_too_large` has two statuses. It's 422 for a piece of over 50 operations, and 409 for
one of over 100 kg or 100 lots.

All the metal in a piece must have one fineness, or the join gets 409 `mixed_fineness`. A component
with no metal has no say in that, and if none has any, the piece takes the first one's.

### Splits

A split takes 2 to 100 `parts`, and any `scrap_mg`. Each part has a `description`, a `gross_mg`, its
`stones` by the packet's lots, and may have a `route`, which comes before all that the packet had
left to do. It becomes a packet of its own, with just the lots of which it has a stone. The packet
then shows their ids as `parts`, and each shows `split_from`.

    {"scrap_mg": 500, "parts": [{"description": "Shank", "gross_mg": 6000, "stones": [0]},
      {"description": "Head", "gross_mg": 3600, "stones": [10], "route": ["setting"]}]}

The packet is held instead, and no part is made, if a lot's counts don't add up, if the parts and
the scrap differ too much from the books, or if the scrap is above half the metal, rounded down.
They may differ either way by the tolerance times the number of parts, up to a ceiling. That's the
larger of twice the tolerance and a five-hundredth of the metal, rounded down. A difference that's
allowed is the workshop's loss or gain.

A part of over 50 operations, or totals too large for one weighing, get 422 `split_too_large` before
any hold. A part that's lighter than its stones is refused only if nothing holds the packet.

### Adding work

`add-work` takes a `route` of 1 to 50 operations' names. They come first, in that order and on
today's terms, and are followed by all that the packet had left, on the terms already fixed. Its
event has the `route` and the `note`, and no artisan sees it.

    {"route": ["setting"], "note": "It came back unset."}

It gets 409 `wrong_stage` from a claim until its release or its check-in, and for a packet that's
joined or split. A packet that was held at its check-in, or in the workshop, gets 409 `held` until
the owner rules. After those come 422 `unknown_operation`, and 422 `route_too_long` if the packet
would have over 50 operations to do.

## Limits to know of

- A `PUT` of an operation replaces all of its terms, so any that it leaves out go back to their
  defaults. Packets that were already posted keep theirs.
- A misspelled query is ignored, though a misspelled field in a body gets 400. So a statement with
  `?form=` in place of `?from=` covers all time, and its reply doesn't say so.
- `GET /healthz` needs no token, and shows only that the service is running. It answers 200 even
  while writes can't be saved, and are getting 503 or 507.
- Each job and each split is judged by itself, so several can together scrap or lose most of a
  packet with no hold. Each one's scrap and loss are in the books, under the name of whoever
  recorded them, but no endpoint totals those of splits.
- A posting can't be canceled, and its fineness and its stones' value can't be corrected. A mistyped
  weight can be put right only by a hold and a ruling, which books the difference as a loss or gain.
- Nothing warns of a ruling's figure that's far from both weighings.
- The normal loss is never charged, even for a packet that's wholly lost. Such a packet goes back on
  the board, empty, if it has work left and the ruling doesn't withdraw it.
- Loose stones have to go out with their mount. The books can't have less than no metal, so if a
  packet is only stones, a scale that reads even 1 mg light has its issue refused, or its return
  held.
- Repeating a `POST /join` that succeeded gets 403 `not_invited`, even under the same idempotency
  key. The account was made, so its member can log in.
- Setting the clock back lets an expired invitation work again. It can also date a check-in before
  its issue, which upsets those days' statements, though not the whole one.

## What's proved, and what's tested

What's proved holds for every input, and `stet prove` checks it. What's only tested has been tried
on chosen and generated cases, which `stet test --scripts` runs.

### Proved for every endpoint

These are also checked again on every write.

*Who may do what*
- No claim or issue takes an artisan above their insured value. Each packet that's theirs counts at
  its pure gold and its declared stones.
- A packet is claimed by, and issued to, only an artisan who has its craft at that moment. Apart
  from claiming one, an artisan changes only their own packets.
- Only staff record the workshop's weighings, and only a packet's artisan records its return or a
  good receipt. A receipt that gets it held has the same check of its caller, but that isn't proved.
- Only staff split a packet or add work to it, and only if it's `open`, `finished` or `withdrawn`.
  Only the owner joins, splits or adds work to a withdrawn one, though a clerk may hold it.
- Only the owner sets the rates, the operations and an artisan's terms, or makes an invitation. An
  invitation lasts seven days at most, and is never extended.

*Handovers and holds*
- A packet is issued or received only if that weighing finds all its stones and agrees with the
  books. A return goes on only if both sides find every stone and agree on the weights, and its
  loss, gain, solder and scrap are within the limits.
- A held packet moves only by the owner's ruling, and just as that says. Until then, the hold shows
  each side's weighing as they recorded it. All that can be added is the artisan's, if it had none.
- A resumed job stays with its artisan, with the same books, stones and route, and nothing is
  entered in their account. It carries on from its issue or its good receipt, and can't be resumed
  after a return. Which events count as those three is only tested.

*Metal, stones and routes*
- A packet's stones change only by a ruling, which can't add one. Its metal changes only at an
  issue, a check-in, a ruling or a split.
- A piece's account starts with as much metal as its components had, at the fineness of each that
  had any. It has as many stones, of the same value.
- An operation is struck off only when its job ends, one at a time, and a packet is finished only
  when none is left.
- Added work is just the operations that its event names, on that day's terms. The packet is then
  open, and all that it had left follows, in the same order and on the same terms. Nothing else
  lengthens a packet's route.
- Adding work changes no metal, stone or account, and is in no artisan's job.

*Splits*
- A split goes through only if its parts have each stone once, and its scrap is at most half the
  metal. The parts and the scrap together may differ from the books by the tolerance times the
  number of parts, and never by more than the ceiling. These limits are for one split, and nothing
  limits what several scrap or lose.
- Each part has just the weight and the stones recorded for it, and the packet's fineness. Its route
  ends with all that the packet had left, on the same terms, and it's withdrawn exactly if the
  packet was.
- The packet books the parts' metal and the scrap, and never changes again. Only its parts name it
  as `split_from`. If it's held instead, the hold shows the parts' totals.

*Records*
- Every job is entered in its artisan's account as it goes out and as it's settled, with the figures
  in the packet's books. They're charged only if a ruling says so, and then for exactly the loss
  above the normal one and the missing stones' value.
- Only the owner refunds, and never more than rulings on that packet charged that artisan, less
  earlier refunds. A refund leaves the packet as it was, and enters just its own figures in that
  artisan's account, at the packet's fineness. No other step enters one.
- Every change to a packet, and every refund, adds one event to its history, which says who made it
  and the stage that it left the packet at. An event is never edited, and nothing else adds one.

### Proved of the functions that the endpoints call

- In each job, and in each packet's own account, metal issued and added equals metal returned, scrap
  and loss. A part or a piece starts a new account, which shows no earlier loss.
- A handover's weighing is recorded however far off it is, if it's in turn and has a count for each
  lot. The exceptions are an issue to someone who hasn't claimed the packet, and one that's within
  the tolerance but lighter than its stones.
- An issue or a receipt is held exactly when it differs from the books by a stone, or by more than
  the tolerance. A check-in or a split is held exactly when it fails the conditions above, or for a
  check-in, when it's lighter than its stones.
- A packet accepts any other step that's in turn and has the counts it needs, except for:
  - a claim by an artisan of another craft;
  - a ruling or a split that would book less than no metal;
  - a join of metal to metal of another fineness;
  - a piece or a split that's too large;
  - added work that names an unknown operation, or would leave over 50 to do;
  - a ruling that adds a stone, or that counts, charges or resumes a job that never began.
- The check on insurance refuses nothing that's covered. But an endpoint may refuse a step for other
  reasons, such as an unknown operation, or an artisan who is shut out or has lost the craft.
- A piece has just the operations that its join names, on that day's terms, and then all that each
  component had left, in order and on the same terms. It goes without the components' work only if
  the owner made the join with `drop_work`. If it has no metal, it has the first one's fineness.
- A ruling books the owner's figures, even if the packet never left.
- A split that's held books nothing. Otherwise, the metal before it equals the parts' metal, the
  scrap and the recorded loss. The parts have as many stones as the packet, of the same value, and
  each has just its own route before the packet's.
- A refund's figures are refused exactly when one is more than is left of the charges.
- Each total of a statement, and `owed_ug`, is the sum of just that artisan's entries in the period.
  The gold still out counts their earlier entries too, and a refund counts only against the charges
  and `owed_ug`. Each line is one of their entries.
- An invitation is accepted exactly when it's unused and in time, and is then gone.
- An artisan learns nothing of a hidden packet's present state, or of another artisan's terms, from
  a packet's page, a history, their statement, or a step that's refused as not theirs
  (src/privacy.stet). A claim does show whether an id exists.
- A history shows an artisan only their own events, and is refused exactly when there are none. It
  doesn't show them the stage or the hold that a refund found the packet in. The board and their
  list of packets show only packets that are open or their own.

The proofs take the store's word for how its tables work, including its total of what each artisan
holds. They say nothing of a call that panics.

### Only tested

Tests check the following, and no proof does:
- That each endpoint passes on the real caller and the figures it was sent, and that a valid request
  gets through the whole server. Generated steps are compared with a plain model of the workshop.
- That a posted packet or a part gets the operations asked for, on the day's terms.
- That an artisan's board has just the packets of their crafts, and that no list leaves one out.
- That a cursor, a page's length, the value held and the rest of a write's reply give away nothing
  of another artisan's. Nothing checks how long a reply takes.
- That every sign-up has its invitation checked, and that a refused one leaves it unused.
  package.stet lets only src/invitations.stet sign anyone up.
- That only the owner appoints clerks and shuts accounts, and that nobody is both staff and an
  artisan.
- That an owner shuts and reopens just the earlier owners' accounts, so the newest is never shut.
- That a shut account can use no endpoint, and is issued no packet.
- The reasons that a hold gives, and which refusal a request gets.
- Where a statement's days begin and end, and that its lines are all those of the period.
- Races, crashes and disk faults. test/run.stet takes the largest packet, split and refund, and the
  most added work, through the built server.

## Reading the code

Start with src/packet.stet and src/packet/, which have a packet and its steps. src/state.stet has
the stored data and its rules, and src/scenes/ has the tests of the whole service, by subject.
NOTES.md lists what must always hold, and the finer rules that aren't here.
