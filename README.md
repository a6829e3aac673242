# Gold Out, Gold Back

A job board for a jeweler's outside casters, setters and polishers, as an HTTP service with JSON.
It follows each packet of metal and stones through every handover, limits what an artisan holds to
their insured value, holds suspicious returns for the owner, and gives each artisan a statement in
pure gold. NOTES.md has the open questions and the finer rules.

## Running it

    stet build
    OWNER_NAME=owner OWNER_PASSWORD='a long password' tmp/main

It listens on `HOST` and `PORT` (127.0.0.1:8080), and keeps its data in the folder `DATA` (data/).
The owner's account is made at the first start. This takes a ring out to a setter and back:

```sh
call() { curl -s -X "$2" "127.0.0.1:8080$3" ${1:+-H "Authorization: Bearer $1"} ${4:+--json "$4"}; echo; }
field() { python3 -c "import json, sys; print(json.load(sys.stdin)['$1'])"; }

owner=$(call '' POST /login '{"name": "owner", "password": "a long password"}' | field token)
joined=$(call '' POST /join '{"name": "ada", "password": "another long one"}')
ada=$(echo "$joined" | field token) ada_id=$(echo "$joined" | field id)

call $owner PUT /rates '{"gold_cents_per_gram": 10000, "scale_tolerance_mg": 5}'
call $owner PUT /operations/setting '{"craft": "setter", "normal_loss_bp": 100, "max_solder_mg": 200}'
call $owner PUT /artisans/$ada_id '{"name": "Ada", "crafts": ["setter"], "insured_cents": 500000}'
ring=/packets/$(call $owner POST /packets '{"description": "Ring", "fineness": 750, "gross_mg": 10100,
  "stones": [{"kind": "diamond", "count": 10, "each_mg": 10, "each_cents": 1000}],
  "route": ["setting"]}' | field id)

call $ada GET /board
call $ada POST $ring/claim
call $owner POST $ring/issue '{"artisan": "'$ada_id'", "gross_mg": 10100, "stones": [10]}'
call $ada POST $ring/receive '{"gross_mg": 10101, "stones": [10]}'
call $ada POST $ring/return '{"gross_mg": 9900, "stones": [9], "scrap_mg": 150, "solder_mg": 40}'
call $owner POST $ring/check-in '{"gross_mg": 9900, "stones": [9], "scrap_mg": 150}'  # It's held.
call $owner POST $ring/rule '{"gross_mg": 9900, "stones": [9], "scrap_mg": 150, "solder_mg": 40,
  "course": "next_operation", "charge_artisan": true, "note": "One diamond is lost."}'
call $ada GET /artisans/$ada_id/statement
```

## Routes

Weights are in milligrams (`_mg`), pure gold in micrograms (`_ug`), money in euro cents, fineness in
thousandths, and normal loss in hundredths of a percent (`_bp`). `gross_mg` is metal and stones
together, without scrap, and a weighing's `stones` has one count for each of the packet's lots.
Staff are the owner and the clerks.

| Route | Who | What it does |
|-|-|-|
| `POST /join`, `/login` | anyone | Takes `name` and `password`, and returns an `id` and a bearer `token` |
| `POST /logout`, `/password` | a member | Ends the session, or replaces `old_password` with `password` |
| `GET /members` | owner | Lists the accounts |
| `PUT`, `DELETE /clerks/:id` | owner | Appoints or dismisses a clerk |
| `PUT /artisans/:id` | owner | Enrolls a member, or changes their crafts and insured value |
| `PUT /rates`, `/operations/:name` | owner | Sets the price of gold and the scales' tolerance, or an operation's terms |
| `GET /rates`, `/board` | staff, artisans | Shows the rates, or the open packets that suit the caller's crafts |
| `GET /artisans`, `/operations`, `/packets?stage=` | staff | Lists them. `stage=held` is the owner's queue |
| `GET /artisans/:id`, and its `/packets` and `/statement?from=&to=` | staff, that artisan | Shows the value held, the packets held, or the statement between two dates |
| `POST /packets` | staff | Posts a packet with its route of operations |
| `POST /pieces` | staff | Joins `components` (packet ids) into a packet with a new `description` and `route`. With an empty route it's finished |
| `GET /packets/:id`, and its `/history` | staff, its artisan | Shows the packet, or every step and weighing |

Each step is a `POST /packets/:id/STEP`, and returns the packet:

| Step | Who | From | To |
|-|-|-|-|
| `claim` | an artisan of the craft | `open` | `claimed` |
| `release` | its artisan, staff | `claimed` | `open` |
| `issue` | staff | `claimed` | `issued` or `held` |
| `receive` | its artisan | `issued` | `at_bench` or `held` |
| `return` | its artisan | `at_bench` | `returning` |
| `check-in` | staff | `returning` | `open` for the next operation, `finished` or `held` |
| `hold`, with a `note` | staff | any but `held` and `joined` | `held` |
| `rule`, with a `course` of `next_operation`, `same_operation` or `withdraw` | owner | `held` | `open`, `finished` or `withdrawn` |

A list takes `limit` and `cursor`, and returns `items` and the `next` cursor. A refusal has an `error`
code and a `message`. A write that's repeated with the same `idempotency-key` header is done once.

## What's proved, and what's tested

Proved, for every input:
- In each job, and in each packet's own account, metal issued and added equals metal returned, scrap
  and loss. A check-in books just the weights that the workshop recorded, and the artisan's solder.
  A piece starts with just the metal of its components.
- An issue or a receipt is held exactly when it differs from the books by a stone, or by more than
  the tolerance. A check-in is held exactly when either side's stones differ, the sides' weights
  disagree, or the loss, the gain or the solder is too much. No route lets anyone but the owner
  change a held packet, charge an artisan or set the terms.
- No route saves a claim or an issue without checking the artisan's insurance, and the check's
  comparison is exact. Adding up the packets that they hold is only tested.
- No route lets an artisan claim outside their craft or take another's packet, or lets either side
  take the other's step.
- An artisan's account moves by just the gold in the packets that go out to them and come back, and
  a statement's totals balance. Picking a period's entries, and the amount of a charge, are only
  tested.
- Every change to a packet adds to its history, which no route edits or removes.

The rules about routes are also checked on every write. Tests cover who can see what, that each
route passes on the figures it was sent, races, crashes and disk faults, and agreement with a plain
model of the workshop. test/run.stet takes the largest packet through the built server.

To read the code, start with src/packet.stet for a packet's steps, and src/state.stet for the stored
data and its rules.
