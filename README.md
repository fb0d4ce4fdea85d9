# Demo Byte Budget

An HTTP service that divides a tiny program's size limit among its coders, musician and artists. A build machine uploads each piece's size and references, and the scenes that members own. The service finds what's reachable, splits shared pieces among their users, and refuses a build that doesn't fit, but keeps it for the organizer to settle.

- What the build's `common` pieces reach is **overhead**, which is paid from the **reserve**: the part of the limit that's in nobody's allowance.
- Any other reachable piece is **charged** evenly to the members whose scenes reach it.
- When someone stops sharing a piece, the bytes that fall on the others are charged but **excused**. Each excused byte is **held** against someone who left that piece, or against the reserve if the common code did.
- A member's charge, less what's excused, plus what's held, has to fit their allowance. The overhead plus what's held has to fit the reserve. The rest is **spare**, and can always be used or moved.
- A build that's over budget becomes the show's **pending** build. Its **forecast** is what uploading it right now would come to, with a **plan** of transfers that would make it fit. The organizer **settles** by making transfers and accepting it, as one step.
- The organizer may change the **limit**. The reserve gains or loses the difference, or with `scale`, each member keeps their fraction, rounded down, and the reserve gets the rest. Either is refused if it would take a byte that's in use.

## Running it

    stet build && tmp/main

**Run it only where strangers can't reach it.** Anyone who can reach it may join, under any unused name, and can then store enough to fill its memory.

It listens on `HOST` (127.0.0.1) and `PORT` (8080), and keeps its data in the folder `DATA` (data). It refuses to start on shows that were saved before there were holds. This session needs curl and python3:

```sh
api=127.0.0.1:8080
field() { python3 -c "import json, sys; print(json.load(sys.stdin)['$1'])"; }
ann="Authorization: Bearer $(curl -s $api/join --json '{"name":"ann","password":"a long password"}' | field token)"
bo="Authorization: Bearer $(curl -s $api/join --json '{"name":"bo","password":"another password"}' | field token)"

show=$api/shows/$(curl -s $api/shows -H "$ann" --json '{"name":"Nebula","limit":4096}' | field id)
curl -s $show/members -H "$ann" --json '{"name":"bo"}'
curl -s $show/transfers -H "$ann" --json '{"to":"ann","bytes":1500}'
curl -s $show/transfers -H "$ann" --json '{"to":"bo","bytes":2000}'
machine="Authorization: Bearer $(curl -s $show/keys -H "$ann" --json '{"label":"farm"}' | field key)"

# Of 3,400 reachable bytes, 400 are overhead, Ann is charged 1,200 and Bo 1,800.
curl -s $show/builds -H "$machine" --json '{
  "pieces": [
    {"name": "unpacker", "size": 400},
    {"name": "noise", "size": 600},
    {"name": "raymarcher", "size": 900, "refs": ["noise"]},
    {"name": "synth", "size": 1500, "refs": ["noise"]}
  ],
  "common": ["unpacker"],
  "scenes": [
    {"name": "tunnel", "owner": "ann", "roots": ["raymarcher"]},
    {"name": "song", "owner": "bo", "roots": ["synth"]}
  ]
}'

# Dropping the tunnel frees 900 bytes, since the song still needs the noise.
curl -s "$show/saving?scene=tunnel" -H "$bo"
```

## Routes

| Route | Who | What it does |
|-|-|-|
| `POST /join`, `POST /login` | anyone | Takes `{name, password}`, and returns a bearer `token`, which `POST /logout` ends |
| `POST /shows` | signed in | Takes `{name, limit}`. The caller becomes its organizer and first member |
| `GET /shows?from=&limit=` | signed in | Lists the caller's shows. Pass `next` as `from` for more |
| `GET /shows/:show` | member | The report: the `build` number, any `pending` number, reachable bytes, the reserve's `allowance`, `overhead`, `held` and `spare`, and each member's `allowance`, `charged`, `excused`, `held` and `spare` |
| `GET /shows/:show/pieces?from=&limit=` | member | Who pays what for each piece: its `shares`, and its `held`, a list of `{member, bytes}` by name. The reserve's entry comes last, and has no `member` |
| `GET /shows/:show/scenes` | member | What dropping each scene alone `frees` |
| `GET /shows/:show/saving?scene=a&scene=b` | member | The bytes and pieces that dropping these scenes together frees |
| `GET /shows/:show/pending?drop=a&drop=b` | member | The forecast, without any dropped scenes: `pending`, `limit`, `reachable`, `problems`, and `reserve` and `members` as in the report, with a negative `spare` for whoever is short. Unless it's over the limit it has a `plan`, a list of transfers |
| `GET /shows/:show/pending/pieces`, `/pending/scenes`, `/pending/saving` | member | As for the accepted build, with `pending` in place of `build` |
| `POST /shows/:show/builds` | build machine, organizer | Takes a whole build, as above, and returns the report |
| `POST /shows/:show/transfers` | organizer | Takes `{from, to, bytes}`, and moves spare bytes. A side that's left out is the reserve |
| `POST /shows/:show/limit` | organizer | Takes `{limit, scale}`, and returns the report. `scale` is false if it's left out. If a member or the reserve would have less than they use, it gets 409 `too_few_spare`, which for a scaling has `problems` |
| `POST /shows/:show/pending/accept` | organizer | Takes `{pending, transfers}`, makes up to 100 transfers of what's spare in the forecast, accepts the build, and returns the report |
| `POST /shows/:show/members`, `DELETE /shows/:show/members/:name` | organizer | Adds the account `{name}`, or removes a member |
| `POST` or `GET /shows/:show/keys`, `DELETE /shows/:show/keys/:key` | organizer | Makes a build machine's `key` from `{label, password}`, lists keys, or revokes one by its id. The password is only needed ten minutes after logging in |
| `DELETE /shows/:show` | organizer | Deletes the show, its builds and its keys |

An error is `{error, message}`, with a `field` if one is at fault. A build that doesn't fit gets 409 `over_budget`, its `pending` number and its `problems`. Each problem has `needed`, `allowed` and a `kind`, which is `over_limit`, `over_reserve`, or `over_allowance` with a `member`. For those two, `needed` includes what's held. A refused scaling has the same `problems`, where `needed` is what's used in the accepted build, and `allowed` is what the scaling would leave. Without a pending build, the routes under `/pending` give 404 `no_pending_build`. Settling by any other number than its own gets 409 `stale_pending`.

On `/shows` and every route under it, a name in the query that the route doesn't take gets 400 `unknown_name`, with that name as the `field`, as one in a body does.

A write to a show that repeats an `idempotency-key` header isn't done twice, and another request under that key gets 409 `key_reused`. That has two limits:
- **It lasts for a day.** A later repeat runs again.
- **It's for the same sender,** which is one account, or one build machine's key. An upload that's repeated with a new machine's key makes a second build.

A refused write runs again, so each retry of an over-budget upload takes a new pending number. That refusal has an `x-partly-done` header, since it saved the pending build. Once the organizer settles that pending build, its upload counts as accepted: for a day after the settlement, a repeat changes nothing, and gets 201 with the settlement's report.

A build may have 10,000 pieces, 200 scenes and 200,000 references in 8 MiB, with names of up to 500 bytes. A size or a limit is at most 4 GiB. A show may have 32 members, and an organizer 20 shows. A build in which 32 members share 10,000 pieces keeps about 35 MB of the server's memory, and takes about 160 MB to upload. Holds can double both. A pending build is kept without its shares, so each forecast, pending piece list or settlement works them out again, as an upload does.

## How sure it is

### Proved

These hold for any build, with or without cycles. They're proved of the code that works out each answer, and not of the routes that call it (see "Only tested").
- **Charges** (src/ledger.stet). A member is charged only for pieces that their scenes reach and the common code doesn't, and pays an even share of each, rounded up or down.
- **Quotes** (src/savings.stet). A quote has exactly the pieces that only the dropped scenes need, and its bytes are what the program would shrink by.
- **Fitting** (src/budget.stet, src/draft.stet). A build's totals are accepted exactly when the overhead and its holds fit the reserve, and each member's unexcused and held bytes fit their allowance. They then fit the limit too, so the limit alone never refuses a build. A refusal names just the members who are over, and the reserve or the limit if the build is over those, each with what's needed and allowed.
- **Room** (src/intake.stet). A member whose own changes fit their spare bytes is never named in a refusal, in the build where someone leaves or in any later one. If that's so of every member, only the reserve can refuse the build. A member's own changes are these:
  - Starting to use a piece costs their full share of it, and a piece that grows costs their share of the growth. Both are split among those who use it now, so they can cost more if someone leaves it in that same build.
  - A piece that shrinks gives back their share of the difference, as if its users had stayed the same, but no more than their unexcused charge for it.
  - Dropping a piece gives back their unexcused charge for it, less what's newly held against them.
- **Leaving** (src/intake.stet). A build that only stops using pieces, or shrinks them, is always accepted.
- **Excuses** (src/ledger.stet, src/ceiling.stet). While a member keeps using a piece, their unexcused charge for it rises only by their share of its growth. It falls by their share of any shrinking, or to their new share if newcomers make that smaller. Just the rest of their charge is excused. Nothing is excused on a piece that's new to them, and an excuse doesn't grow by a byte unless a member or the common code leaves that piece.
- **Holds** (src/ledger.stet, src/holds.stet, src/cover.stet). A piece's holds add up to its excuses, and those who leave it always give up enough for that. They rise and are released as NOTES.md says, though that ties go in byte order with the reserve last is only tested. A build never holds more against anyone for a piece than it took from their allowance before.
- **Transfers** (src/budget.stet). The allowances and the reserve always add up to the limit. A transfer of spare bytes is accepted, and moves just the bytes asked for.
- **A new limit** (src/budget.stet, src/draft.stet). The allowances and the reserve then add up to exactly the new limit. Without `scale`, only the reserve's allowance changes. With it, each member's is multiplied by the new limit, divided by the old one and rounded down. Either is refused exactly when a member or the reserve would have less than they use, and then nothing changes. A refused scaling names exactly those who would be short, with what they use and what they'd be left, and begins with the limit if the accepted build is larger than it. The present limit changes nothing, and a higher one is never refused and takes no byte from anyone.
- **Forecasts** (src/intake.stet). A build is refused with just its forecast's problems, or accepted with just its forecast's allowances and totals.
- **Plans** (src/plan.stet, src/intake.stet). A forecast has a plan exactly when it's within the limit. Its transfers leave nobody short, and give nobody a byte more than they lack. Settling the same build with them works, if nothing has changed since. That they move only spare bytes is checked on every call, so a mistake there would fail the forecast. Their order, and that there are no more than a settlement may have, are only tested.
- **Settling** (src/intake.stet, src/settling.stet). It works exactly when each transfer moves only what's spare in the forecast after those before it, and nobody is left short. The show then has the forecast's totals, with just those bytes moved, and the pending build is the accepted one. Otherwise nothing changes. That it's refused if another build has replaced the one that the organizer named is only tested.
- **Keeping a refused build** (src/uploads.stet) gives it the next pending number, and remembers the key that it's given. It changes nothing else about the show or its accepted build.
- **Settled keys** (src/settling.stet, src/receipts.stet). Settling a build that was kept with a key saves a receipt for a day, and the check on a key never passes while it has one. That the routes make that check, and what a repeat is told, are only tested.

For every route that saves, including any that's added later (`State.rules`, src/consistency.stet):
- A show's saved totals are the sums of its pieces' saved shares, and those are the right shares for its accepted build. Each scene's owner has an allowance, in the pending build too. A pending build is saved exactly when the show says that it has one, and a deleted show leaves neither build.
- The accepted build changes in just two ways. A new one takes the next number, and its excuses and holds follow from the last one's. Or a member is removed, and their holds pass to the reserve.
- No member loses a byte that they're using. When the pending build is accepted, that means the bytes that they use in that build. A removed member's held bytes go to the reserve.
- A show's name and organizer never change.
- A change of limit may change the members' allowances and the reserve's. It leaves alone the totals of charges, excuses and holds, the members, and the build and pending numbers.

For the replies to members (src/report.stet, src/breakdown.stet, src/forecast.stet, src/privacy.stet):
- The report's charges and overhead add up exactly to the bytes that the saved build reaches, and each member's charged and excused bytes are the sums of their saved shares. Their held bytes, and the reserve's, are the sums of the saved holds. The spare bytes add up to exactly the limit less the reachable bytes. The piece list shows those shares and holds, and its pages skip no piece. The quotes are for that same build, and list every piece that would go, and no other.
- The forecast is of the saved pending build, less the dropped scenes, with the show's present allowances, excuses and holds. The pending piece list has the shares and holds that uploading that build would save, and the pending quotes are for that build.
- Someone who isn't a member of a show gets the same reports, forecasts, piece lists, quotes and refusals as if that show didn't exist.

The routes that make, list and revoke a show's keys first check that the caller is its organizer (src/machines.stet).

Only `POST /shows/:show/limit` can call the code that changes a budget's limit, and only `POST /shows` makes a new budget (src/main.stet). Every other change to a budget keeps its limit, as do uploads, removals and settlements as a whole.

### Where the proofs stop
- They cover the calls that return, and not one that panics or runs out of time or memory. They take the store's word that a table holds what was put in it.
- That the saved rows agree is proved from an empty store onward. Nothing checks it at run time, so data that was written some other way could break it.
- The proofs about replies end at the records that are turned into JSON. They trust sign-in, and each handler to pass on the real caller and inputs. The one about outsiders says nothing of timing, of writes, or of the lists of shows and keys.
- The store's rules can't tell routes apart, so they wouldn't stop a new route of the organizer's from changing a limit by copying another show's budget.
- The room, the excuses and the holds are those that NOTES.md defines.

### Checked at run time, on every change
- Only the organizer changes a show, apart from its own build machine's uploads, which can't change its limit or allowances.
- A pending build changes only along with its number, and an accepted one along with its number or a removal. So a new limit leaves both builds and their quotes alone.
- An accepted or settled upload's receipt isn't replaced or removed within its day.
- Those who have an allowance are those who may see the show, and an organizer has at most 20 shows.

### Only tested
- That the routes act on the build, transfers or limit that was sent, scale only when asked to, and save and send the answers that were worked out. The server is compared with a plain model over random series of builds, odd bytes, holds, forecasts, plans, settlements and changes of limit included.
- The `build` and `pending` numbers in reports, piece lists and quotes, the order of problems after `over_limit`, and the reserve's negative `spare` in a forecast.
- That an upload which is refused for any other reason saves nothing, that a removal ends a pending build only if the member owns one of its scenes and is never stopped by it, and the order of a settlement's checks.
- That data saved before there were pending builds, or before they kept their keys, still opens (test/old_data.stet).
- That a repeat of an accepted or settled upload gets its first reply and changes nothing, through restarts, races with the settlement and later changes to the show, and that no other write can have its key. Random series of keyed writes are compared with a model.
- That no route under `/shows` ignores a name in its query. The test covers any route that's added later.
- That nothing acknowledged is lost or done twice through crashes, disk faults and simultaneous requests.
- That no route at all tells an outsider or a removed member about a show, and that a key stops working when it's revoked or its show is deleted.
- That any account can be added to a show and removed from it, whatever its name, and that holds don't stop a removal.
- That a faulty manifest is refused and a sound one isn't, that the organizer can't be removed, and the limits on members and references.
- That odd bytes are spread among members.
