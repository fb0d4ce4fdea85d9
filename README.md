# Demo Byte Budget

A demoscene group has to fit its show into a tiny executable. This HTTP service divides that size limit among the group's coders, musician and artists, and splits the cost of the routines that they share.

The group's organizer gives each member an allowance of bytes. Its build machine uploads each build: the size of every piece, the pieces that it refers to, and the scenes that members own. The service works out who pays for what, and refuses a build that doesn't fit. It then says what dropping a scene would free, and which spare bytes the organizer could move to get the build accepted.

## Running it

    stet build && tmp/main

It listens on `HOST` (127.0.0.1) and `PORT` (8080), and keeps its data in the folder `DATA` (data). **Run it only where strangers can't reach it.** Anyone who can reach it may join, under any unused name, and can then store enough to fill its memory.

This session needs curl, python3 and a server with no data yet.

```sh
api=127.0.0.1:8080
field() { python3 -c "import json, sys; print(json.load(sys.stdin)['$1'])"; }
ask() { curl -s -w '\n' "$@"; }

# Ann and Bo join.
ann="Authorization: Bearer $(ask $api/join --json '{"name":"ann","password":"a long password"}' | field token)"
bo="Authorization: Bearer $(ask $api/join --json '{"name":"bo","password":"another password"}' | field token)"

# Ann organizes a show of 4,096 bytes. She takes 1,500, gives Bo 2,000, and leaves 596 in reserve.
show=$api/shows/$(ask $api/shows -H "$ann" --json '{"name":"Nebula","limit":4096}' | field id)
ask $show/members -H "$ann" --json '{"name":"bo"}'
ask $show/transfers -H "$ann" --json '{"to":"ann","bytes":1500}'
ask $show/transfers -H "$ann" --json '{"to":"bo","bytes":2000}'
machine="Authorization: Bearer $(ask $show/keys -H "$ann" --json '{"label":"farm"}' | field key)"

# The build machine uploads the show, with a synth of the given size.
upload() {
  ask $show/builds -H "$machine" --json '{
    "pieces": [
      {"name": "unpacker", "size": 400},
      {"name": "noise", "size": 600},
      {"name": "raymarcher", "size": 900, "refs": ["noise"]},
      {"name": "synth", "size": '$1', "refs": ["noise"]}
    ],
    "common": ["unpacker"],
    "scenes": [
      {"name": "tunnel", "owner": "ann", "roots": ["raymarcher"]},
      {"name": "song", "owner": "bo", "roots": ["synth"]}
    ]
  }'
}

# This is build 1. They split the noise, so Ann is charged 1,200 and Bo 1,800. The reserve pays 400.
upload 1500

# Dropping the tunnel would free only 900 bytes, since the song still needs the noise.
ask "$show/saving?scene=tunnel" -H "$bo"

# At the deadline, the synth grows. Bo needs 2,200, so this is refused, and kept as pending build 1.
upload 1900

# Its forecast has a plan, which gives Bo the reserve's 196 spare bytes and 4 of Ann's.
ask $show/pending -H "$bo"

# Ann settles it with that plan. The bytes move, and it's accepted as build 2.
ask $show/pending/accept -H "$ann" --json '{
  "pending": 1,
  "transfers": [{"to": "bo", "bytes": 196}, {"from": "ann", "to": "bo", "bytes": 4}]
}'
```

## How bytes are counted

The **reserve** is the part of the limit that's in nobody's allowance. It pays the **overhead**, which is whatever the build's `common` pieces reach. Any other reachable piece is **charged** evenly to the members whose scenes reach it.

If Bo stopped using the noise, Ann would be charged all 600 bytes of it. She shouldn't be refused for that, so the extra 300 are **excused**, and are **held** against Bo's allowance instead. A member uses what they're charged, less what's excused, plus what's held. The reserve uses the overhead plus what's held against it. The rest of an allowance is **spare**, and can always be used or moved.

The organizer may change the limit. The reserve then gains or loses the difference. With `scale`, each member keeps their fraction, rounded down, and the reserve gets the rest. Either is refused if it would take a byte that's in use. NOTES.md has the finer rules.

## Routes

| Route | Who | What it does |
|-|-|-|
| `POST /join`, `POST /login` | anyone | Takes `{name, password}`, and returns a bearer `token`, which `POST /logout` ends |
| `POST /shows` | signed in | Takes `{name, limit}`. The caller becomes its organizer and first member |
| `GET /shows?from=&limit=` | signed in | Lists the caller's shows, up to 200 at a time. Pass `next` as `from` for more |
| `GET /shows/:show` | member | Returns the report: the `build` number, any `pending` number, and everyone's bytes |
| `GET /shows/:show/pieces?from=&limit=` | member | Lists up to 1,000 pieces, each with its `shares` and who it's `held` against, by name. The reserve's hold comes last, and has no `member` |
| `GET /shows/:show/scenes` | member | Says what dropping each scene alone `frees` |
| `GET /shows/:show/saving?scene=a&scene=b` | member | Quotes the bytes and pieces that dropping these scenes together frees |
| `GET /shows/:show/pending?drop=a&drop=b` | member | Forecasts an upload of the pending build without these scenes. Whoever is short has a negative `spare`, and there's a `plan` unless it's over the limit |
| `GET /shows/:show/pending/pieces`, `/pending/scenes`, `/pending/saving` | member | Work as above for the pending build, with `pending` in place of `build` |
| `POST /shows/:show/builds` | build machine, organizer | Takes a whole build, as in the example |
| `POST /shows/:show/transfers` | organizer | Takes `{from, to, bytes}`, and moves spare bytes. A side that's left out is the reserve |
| `POST /shows/:show/pending/accept` | organizer | Takes `{pending, transfers}`, makes up to 100 transfers of what's spare in the forecast, and accepts the build |
| `POST /shows/:show/limit` | organizer | Takes `{limit, scale}`, where `scale` is false if it's left out |
| `POST /shows/:show/members`, `DELETE /shows/:show/members/:name` | organizer | Adds the account `{name}`, or removes a member |
| `POST` or `GET /shows/:show/keys`, `DELETE /shows/:show/keys/:key` | organizer | Makes a build machine's `key` from `{label, password}`, lists keys, or revokes one by its id. The password is only needed ten minutes after logging in |
| `DELETE /shows/:show` | organizer | Deletes the show, its builds and its keys |

A change to a show's builds, allowances, limit or members returns the new report. An error is `{error, message}`, with a `field` if one is at fault.
- A build that doesn't fit gets 409 `over_budget`, with its `pending` number and its `problems`. Each has `needed`, which includes holds, `allowed`, and a `kind`: `over_limit`, `over_reserve`, or `over_allowance` with a `member`.
- A transfer or a new limit that would take bytes in use gets 409 `too_few_spare`. A refused scaling has `problems` too.
- The routes under `/pending` give 404 `no_pending_build` if there's none. Settling by another number than its own gets 409 `stale_pending`.
- An unknown name in a body, or in the query of a route under `/shows`, gets 400 `unknown_name`.

A write to a show that repeats an `idempotency-key` header isn't done twice, and another request under that key gets 409 `key_reused`. A key lasts for a day, and only for its sender, which is one account or one build machine's key. A refused write runs again, so each retry of an over-budget upload takes a new pending number, and has an `x-partly-done` header. Once that pending build is settled, a repeat gets 201 with the settlement's report, for a day.

## Limits

- A build may have 10,000 pieces, 200 scenes and 200,000 references in 8 MiB, with names of up to 500 bytes. A size or a limit is at most 4 GiB. A show may have 32 members, and an organizer 20 shows.
- A build in which 32 members share 10,000 pieces keeps about 35 MB of memory, and takes about 160 MB to upload. Holds can double both. Each forecast, pending piece list or settlement works the shares out again, as an upload does.
- The scene names in a quote's or a forecast's query have to fit in about 32 KB, or it gets 414.
- A build is judged against the last accepted one, so changes on either side of a refused build count as one. If Ann joins Bo's piece in a refused build and he leaves it in the next, she's new to it, and nothing is excused.
- Odd bytes can put a member a few bytes over an exactly even split. Two members who share 200 pieces of 11 bytes may be charged 1,106 and 1,094.
- The server won't start on shows that were saved before there were holds. It upgrades later data as it opens it, so going back to an older server may take a backup.

## What is proved, and what is only tested

`stet prove` checks the proofs, and `stet test --scripts` runs the tests.

### Proved

These hold for any build, with or without cycles. They're proved of the code that works out each answer, and not of the routes that call it.
- **Charges.** A member is charged only for pieces that their scenes reach and the common code doesn't, and pays an even share of each, rounded up or down. The charges and the overhead add up exactly to the reachable bytes.
- **Quotes.** A quote has exactly the pieces that only the dropped scenes need, and its bytes are what the program would shrink by.
- **Fitting.** A sound build is accepted exactly when each member and the reserve have the bytes that they would use, so the limit alone never refuses one. A refusal names just those who are over, with what's needed and allowed.
- **Leaving.** A build that only stops using pieces, or shrinks them, is always accepted. A member whose own changes fit their spare bytes is never named in a refusal. Those changes include their share of a piece that's new to them or that grows, which is larger if someone leaves it in that same build. `own_change` in src/fairness.stet defines them.
- **Excuses and holds.** An excuse grows only when someone leaves the piece, and a piece's holds add up to its excuses. Both rise and fall as NOTES.md says. A build never holds more against anyone for a piece than it took from their allowance before.
- **Transfers and limits.** The allowances and the reserve always add up to the limit. A new limit is refused exactly when it would take a byte that's in use, and then changes nothing. So is a transfer between two members, or a member and the reserve. Otherwise each moves just the bytes described above. A refused scaling names exactly those who would be short, and a higher limit is never refused.
- **Forecasts and plans.** An upload is refused with just its forecast's problems, or accepted with just its figures. A forecast has a plan exactly when it's within the limit. The plan gives nobody a byte more than they lack, and settling with it works if nothing has changed since.
- **Settling.** It works exactly when each transfer moves only what's spare in the forecast after those before it, and nobody is left short. Otherwise nothing changes.
- **Pending builds and keys.** Keeping a refused build gives it the next pending number and its upload's key, and changes nothing else. Accepting or settling a build that has a key saves a receipt for a day, and an upload that's sent under a key with a receipt changes nothing.

These hold for every route that saves, including any that's added later:
- A show's saved totals, shares and accepted build agree, and each scene's owner is a member, in the pending build too. A deleted show leaves neither build.
- The accepted build changes only when the next one replaces it, with excuses and holds that follow from it, or when a removed member's holds pass to the reserve.
- No member loses a byte that they're using. When the pending build is settled, that means the bytes that they use in that build.
- A show's name and organizer never change, and a new limit changes only allowances. Only `POST /shows/:show/limit` can call the code that changes a limit.

These hold for the replies:
- The report, the piece list and the quotes show the saved build, and the forecast and the other pending replies show the pending one. Pages of pieces skip none. A report's spare bytes add up to the limit less the reachable bytes.
- Someone who isn't a member gets the same reports, forecasts, piece lists, quotes and refusals of those as if the show didn't exist. The routes for a show's keys first check that the caller is its organizer.

The proofs have these bounds:
- They cover calls that return, and not one that panics or runs out of time or memory. They trust the store, sign-in, and each handler to pass on the real caller and inputs, and they end at the records that are turned into JSON.
- That saved rows agree is proved from an empty store onward. It isn't proved of data that was upgraded, or written some other way.
- The proof about outsiders says nothing of timing, of writes, or of the lists of shows and keys.
- They wouldn't stop a new route of the organizer's from changing a limit by copying another show's budget.

### Checked at run time

A change or a forecast fails if it would break one of these.
- Only the organizer changes a show, apart from its own build machine's uploads, which can't change its limit or allowances.
- A pending build changes only along with its number, and an accepted one along with its number or a removal. A receipt isn't replaced or removed within its day.
- Those who have an allowance are those who may see the show, and an organizer has at most 20 shows.
- A plan moves only spare bytes.

### Only tested

- The routes act on what was sent, and save and send the answers that were worked out. Random series of builds, settlements, limits and keyed writes are compared with a plain model.
- Replies have the right build and pending numbers. Problems, plans, tied holds and each route's checks come in the right order, and odd bytes are spread among members. A plan has no more transfers than a settlement may.
- A settlement is refused if another build has replaced the one that it names.
- A repeat gets its first reply, through restarts, races and later changes, and no other write can have its key.
- Nothing that's acknowledged is lost or done twice through crashes, disk faults and simultaneous requests, and older data still opens.
- No route at all tells an outsider or a removed member about a show, or ignores a name in its query. A key or a token stops working when it's ended.
- Any account can be added and removed, apart from the organizer and the owners of the accepted build's scenes. A removal ends a pending build only if the member owns one of its scenes.
- A faulty build is refused and a sound one isn't, and the limits on members, pieces, scenes, names and references are kept.
