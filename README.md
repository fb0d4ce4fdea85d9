# Demo Byte Budget

An HTTP service that divides a tiny program's size limit among its coders, musician and artists. A build machine uploads each piece's size and references, and the scenes that members own. The service finds what's reachable, splits shared pieces among their users, and refuses a build that doesn't fit.

- What the build's `common` pieces reach is **overhead**, which is paid from the **reserve**: the part of the limit that's in nobody's allowance.
- Any other reachable piece is **charged** evenly to the members whose scenes reach it.
- When someone stops sharing a piece, the bytes that fall on the others are charged but **excused**. Only the rest has to fit their allowances. The whole always has to fit the limit.

## Running it

    stet build && tmp/main

It listens on `HOST` (127.0.0.1) and `PORT` (8080), and keeps its data in the folder `DATA` (data). This session needs curl and python3:

```sh
api=127.0.0.1:8080
field() { python3 -c "import json, sys; print(json.load(sys.stdin)['$1'])"; }
ann="Authorization: Bearer $(curl -s $api/join --json '{"name":"ann","password":"a long password"}' | field token)"
bo="Authorization: Bearer $(curl -s $api/join --json '{"name":"bo","password":"another password"}' | field token)"

show=$api/shows/$(curl -s $api/shows -H "$ann" --json '{"name":"Nebula","limit":4096}' | field id)
curl -s $show/members -H "$ann" --json '{"name":"bo"}'
curl -s $show/transfers -H "$ann" --json '{"to":"ann","bytes":1500}'
curl -s $show/transfers -H "$ann" --json '{"to":"bo","bytes":2000}'
machine="Authorization: Bearer $(curl -s $show/keys -H "$ann" --json '{"label":"farm"}' | field key)"

# Of 3,400 reachable bytes, 400 are overhead, Ann is charged 1,200 and Bo 1,800.
curl -s $show/builds -H "$machine" --json '{
  "pieces": [
    {"name": "unpacker", "size": 400},
    {"name": "noise", "size": 600},
    {"name": "raymarcher", "size": 900, "refs": ["noise"]},
    {"name": "synth", "size": 1500, "refs": ["noise"]}
  ],
  "common": ["unpacker"],
  "scenes": [
    {"name": "tunnel", "owner": "ann", "roots": ["raymarcher"]},
    {"name": "song", "owner": "bo", "roots": ["synth"]}
  ]
}'

# Dropping the tunnel frees 900 bytes, since the song still needs the noise.
curl -s "$show/saving?scene=tunnel" -H "$bo"
```

## Routes

| Route | Who | What it does |
|-|-|-|
| `POST /join`, `POST /login` | anyone | Takes `{name, password}`, and returns a bearer `token`, which `POST /logout` ends |
| `POST /shows` | signed in | Takes `{name, limit}`. The caller becomes its organizer and first member |
| `GET /shows?from=&limit=` | signed in | Lists the caller's shows. Pass `next` as `from` for more |
| `GET /shows/:show` | member | The report: reachable bytes, the reserve, and each member's `allowance`, `charged`, `excused` and `spare` |
| `GET /shows/:show/pieces?from=&limit=` | member | Who pays what for each piece |
| `GET /shows/:show/scenes` | member | What dropping each scene alone `frees` |
| `GET /shows/:show/saving?scene=a&scene=b` | member | The bytes and pieces that dropping these scenes together frees |
| `POST /shows/:show/builds` | build machine, organizer | Takes a whole build, as above, and returns the report |
| `POST /shows/:show/transfers` | organizer | Takes `{from, to, bytes}`, and moves spare bytes. A side that's left out is the reserve |
| `POST /shows/:show/members`, `DELETE /shows/:show/members/:name` | organizer | Adds the account `{name}`, or removes a member |
| `POST` or `GET /shows/:show/keys`, `DELETE /shows/:show/keys/:key` | organizer | Makes a build machine's `key` from `{label, password}`, lists keys, or revokes one by its id. The password is only needed ten minutes after logging in |
| `DELETE /shows/:show` | organizer | Deletes the show, its build and its keys |

An error is `{error, message}`, with a `field` if one is at fault. A build that doesn't fit gets 409 `over_budget` and its `problems`. Each has `needed`, `allowed` and a `kind`, which is `over_limit`, `over_reserve`, or `over_allowance` with a `member`. A write to a show that repeats an `idempotency-key` header isn't done twice.

A build may have 10,000 pieces, 200 scenes and 200,000 references in 8 MiB, with names of up to 500 bytes. A size or a limit is at most 4 GiB. A show may have 32 members, and an organizer 20 shows.

## How sure it is

Proved, for any build, with or without cycles:
- The members' charges and the overhead add up exactly to the bytes that chains of references reach.
- A member is charged only for pieces that their scenes reach and the common code doesn't, and pays an even share of each, rounded up or down.
- A quote has exactly the pieces that only the dropped scenes need, and its bytes are what the program would shrink by.
- A member who takes on no piece, and whose pieces don't grow, is never named in a refusal, whatever the others do.
- A build is accepted exactly when it fits the limit, its overhead fits the reserve, and each member's unexcused bytes fit their allowance.
- The allowances and the reserve always add up to the limit. A transfer moves just the bytes asked for, and never one that's in use.

Those proofs are about the functions that do the sums. These are only tested:
- That the routes give those functions the right build and report their answers, and that just the right number of bytes is excused. Both are compared with a plain model over random series of builds.
- That a refused build saves nothing, and that nothing acknowledged is lost or done twice through crashes, disk faults and simultaneous requests.
- That only a show's members see it, and that odd bytes are spread among members.

Checked at run time, on every change: only the organizer changes a show, apart from its own build machine's uploads.
