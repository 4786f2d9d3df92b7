# Doctor Postings for Couples

This is an HTTP service with which a health ministry places its new doctors in hospitals. It lets couples apply together, and caps the intake of popular regions so that rural posts get filled.

Three kinds of people use it:
- **Planners** at the ministry open a match, enter its regions, hospitals and doctors, and close it.
- **Hospitals** each rank the doctors whom they would accept.
- **Doctors** each rank the hospitals where they would work. Two who are a couple rank pairs of hospitals instead, and get one of their pairs or nothing.

Rankings are sealed, which means that nobody else can read them through the service, not even a planner. When the match closes, each doctor and hospital is told its own postings, and planners get a report on all of them.

## Running a match

Build the server, and start it with a name and a password for the first planner:

    stet build
    PLANNER_NAME=ministry PLANNER_PASSWORD='a long password' tmp/main

Then run the following in bash, in a second terminal. It needs curl 7.82 or later. First the planner logs in, and a hospital officer and two doctors join:

    api() { curl -s -X "$2" "127.0.0.1:8080$3" ${1:+--oauth2-bearer "$1"} ${4:+--json "$4"}; }
    token() { api "" POST "$1" '{"name":"'$2'","password":"a long password"}' | sed 's/.*"token":"\([^"]*\)".*/\1/'; }
    planner=$(token /login ministry) officer=$(token /join officer) ann=$(token /join ann) bo=$(token /join bo)
    m=/matches/2027

The planner opens a match, and says which account acts for each hospital and doctor. The city takes only one doctor, and a `cap` of null means that there's no cap:

    api $planner POST /matches '{"id":"2027","name":"First postings"}'
    api $planner PUT $m/regions/city '{"cap":1}'
    api $planner PUT $m/regions/rural '{"cap":null}'
    api $planner PUT $m/hospitals/royal '{"name":"Royal","region":"city","capacity":2,"account":"officer"}'
    api $planner PUT $m/hospitals/hill '{"name":"Hill","region":"rural","capacity":1,"account":"officer"}'
    api $planner PUT $m/doctors/d1 '{"name":"Ann Lee","account":"ann"}'
    api $planner PUT $m/doctors/d2 '{"name":"Bo Kim","account":"bo"}'

The hospitals seal their rankings, with the most wanted first. Ann and Bo become a couple by naming each other, and rank two pairs. The planner then closes the match:

    api $officer PUT $m/hospitals/royal/ranking '{"doctors":["d1","d2"]}'
    api $officer PUT $m/hospitals/hill/ranking '{"doctors":["d2","d1"]}'
    api $ann PUT $m/doctors/d1/partner '{"partner":"d2"}'
    api $bo PUT $m/doctors/d2/partner '{"partner":"d1"}'
    api $ann PUT $m/doctors/d1/joint-ranking '{"pairs":[{"own":"royal","partner":"royal"},{"own":"royal","partner":"hill"}]}'

    api $planner POST $m/close; sleep 1
    api $planner GET $m/result

The city's cap rules out their first pair, so the report is as follows, though it's printed on one line:

    {"stable":true,"orders_tried":1,
     "placements":[{"doctor":"d1","hospital":"royal"},{"doctor":"d2","hospital":"hill"}],"unplaced":[],
     "vacancies":[{"hospital":"royal","region":"city","posts":1}],
     "regions":[{"id":"city","cap":1,"placed":1},{"id":"rural","cap":null,"placed":1}],"complaints":[]}

A result is `stable` if nobody has a justified complaint, which means that no doctor or couple would be accepted, within the caps, somewhere that they prefer. With couples or caps there may be no such result, and the report then lists the `complaints`. Each has the postings that are `wanted`, and a `ground`:
- `outranks` means that the hospital holds someone whom it ranked lower.
- `vacancy` means that it has an empty post, and its region has room.
- `move_within_region` means that it has an empty post in a full region, where the complainant already has a place.

NOTES.md has the exact rules for these, and the limits on a match's size.

## Later rounds

Once a match has its result, a planner can open a second round, and so on. A round begins with the same regions and hospitals as the one before, and with the doctors and couples who were left without a post. It has no rankings, so everyone seals a new one or keeps their last. Earlier postings are final, and each `cap` and `capacity` is a total for all the rounds.

Latecomers can be entered under new ids. The service knows a doctor only by their id, so **planners are trusted not to give one person two ids.** Here is a second round for the match above, with a latecomer and one more post at Hill:

    cy=$(token /join cy) n=/matches/2027-2
    api $planner POST $m/next-round '{"id":"2027-2","name":"Second round"}'
    api $planner PUT $n/doctors/d3 '{"name":"Cy Diaz","account":"cy"}'
    api $planner PUT $n/hospitals/hill '{"name":"Hill","region":"rural","capacity":2,"account":"officer"}'
    api $cy GET $n/hospitals    # `filled` is how many the earlier rounds placed

    api $officer PUT $n/hospitals/royal/ranking '{"doctors":["d3"]}'
    api $officer PUT $n/hospitals/hill/ranking '{"doctors":["d3"]}'
    api $cy PUT $n/doctors/d3/ranking '{"hospitals":["royal","hill"]}'

    api $planner POST $n/close; sleep 1
    api $planner GET $n/result

Royal has an empty post, but Ann holds the city's one place. With `earlier`, the last report gives the whole year:

    {"stable":true,"orders_tried":1,
     "placements":[{"doctor":"d3","hospital":"hill"}],"unplaced":[],
     "vacancies":[{"hospital":"royal","region":"city","posts":1}],
     "regions":[{"id":"city","cap":1,"placed":1},{"id":"rural","cap":null,"placed":2}],"complaints":[],
     "earlier":[{"doctor":"d1","hospital":"royal","match":"2027"},{"doctor":"d2","hospital":"hill","match":"2027"}]}

### Keeping a ranking

A hospital, a doctor or a couple can seal its ranking from the round just before again. To do so, it sends a POST with no body to that ranking's path with `/keep` added. Those who aren't in this round, such as the doctors who were placed, are left out, and latecomers aren't added. The reply shows what's left.

If there's none to keep, the reply is 409 `nothing_to_keep`. **An entry that a planner has given to a new account gets that too,** and so does its couple, since keeping would show that account someone else's ranking. They have to seal afresh.

## Routes

`…` stands for `/matches/:match`.

| Who | Route | For |
|-|-|-|
| Anyone | `POST /join`, `POST /login`, `GET /healthz` | An account, and a bearer token. Nobody can join under a name with an `@` |
| Any account | `GET /matches` | Each match's stage: `open`, `closed` or `published`, and which round it `follows` |
| | `GET …/hospitals` | The regions and hospitals, with their caps and what earlier rounds `filled` |
| | `GET …/me` | The doctors and hospitals that the account acts for |
| | `POST /logout` | Ending a session |
| A planner | `POST /matches`, `POST …/close` | Opening and closing a match |
| | `POST …/next-round` | Opening a round that follows a published one |
| | `PUT` or `DELETE` `…/regions/:id`, `…/hospitals/:id`, `…/doctors/:id` | Setting it up |
| | `GET …/roll` | Who takes part, and who has sealed a ranking |
| | `GET …/result` | Placements, vacancies and complaints |
| A hospital | `GET …/hospitals/:id/applicants` | Every enrolled doctor |
| | `PUT` or `GET` `…/hospitals/:id/ranking` | Its ranking |
| | `POST …/hospitals/:id/ranking/keep` | Keeping its ranking from the round before |
| | `GET …/hospitals/:id/postings` | Its new doctors, and those from `earlier` rounds |
| A doctor | `PUT` or `GET` `…/doctors/:id/ranking` | A ranking such as `{"hospitals":["royal","hill"]}` |
| | `POST …/doctors/:id/ranking/keep` | Keeping their ranking from the round before |
| | `PUT` or `DELETE` `…/doctors/:id/partner` | Joining or leaving a couple |
| | `PUT` or `GET` `…/doctors/:id/joint-ranking` | The couple's pairs, from this doctor's side |
| | `POST …/doctors/:id/joint-ranking/keep` | Keeping the couple's pairs from the round before |
| | `GET …/doctors/:id/posting` | Their hospital, or null |

## Looking after the server

The server listens on 127.0.0.1:8080 and keeps its data in data/, unless you set `HOST`, `PORT` or `DATA`. Sealing isn't encryption, so whoever can read that folder can read the rankings.

Each start with a new `PLANNER_NAME` adds a planner. **To replace a planner's password, start with their name and the new one,** which also ends their sessions. An invalid or missing password is logged, and changes nothing.

### Memory and time

**The largest match closes in 4 GB** (`STET_MEMORY=4G`), whatever the length of its ids. **Allow 2 GB more for each later round of that size,** or other such match, since earlier ones stay in memory and the server uses only three quarters of its limit. These were measured with ids of 32 characters and every list full:

| 20,000 doctors | A round's stored data | Its closing, on top | One round closed in | With a second as large |
|-|-:|-:|-:|-:|
| All single | 1.1 GB | 0.7 GB | 4 GB | 4 GB, barely |
| All in couples | 1.3 GB | 1.3 GB | 4 GB | 5 GB |

A closing that runs out of memory says so in the log, and is retried. If you restart with more, it's tried again at once.

A match of 10,000 doctors closes in a few seconds. The largest, in which 2,000 hospitals each rank 20,000 doctors, takes about 10 seconds, or one to four minutes if everyone is in a couple. A round of 20,000 doctors opens in about 0.2 seconds, during which other writes wait, and a ranking of 20,000 is kept in about 25 ms.

## What's proved, and what's only tested

`stet prove` checks the proofs, and `stet test --scripts` runs the tests.

**The search for a result isn't proved, so its answer is checked at every closing.** That check is proved to pass a result only if each doctor or couple gets a choice from their own list or nothing, and each hospital ranked the doctors that it gets. Nobody may have two posts and no cap may be passed, counting the earlier rounds. A match's limits on size, and that no two rounds follow the same one, are checked at every change.

**These are proved:**
- A result is worked out from just the stored caps and rankings of its match, less the places that earlier rounds filled. The report lists everyone who has a justified complaint and nobody else, as src/promises.stet defines that, and says stable only if there's none.
- Planners, doctors and hospitals are told the same placements, and the report has the right unplaced doctors and the right number of empty posts at each hospital.
- Only a planner sets up or closes a match. After that its entries never change, and its result is never replaced.
- A placed doctor is in no later round, and no cap goes below what's filled. A removed doctor's or hospital's id comes back only with the name and the account that it last had.
- Only an account that acts for a hospital, a doctor or a couple seals its ranking. Only a doctor's own account names their partner, though a couple carries over into the next round. When a change of account parts a couple, neither is left with a ranking.
- A ranking is opened only for the account that sealed it, a couple's other partner or the closing. What's in it changes no reply that anyone else gets from the GET routes listed in src/privacy.stet.
- A kept ranking is the earlier one in the same order, less those who aren't in this round, and no new account gets to read it.

**The proofs stop here:**
- They **trust planners to say whom an id stands for.** While a match is open, a planner can change an entry's name, account or region, and it keeps its place in other people's rankings. A planner can also give an entry to their own account, which deletes its ranking unread, and seal another.
- They don't hide timing, that a ranking exists, or what the result shows. A complaint tells planners one of the complainant's choices.
- They trust the libraries that store the data and sign people in.
- They don't cover what an older release saved. Its results stay as they were published, and an id that it removed may come back as someone else.

**These are only tested:**
- Each route acts for its real caller on the entry in its path, and shows the report, the roll and postings only to those who may see them.
- Requests are stored as they were sent, results are filed under the right match, and replies have the right JSON. A referee that shares no code with the server checks this on 300 drawn matches and 100 drawn years of three rounds.
- Opening a round always copies its entries, though the copying itself is proved, and earlier rounds read the same afterwards.
- Writes, later rounds and a stable result give away no more of a ranking than the placements do.
- Despite crashes, disk faults and racing requests, a closed match gets its result and a round opens whole or not at all. A replaced password stops working, and every start retries unfinished closings at once.
- Whoever can join can be entered, and a write with a field left out is refused.
- The largest match closes in the memory given above, which the scripts in slow/ check. The next section says what's tested of the search.

## Where the search falls short

The search makes passes of provisional offers in an order drawn by lot, and withdraws both partners when either is displaced. If the offers loop, it tries a new order. If its best result still passes someone over, further passes mend it with a cutoff in each hospital's ranking.

**It can miss a stable result.** It finds one wherever there is one in the tests' 3,000 small matches, but it missed one in 39 of 100,000, and often none exists.

**It can leave many complaints,** since it does a bounded amount of work so that a closing always ends. The tests check that few doctors are passed over in two kinds of match: one with 12 posts at each hospital and 4% of the doctors in couples, and one with large hospitals in capped regions.

The table shows trials of 20,000 doctors, drawn as in test/support/city.stet but with lists cut to the length shown. There were 100 to 105 posts for every 100 doctors, and each cap was 85% of its region's posts. A couple listed up to two pairs for each hospital that a single doctor would list.

| Hospitals | Listed by each doctor | Capped regions | Doctors in couples | `outranks` | `move_within_region` | Seconds |
|-:|-:|-:|-:|-:|-:|-:|
| 24 | 24 | 0 | 10% | 0 | 0 | 7 |
| 15 | 15 | 0 | 90% | 3 | 0 | 9 |
| 15 | 15 | 1 | 20% | 0 to 2 | 4,400 to 5,200 | 11 |
| 15 | 15 | 1 | 90% | 20 | 3,000 | 14 |
| 2,000 | 100 | 1 | 20% | 127 | 5,800 | 49 |
| 100 | 100 | 1 | 100% | 662 | 5,500 | 38 |
| 2,000 | 100 | 1 | 100% | 3,792 | 2,500 | 62 |
| 2,000 | 100 | 500 | 100% | 3,697 | 26 | 96 |

The third row is six trials, and the others are one or two. Every capped region was filled, but for 6 places in the last row, which also left 130 `vacancy` complaints. So hundreds or thousands can still be passed over if nearly everyone is in a couple with a long list. And a full region with empty posts nearly always leaves many who would like to move within it.
