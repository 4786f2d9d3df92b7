# Doctor Postings for Couples

An HTTP service that matches new doctors to hospitals from sealed rankings. It keeps couples' choices together and caps the intake of popular regions.

At closing it runs passes of provisional offers in an order drawn by lot, and withdraws both partners when either is displaced. If the offers loop, it tries a new order. If the best result still passes someone over, further passes mend it with a cutoff in each hospital's ranking. A separate check then looks for justified complaints, and the result is called stable only if there are none.

## Running it

    stet build
    PLANNER_NAME=ministry PLANNER_PASSWORD='a long password' tmp/main

That adds a planner's account, and each start with a new name adds another. **To replace a planner's password, start with their name and the new one,** which also ends their sessions. An invalid or missing password is logged, and changes nothing. The server listens on 127.0.0.1:8080 (`HOST`, `PORT`) and keeps its data in data/ (`DATA`). Sealing isn't encryption, so whoever can read that folder can read the rankings. Here is a whole match, for one couple:

    api() { curl -s -X "$2" "127.0.0.1:8080$3" ${1:+--oauth2-bearer "$1"} ${4:+--json "$4"}; }
    token() { api "" POST "$1" '{"name":"'$2'","password":"a long password"}' | sed 's/.*"token":"\([^"]*\)".*/\1/'; }
    planner=$(token /login ministry) officer=$(token /join officer) ann=$(token /join ann) bo=$(token /join bo)
    m=/matches/2027

    api $planner POST /matches '{"id":"2027","name":"First postings"}'
    api $planner PUT $m/regions/city '{"cap":1}'
    api $planner PUT $m/regions/rural '{"cap":null}'
    api $planner PUT $m/hospitals/royal '{"name":"Royal","region":"city","capacity":2,"account":"officer"}'
    api $planner PUT $m/hospitals/hill '{"name":"Hill","region":"rural","capacity":1,"account":"officer"}'
    api $planner PUT $m/doctors/d1 '{"name":"Ann Lee","account":"ann"}'
    api $planner PUT $m/doctors/d2 '{"name":"Bo Kim","account":"bo"}'

    api $officer PUT $m/hospitals/royal/ranking '{"doctors":["d1","d2"]}'
    api $officer PUT $m/hospitals/hill/ranking '{"doctors":["d2","d1"]}'
    api $ann PUT $m/doctors/d1/partner '{"partner":"d2"}'
    api $bo PUT $m/doctors/d2/partner '{"partner":"d1"}'
    api $ann PUT $m/doctors/d1/joint-ranking '{"pairs":[{"own":"royal","partner":"royal"},{"own":"royal","partner":"hill"}]}'

    api $planner POST $m/close; sleep 1
    api $planner GET $m/result

The city's cap rules out their first pair, so the result is:

    {"stable":true,"orders_tried":1,
     "placements":[{"doctor":"d1","hospital":"royal"},{"doctor":"d2","hospital":"hill"}],"unplaced":[],
     "vacancies":[{"hospital":"royal","region":"city","posts":1}],
     "regions":[{"id":"city","cap":1,"placed":1},{"id":"rural","cap":null,"placed":1}],"complaints":[]}

## Memory

**The largest match closes in 4 GB** (`STET_MEMORY=4G`), whatever the length of its ids. **Allow 2 GB more for each later round of that size,** or other such match, since earlier ones stay in memory and the server uses only three quarters of its limit. These were measured with ids of 32 characters and every list full:

| 20,000 doctors | A round's stored data | Its closing, on top | One round closed in | With a second as large |
|-|-:|-:|-:|-:|
| All single | 1.1 GB | 0.7 GB | 4 GB | 4 GB, barely |
| All in couples | 1.3 GB | 1.3 GB | 4 GB | 5 GB |

A closing that runs out says so in the log, and is retried. Restart with more, and it's tried again at once.

## Later rounds

Once a match is published, a planner can open a round that follows it, and so on. It begins with the same regions and hospitals, and the doctors and couples who were left without a post. It has no rankings, so everyone seals afresh or keeps their last one. Earlier postings are final, and each `cap` and `capacity` is a total for all the rounds.

Latecomers can be entered under new ids. The service knows a doctor only by their id, so **planners are trusted not to give one person two ids.** Here is a second round for the match above, with a latecomer and one more post at Hill:

    cy=$(token /join cy) n=/matches/2027-2
    api $planner POST $m/next-round '{"id":"2027-2","name":"Second round"}'
    api $planner PUT $n/doctors/d3 '{"name":"Cy Diaz","account":"cy"}'
    api $planner PUT $n/hospitals/hill '{"name":"Hill","region":"rural","capacity":2,"account":"officer"}'
    api $cy GET $n/hospitals    # `filled` is how many the earlier rounds placed

    api $officer PUT $n/hospitals/royal/ranking '{"doctors":["d3"]}'
    api $officer PUT $n/hospitals/hill/ranking '{"doctors":["d3"]}'
    api $cy PUT $n/doctors/d3/ranking '{"hospitals":["royal","hill"]}'

    api $planner POST $n/close; sleep 1
    api $planner GET $n/result

Royal has an empty post, but Ann holds the city's one place. With `earlier`, the last report gives the whole year:

    {"stable":true,"orders_tried":1,
     "placements":[{"doctor":"d3","hospital":"hill"}],"unplaced":[],
     "vacancies":[{"hospital":"royal","region":"city","posts":1}],
     "regions":[{"id":"city","cap":1,"placed":1},{"id":"rural","cap":null,"placed":2}],"complaints":[],
     "earlier":[{"doctor":"d1","hospital":"royal","match":"2027"},{"doctor":"d2","hospital":"hill","match":"2027"}]}

### Keeping a ranking

A hospital, a doctor or a couple can seal its ranking from the round just before again, by a POST with no body to that ranking's path with `/keep` added. Those who aren't in this round, such as the doctors who were placed, are left out, and latecomers aren't added. It replaces any ranking that was sealed in this round, and the reply shows what's left.

If there's none to keep, the reply is 409 `nothing_to_keep`. **An entry that a planner has given to a new account gets that too,** and so does its couple, since keeping would show that account someone else's ranking. They have to seal afresh.

## Routes

`…` stands for `/matches/:match`. Rankings begin with the most wanted.

| Who | Route | For |
|-|-|-|
| Anyone | `POST /join`, `POST /login`, `GET /healthz` | An account, and a bearer token. Nobody can join under a name with an `@` |
| Any account | `GET /matches` | Each match's stage: `open`, `closed` or `published`, and which round it `follows` |
| | `GET …/hospitals` | The regions and hospitals, with their caps and what earlier rounds `filled` |
| | `GET …/me` | The doctors and hospitals that the account acts for |
| | `POST /logout` | Ending a session |
| A planner | `POST /matches`, `POST …/close` | Opening and closing a match |
| | `POST …/next-round` | Opening a round that follows a published one |
| | `PUT` or `DELETE` `…/regions/:id`, `…/hospitals/:id`, `…/doctors/:id` | Setting it up |
| | `GET …/roll` | Who takes part, and who has sealed a ranking |
| | `GET …/result` | Placements, vacancies and complaints |
| A hospital | `GET …/hospitals/:id/applicants` | Every enrolled doctor |
| | `PUT` or `GET` `…/hospitals/:id/ranking` | Its ranking |
| | `POST …/hospitals/:id/ranking/keep` | Keeping its ranking from the round before |
| | `GET …/hospitals/:id/postings` | Its new doctors, and those from `earlier` rounds |
| A doctor | `PUT` or `GET` `…/doctors/:id/ranking` | A ranking such as `{"hospitals":["royal","hill"]}` |
| | `POST …/doctors/:id/ranking/keep` | Keeping their ranking from the round before |
| | `PUT` or `DELETE` `…/doctors/:id/partner` | Joining or leaving a couple |
| | `PUT` or `GET` `…/doctors/:id/joint-ranking` | The couple's pairs, from this doctor's side |
| | `POST …/doctors/:id/joint-ranking/keep` | Keeping the couple's pairs from the round before |
| | `GET …/doctors/:id/posting` | Their hospital, or null |

A complaint has the postings that are `wanted`, and a `ground`: `outranks`, `vacancy` or `move_within_region`. NOTES.md says exactly when one is justified.

## What's proved, and what isn't

**Checked on every closing.** The search itself isn't proved. Its answer is published only if it passes a check, and that check is proved to let nothing through unless:
- Each couple has a pair from its own list or nothing, and each single doctor has a hospital from theirs or nothing.
- Each hospital ranked the doctors that it gets.
- No hospital or region is over its cap, counting the earlier rounds' doctors too.
- Nobody has two posts, counting the earlier rounds too.

**Checked on every change:** a match keeps to its limits on regions, hospitals and doctors, and no two rounds follow the same one.

**Proved of a result:**
- It's worked out from just the caps and rankings that are stored for that match, less the places that earlier rounds filled. The ids in a hospital's ranking are packed to save memory, and each unpacks to the id that it was.
- It lists every doctor and couple that has a justified complaint, and nobody else. NOTES.md says when one is justified, and src/promises.stet is the exact definition.
- Each is listed once, with the best choice that would accept them, and its ground. But any other ground comes before `move_within_region`, so that one is given only to someone who has a post and no complaint on another ground.
- A `vacancy` or `move_within_region` complaint asks for at least one hospital that the same report lists among its vacancies.
- The planners' report has the result's placements and all its complaints, and says stable only if there are no complaints. It has the right unplaced doctors, and the right number of empty posts at each hospital.
- Doctors and hospitals are told their postings from the same result.

**Proved of a match and its rounds:**
- Only a planner sets up or closes a match.
- Once a match has closed, its entries never change, and its result is never replaced.
- A later round follows a published one. It begins with exactly that round's regions, hospitals, unplaced doctors and their couples, and no rankings. The copying is proved, but that opening a round always does it is only tested.
- A doctor who has been placed is in no later round.
- No cap is set below what the earlier rounds filled. A hospital where they placed anyone can't be removed, or moved to another region.
- A removed doctor's or hospital's id comes back only with the name and the account that it had when it was last removed.

**Proved of rankings and couples:**
- Only an account that acts for a hospital, a doctor or a couple seals its ranking.
- Only a doctor's own account names their partner, though a couple carries over into the next round. The naming lapses if the couple parts, or either doctor's account changes.
- When a change of account parts a couple, it leaves neither with a ranking. So any that counts at closing was sealed or kept afterwards.
- A ranking is read back only by the account that sealed it, or for a couple by either partner's. The only other code that can open one is the closing's.
- What's in a ranking makes no difference to the reply that anyone else gets from a GET, even a planner. That covers the routes listed in src/privacy.stet. It doesn't hide timing, that a ranking exists, or what the result shows: a complaint tells planners one of the complainant's choices.
- A kept ranking is the one from the round just before, in the same order. It leaves out just the doctors and hospitals that aren't in this round, and any pair with such a hospital.
- Keeping changes only that ranking, and a refusal changes nothing.
- Keeping succeeds exactly when the caller may seal that ranking, there's one to keep, and no new account would get to read it.

**Where all these proofs stop:**
- They know a doctor or a hospital only by its id, and **trust planners to say whom an id stands for.** While a match is open, a planner can change an entry's name or account, or a hospital's region, and it keeps its place in other people's rankings. A planner can also give an entry to their own account, which deletes its ranking unread, and then seal another for it.
- They trust the libraries that store the data and sign people in.
- They don't cover what an older release saved. Its results stay as they were published, and an id that it removed may come back as someone else.

**Only tested:**
- That each route acts for its real caller, on the match and the entry in its path. Also that only planners read the report and the roll, and that a doctor or a hospital reads only its own postings.
- That a valid request is accepted and stored as it was sent, with a couple's pairs the right way round. Also that each result is filed under its own match, and that the report's regions and the JSON of each reply are right. For these, 300 drawn matches go through the server, and a referee that shares no code with it checks each report against all that was sent (test/support/referee.stet).
- That a later round shows the right `filled`, `follows` and `earlier`, that keeping replies with what was kept, and that every GET of an earlier round gives the same reply afterwards. For these, 100 drawn years of three rounds go through the server and the referee, beside tests of fixed cases.
- That a later round gives away nothing of someone else's earlier ranking beyond the placements.
- That a start replaces just the named planner's password, and that the old one and its tokens then stop working, despite crashes and disk faults.
- That whoever can join can be entered as a doctor or a hospital. That's tried on 300 odd names.
- That a write with a field left out is refused, so that a cap changes only when a planner states it.
- That writes give away nothing of someone else's ranking, and that a stable result gives away no more than its placements do.
- That the search finds a stable result if there is one. It does in each of the tests' 3,000 small matches, but it missed one in 39 of 100,000, and often none exists.
- That a closed match gets its result, and that a round opens whole or not at all, despite crashes, disk faults and racing requests. Also that every start tries each unfinished closing at once.
- Size. A match of 10,000 doctors takes a few seconds (test/national.stet). The largest allowed, in which 2,000 hospitals each rank 20,000 doctors, closes with a memory limit of 4 GB, even with ids of 32 characters (the scripts in slow/). It takes about 10 seconds, or one to four minutes if everyone is in a couple. The referee checks both sizes. A round of 20,000 doctors opens in about 0.2 seconds, during which other writes wait (test/largest_rounds.stet). A ranking of 20,000 doctors is kept in about 25 ms (test/largest_kept.stet).
- That few doctors are passed over. That's tested with 12 posts at each hospital and 4% of the doctors in couples, and with large hospitals in capped regions (test/capped_city.stet, test/largest_capped_city.stet and 24 smaller drawn markets).

## Limits of the search

The search does a bounded amount of work, so a closing always ends, but it may leave complaints. These are trials of 20,000 doctors, drawn as in test/support/city.stet but with lists cut to the length shown. There were 100 to 105 posts for every 100 doctors, and each cap was 85% of its region's posts. A couple listed up to two pairs for each hospital that a single doctor would list.

| Hospitals | Listed by each doctor | Capped regions | Doctors in couples | `outranks` | `move_within_region` | Seconds |
|-:|-:|-:|-:|-:|-:|-:|
| 24 | 24 | 0 | 10% | 0 | 0 | 7 |
| 15 | 15 | 0 | 90% | 3 | 0 | 9 |
| 15 | 15 | 1 | 20% | 0 to 2 | 4,400 to 5,200 | 11 |
| 15 | 15 | 1 | 90% | 20 | 3,000 | 14 |
| 2,000 | 100 | 1 | 20% | 127 | 5,800 | 49 |
| 100 | 100 | 1 | 100% | 662 | 5,500 | 38 |
| 2,000 | 100 | 1 | 100% | 3,792 | 2,500 | 62 |
| 2,000 | 100 | 500 | 100% | 3,697 | 26 | 96 |

The third row is six trials, and the others are one or two. Every capped region was filled, but for 6 places in the last row, which also left 130 `vacancy` complaints. So hundreds or thousands can still be passed over if nearly everyone is in a couple with a long list. And a full region with empty posts nearly always leaves many who would like to move within it.
