# Reviews

## 2027-01-09, of 6ff354f

### Bugs

**1. An account whose name has an `@` can never take part, and the planner is told that it hasn't signed up.**

Input, with an open match `a` that has a region `r`:

    POST /join   {"name":"ann.lee@example.org","password":"a long password"}
    POST /login  the same body

    As a planner:
    PUT /matches/a/doctors/d1   {"name":"Ann Lee","account":"ann.lee@example.org"}
    PUT /matches/a/hospitals/h  {"name":"H","region":"r","capacity":1,"account":"ann.lee@example.org"}

The right answer: 204 for both PUTs, or else a refusal of that name at `/join`. README.md says that anyone can join, nothing there or in NOTES.md rules out such a name, and an email address is a likely one for a doctor to choose.

What it did: `/join` and `/login` gave 200, with a token that works. Both PUTs gave 400 `account: hasn't signed up`, which is false, and the doctor's PUT still did after a restart. If Ann is told to sign up again, she gets 409 `taken`. Nothing tells her or the planner that she needs another name, and until she has one she can't be entered or seal a ranking. `hr@royal` and `Dr @ Royal` fare the same. A planner's own name with an `@`, from `PLANNER_NAME`, is accepted.

### For the owner to decide

README.md or NOTES.md names each of these gaps. Each was tried, and could hurt someone.

1. **An edit can turn a ranked hospital into another one.** Ann ranked only `h1`, Royal in the city. A planner then PUT `h1` as Island Clinic, with another region and account, and it ranked her. She was posted there, in a stable result. Removing `h1` first would have got `id_used`.
2. **A planner can seal in a doctor's place.** Ann ranked only Royal. A planner gave her entry to their own account, ranked another hospital and closed the match. She was posted there, and got 404 for her posting. Rule 5 says "not even a planner", while README.md trusts planners with accounts.
3. **One person can get two posts under two ids.** Ann was placed as `d1`. The next round took her as `d9`, with the same name and account, and placed her again with no warning.
4. **The search misses NOTES.md's bar of one `outranks` for every 100 doctors if all are in couples.** With 20,000 doctors in one capped region, 50 hospitals of 420 posts left 215, and 100 of 210 left 662. README.md's table admits this, but NOTES.md makes no exception. Every other large market that was tried met the bar.
5. **Nearly everyone can be left wanting an empty post in their own region.** With 20,000 single doctors, 100 hospitals in one capped region and little agreement in the rankings, 17,223 of the 17,850 who were placed had a `move_within_region` complaint. The most in README.md's table is 5,800.
6. **A result is stable though a hospital would rather have the partner.** Royal has two posts and ranks Bo, Cy, Ann. Ann and Bo would most like to be there together. Ann and Cy got Royal and Bo got Hill, with no complaint, though Royal ranks Bo above Cy.
7. **A closing that runs out of memory tells only the log.** With `STET_MEMORY=256M` and 20,000 doctors who each listed 100 hospitals, it failed again and again, while planners got 409 `no_result` and `/healthz` was ok. Another match closed meanwhile, and a restart with 2G published this one.
8. **A planner's leaked password works for good.** After a restart with a new `PLANNER_PASSWORD`, the old one still logged in and the new one didn't. No route removes an account.

### What else was tried

All of it went through the built server, and none of it found a fault.

- 968 drawn years of four rounds, against a new model of NOTES.md with its own stability check. They mixed edits, removals, changes of account, couples, sealing, keeping, strangers and kills.
- 11,478 small markets, many of them mostly couples, and about 45 markets of 1,000 to 20,000 doctors. All got a result, given the memory. The slowest took 105 seconds: 20,000 doctors, 15 hospitals, and half in couples with 200 pairs each.
- Odd JSON, paths, names and account names, repeats with an idempotency key, and a `PLANNER_NAME` that a stranger had already taken.
- Racing requests to keep, remove, close and open a next round. 19,999 doctors with ids of 32 characters all kept their rankings, 64 at a time.
- SIGTERM and a kill just after closing, a second server on the same data, data behind a link, and a data file cut short.

## 2027-01-09, of 7acd4e7

The code is as it was for the review above, so that one's bug and gaps stand. This one looked elsewhere.

### Bugs

**1. With long ids, the largest match never closes in the memory that README.md gives for it.**

Input, with `STET_MEMORY=4G` and ids of 32 characters, as UUIDs without their hyphens are:

- One region with no cap, 2,000 hospitals of 10 posts, and 20,000 single doctors.
- Each doctor ranks 100 hospitals drawn at random, and each hospital ranks all 20,000 doctors.
- A planner closes the match.

The right answer: a result within about 25 seconds. README.md says that "the largest allowed" takes that long with a limit of 4 GB, and that the largest closings need about 1 GB beyond the stored data. The log put the stored data at 2,428 MB, which left over 1.6 GB.

What it did: it accepted every entry and the closing, and then all six tries in the next minute ran out of memory. A like match with 500 regions and 5 posts at each hospital failed nine times in five minutes, across restarts. That one also failed with ids of 20 characters. With ids of 8 it closed, but its second round ran out of memory in the same way once everyone had kept their rankings.

Nothing is lost. The same data closed in 5 seconds with `STET_MEMORY=4608M`, and so did that match in 4 GB with ids of 12 or 16 characters.

### For the owner to decide

1. **More memory doesn't bring a failed closing's result for up to ten minutes.** README.md says that it's retried until the server is given more. One with 20,000 doctors who each listed 100 hospitals failed for 17 minutes with 256M. After a restart with 4G, planners got 409 `no_result` for ten more minutes, and closing again got 409 `closed`. A match of the same shape closed in 4 seconds meanwhile. An operator would think that the memory hadn't helped.
2. **Replacing one partner's lost account can post a couple apart.** Ann first ranked Island alone. She and Bo then became a couple, and listed only Royal for both. A planner gave Bo's entry to his new account, which is NOTES.md's cure for a lost password, and he named Ann again and ranked Royal. Her old ranking now counted, so the roll still showed her with one. She went to Island and Bo to Royal, in a stable result, with an empty post at Royal. The planner's 204 didn't say that a couple had parted.
3. **A partner who left under an old release can bring the couple back alone.** Bo left Cy under b076aa6, and the server was then upgraded with the match still open. Cy, shown as single, ranked only Royal. Bo named Cy again and sealed one pair, and Cy was posted to Island. That's against rule 5. README.md says that the proofs don't cover what an older release saved, but names only results and removed ids. It doesn't happen with data from 7c64caf.
4. **Keeping can revive a ranking of an id that an old release removed.** Bo ranked Park, which was removed under b076aa6. After the upgrade, the next round took `park` under another name and account, and Bo's kept ranking had it. NOTES.md exempts such ids.
5. **The lottery can leave out the doctor whom every hospital ranks first.** A region with a cap of 1 has two hospitals, and both rank Top above Low. Top lists one and Low the other. In 101 of 200 closings Low was placed and Top wasn't, in a stable result. That's NOTES.md's rule, but a ministry that ranks by exam marks may not expect it.
6. **Thousands can be passed over with no cap at all.** 10,000 couples competed for 14,000 posts at 100 hospitals. One had half of the posts, and every pair put a partner there. That left 3,002 `outranks` and 355 `vacancy` complaints. README.md warns of couples with long lists, but its table's uncapped rows show at most 3.

### What else was tried

All of it went through the built server, and none of it found a fault.

- 703 markets of 1,000 doctors and 19 of 20,000, with one exam order, opposed orders, identical wishes, one giant hospital, scarce posts and tight caps. All got a result, the slowest in 46 seconds. Apart from the one in 6, all had fewer than one `outranks` for every 100 doctors.
- 23,253 small markets. The 3,900 without couples or caps got exactly the result of deferred acceptance with doctors proposing. The lottery showed no bias by id.
- Upgrading data from b076aa6 and 7c64caf with an open, a closed and a published match, and then a next round and keeping. Going back is refused with a clear message.
- Data files that couldn't grow, with 24 writers. The refused writes got 507, and after a kill just the accepted ones were there.
- 2,000 hospitals keeping the longest rankings, 32 at a time.
- Account names in other cases, scripts and Unicode forms, wrong passwords, a logout followed by a kill, and HEAD and OPTIONS.
