# Reviews

## 2027-01-09, of 6ff354f

### Bugs

**1. An account whose name has an `@` can never take part, and the planner is told that it hasn't signed up.**

Input, with an open match `a` that has a region `r`:

    POST /join   {"name":"ann.lee@example.org","password":"a long password"}
    POST /login  the same body

    As a planner:
    PUT /matches/a/doctors/d1   {"name":"Ann Lee","account":"ann.lee@example.org"}
    PUT /matches/a/hospitals/h  {"name":"H","region":"r","capacity":1,"account":"ann.lee@example.org"}

The right answer: 204 for both PUTs, or else a refusal of that name at `/join`. README.md says that anyone can join, nothing there or in NOTES.md rules out such a name, and an email address is a likely one for a doctor to choose.

What it did: `/join` and `/login` gave 200, with a token that works. Both PUTs gave 400 `account: hasn't signed up`, which is false, and the doctor's PUT still did after a restart. If Ann is told to sign up again, she gets 409 `taken`. Nothing tells her or the planner that she needs another name, and until she has one she can't be entered or seal a ranking. `hr@royal` and `Dr @ Royal` fare the same. A planner's own name with an `@`, from `PLANNER_NAME`, is accepted.

### For the owner to decide

README.md or NOTES.md names each of these gaps. Each was tried, and could hurt someone.

1. **An edit can turn a ranked hospital into another one.** Ann ranked only `h1`, Royal in the city. A planner then PUT `h1` as Island Clinic, with another region and account, and it ranked her. She was posted there, in a stable result. Removing `h1` first would have got `id_used`.
2. **A planner can seal in a doctor's place.** Ann ranked only Royal. A planner gave her entry to their own account, ranked another hospital and closed the match. She was posted there, and got 404 for her posting. Rule 5 says "not even a planner", while README.md trusts planners with accounts.
3. **One person can get two posts under two ids.** Ann was placed as `d1`. The next round took her as `d9`, with the same name and account, and placed her again with no warning.
4. **The search misses NOTES.md's bar of one `outranks` for every 100 doctors if all are in couples.** With 20,000 doctors in one capped region, 50 hospitals of 420 posts left 215, and 100 of 210 left 662. README.md's table admits this, but NOTES.md makes no exception. Every other large market that was tried met the bar.
5. **Nearly everyone can be left wanting an empty post in their own region.** With 20,000 single doctors, 100 hospitals in one capped region and little agreement in the rankings, 17,223 of the 17,850 who were placed had a `move_within_region` complaint. The most in README.md's table is 5,800.
6. **A result is stable though a hospital would rather have the partner.** Royal has two posts and ranks Bo, Cy, Ann. Ann and Bo would most like to be there together. Ann and Cy got Royal and Bo got Hill, with no complaint, though Royal ranks Bo above Cy.
7. **A closing that runs out of memory tells only the log.** With `STET_MEMORY=256M` and 20,000 doctors who each listed 100 hospitals, it failed again and again, while planners got 409 `no_result` and `/healthz` was ok. Another match closed meanwhile, and a restart with 2G published this one.
8. **A planner's leaked password works for good.** After a restart with a new `PLANNER_PASSWORD`, the old one still logged in and the new one didn't. No route removes an account.

### What else was tried

All of it went through the built server, and none of it found a fault.

- 968 drawn years of four rounds, against a new model of NOTES.md with its own stability check. They mixed edits, removals, changes of account, couples, sealing, keeping, strangers and kills.
- 11,478 small markets, many of them mostly couples, and about 45 markets of 1,000 to 20,000 doctors. All got a result, given the memory. The slowest took 105 seconds: 20,000 doctors, 15 hospitals, and half in couples with 200 pairs each.
- Odd JSON, paths, names and account names, repeats with an idempotency key, and a `PLANNER_NAME` that a stranger had already taken.
- Racing requests to keep, remove, close and open a next round. 19,999 doctors with ids of 32 characters all kept their rankings, 64 at a time.
- SIGTERM and a kill just after closing, a second server on the same data, data behind a link, and a data file cut short.
