# Notes

## Rules that must always hold
1. A couple gets a pair from its own list, or neither partner is placed.
2. Nobody gets two posts, in one round or over several. Nobody is sent to a hospital that they didn't rank, or that didn't rank them.
3. No round takes a hospital or a region over the cap that it has in that round, counting the earlier rounds' doctors.
4. A result is called stable only if no doctor or couple would be accepted, within the caps, somewhere that they prefer. Planners hear of everyone who would be.
5. Nobody else reads or writes my ranking, not even a planner or through a later round. Nobody makes me half of a couple without my consent, which carries into the next round.
6. Once a match has closed, nothing that was entered can change, and it gets one result, which never changes either. Nothing done in a later round changes what it shows to anyone.
7. A region's cap changes only when a planner states the new one.
8. Over a match and all its later rounds, a removed doctor's or hospital's id comes back only with the exact name and the account that it had when it was last removed.
9. A `vacancy` or `move_within_region` complaint asks for at least one hospital that the same report lists among its vacancies.
10. A kept ranking is in the same order as the earlier one, and has nothing that the earlier one lacked. Keeping changes only that ranking, and a refusal changes nothing.
11. Giving an entry to another account deletes its ranking and parts its couple, and then deletes the other partner's own ranking too. So neither is posted from a ranking unless it's sealed or kept after that change.
12. Any account that joins can be entered as a doctor or a hospital.
13. Once a planner's password is replaced, neither the old one nor any token from it works. No start affects an account that isn't a planner's.

## Other rules

### Accounts
- One account may act for several doctors or hospitals. An account can't be deleted or renamed, and only a planner's password can be replaced.
- Joining under a name with an `@` gets 400 `bad_name`, even if it's taken. `PLANNER_NAME` may have one, and an account that has one can log in. If a planner enters such a name and it can't be used, the 400 says to join under one without an `@`.
- One address gets 600 sign-ups an hour. Behind a proxy, set `STET_BEHIND_PROXY=https`, or all callers count as one address.
- A start with a planner's current password changes nothing, except that it ends the sessions once of a planner whom a release without rule 13 added. If a valid password can't be checked or saved, the server doesn't start.

### Entries
- Ids are 1 to 32 lower-case letters, digits or hyphens, names have up to 100 characters, and a cap is at most 1,000,000. Each round has up to 500 regions, 2,000 hospitals and 20,000 doctors, not counting doctors who were placed earlier.
- A region that's sent without `cap` gets 400, whether it's new or not. Removing one that has hospitals gets 409 `in_use`.
- Removing a doctor or a hospital deletes its ranking and parts its couple. Other people's rankings skip it, unless its id is back by closing.
- A valid entry that rule 8 refuses gets 409 `id_used`, whether or not anyone ranked that id.

### Rankings and couples
- A ranking can be replaced until closing, and an empty one withdraws. A hospital that seals nothing accepts nobody, and a doctor or a couple that seals nothing stays unplaced.
- Rankings have no ties or repeats, and name only those who are in the match. A doctor ranks up to 100 hospitals, and a couple up to 200 pairs, each with a post for both partners.
- Two doctors are a couple while each names the other. Either may replace the joint ranking, which is deleted when they part. Parting ends both namings, so it takes both to be a couple again.
- Partners' own rankings don't count while they're a couple, and count again if either ends it or one is removed.

### Closing
- A match can't be reopened or deleted.
- A closing that fails is tried again after waits that grow to ten minutes. A start tries the unfinished ones in turn, however often they have failed.
- The lottery, which is drawn at closing, decides which hospitals of a full region get its places.
- The search tries up to 20 orders, or fewer if it uses up a fixed amount of work. The best result has the fewest complainants, counting first those whose ground isn't `move_within_region`. If that leaves any of those, 30 more passes try to mend it, and the best of all is published. They don't count as orders.
- A match with large hospitals in a capped region should fill the region, and leave fewer than one `outranks` complaint for every 100 doctors. That bar doesn't cover a match where nearly everyone is in a couple.

### Complaints
- A complaint is justified if the doctor or couple could give up what they hold and take a choice that they ranked higher, with every cap kept. Each newcomer takes an empty post, or replaces one doctor at that hospital whom it ranks below all of its newcomers. The post of a replaced doctor's partner isn't counted as free.
- A partner who would stay at their hospital counts as a newcomer there. So a doctor can't join their partner by replacing someone whom the hospital ranks above that partner, even if it ranks the joiner higher still.
- A post that one partner would leave doesn't count as empty for the other. That hospital accepts them only if it has an empty post now, or ranks them above a doctor whom it holds now. That may be the partner who leaves, which counts as replacing a doctor. Caps are judged after the move, so a place in a region that either partner gives up is free for them both.
- A complaint's ground is `outranks` if everyone who moves can replace a doctor. Otherwise it's `move_within_region` if an empty post that's needed is in a full region, and `vacancy` if not.
- Each complainant is listed once, with the best choice that would accept them. But a `move_within_region` is listed only for someone who has no complaint on another ground, so ignoring those hides nobody else.

### Later rounds
- Asking for a next round gets the first of these that applies: 400 for its body, 404 for the match, and 409 `taken`, `no_result` or `has_next_round`. So asking again with the same id gets `taken`.
- A naming that wasn't returned lapses when the next round opens.
- Only a later round has `follows`, `filled` and `earlier`, and it has them even if they're 0 or empty. `follows` appears wherever `stage` does, which includes the reply to closing.
- A `cap` or a `capacity` below `filled` gets 409 `already_filled`, as does removing a hospital whose `filled` is above 0, or moving it to another region.
- The id of a doctor whom an earlier round placed gets 409 `already_placed`, even if it was once removed. That doctor can't be ranked or named in the later round, and reads their posting from the round that placed them.
- An entry that's also invalid gets its 400 before any of these 409s.
- Only a round's own doctors can complain or be replaced, and `stable` speaks of them alone. Earlier doctors count towards the caps when a complaint and its ground are judged.
- In a report, `placements`, `unplaced` and `complaints` are the round's own, while `vacancies` and each region's `placed` count the earlier rounds too. `earlier` is in order of the doctors' ids, there and in a hospital's postings.

### Keeping a ranking
- What's left out is decided at the moment of keeping, and includes any pair with a hospital that isn't in the round. A full hospital isn't left out.
- A kept ranking replaces this round's even if nothing is left of it, and is then like any other. An empty one can be kept. The reply is 200, with the ranking as its GET now shows it.
- A request is first refused as a valid PUT of that ranking would be, and only then with `nothing_to_keep`.
- A hospital or a doctor needs the account that it had when the round before closed. A couple has to be the same two doctors, and each of their accounts has to have acted for one of them then. What happened in between doesn't matter, such as a removal and a return, or parting and forming again.
