# Notes

## Open questions
None.

## Rules that must always hold
1. A couple gets a pair from its own list, or neither partner is placed.
2. Nobody gets two posts, or is sent to a hospital that they didn't rank, or that didn't rank them.
3. No hospital and no region takes more doctors than its cap.
4. A result is called stable only if no doctor or couple would be accepted, within the caps, somewhere that they prefer. Planners hear of everyone who would be.
5. Nobody else reads or writes my ranking, not even a planner, and nobody makes me half of a couple without my consent. A couple's consent carries into the next round.
6. Once a match has closed, nothing that was entered can change. It gets one result, which never changes either.
7. A region's cap changes only when a planner states the new one.
8. Over a match and all its later rounds, a removed doctor's or hospital's id never comes back under another name or account.
9. A `vacancy` or `move_within_region` complaint asks for at least one hospital that the same report lists among its vacancies. Results that were published by a release without this rule stay as they are.
10. Over a match and all its later rounds, no doctor gets two posts.
11. Over a match and all its later rounds, no hospital or region takes more doctors than the cap that the latest round gives it.
12. Nothing done in a later round changes what an earlier round shows to anyone, or reveals a ranking sealed there.
13. A kept ranking is in the same order as the earlier one, and has nothing that the earlier one lacked.
14. Keeping changes only that one ranking, and a refusal changes nothing.
15. When a change of account parts a couple, neither is posted from a ranking unless it's sealed or kept after that change.
16. Any account that joins can be entered as a doctor or a hospital.
17. Once a planner's password is replaced, neither the old one nor any token from it works. No start affects an account that isn't a planner's.

## Other rules
- A complaint is justified if the doctor or couple could give up what they hold and take a choice that they ranked higher, with every cap kept. Each newcomer takes an empty post, or replaces one doctor at that hospital whom it ranks below all of its newcomers. A partner who would stay at their hospital counts as a newcomer there. The post of a replaced doctor's partner isn't counted as free.
- So a doctor can't join their partner by replacing someone whom the hospital ranks above that partner, even if it ranks the joiner higher still.
- A post that one partner would leave doesn't count as empty for the other. That hospital accepts them only if it has an empty post now, or ranks them above a doctor whom it holds now. That may be the partner who leaves, which counts as replacing a doctor. Caps are judged after the move, so a place in a region that either partner gives up is free for them both.
- A wish to move to an empty post inside a full region is a justified complaint, under its own ground. So a large match with full regions is seldom stable.
- A complaint's ground is `outranks` if everyone who moves can replace a doctor. Otherwise it's `move_within_region` if an empty post that's needed is in a full region, and `vacancy` if not.
- Each complainant is listed once, with the best choice that would accept them. But a `move_within_region` is listed only for someone who has no complaint on another ground, so ignoring those hides nobody else. Planners learn that much of the rankings, and whatever the placements imply.
- The search tries up to 20 orders, or fewer if it uses up a fixed amount of work. The best result has the fewest complainants, counting first those whose ground isn't `move_within_region`. If that leaves any of those, 30 more rounds try to mend it, and the best of all is published. They don't count as orders.
- A match with large hospitals in a capped region should fill the region, and leave fewer than one `outranks` complaint for every 100 doctors. That bar doesn't cover a match where nearly everyone is in a couple.
- The lottery, which is drawn at closing, decides which hospitals of a full region get its places.
- A region that's sent without `cap` gets 400, whether it's new or not. `{"cap":null}` means no cap.
- A match closes when a planner closes it, and can't be reopened or deleted.
- A closing that fails is tried again, after waits that grow to ten minutes. Every start tries each unfinished one at once, in turn, however often it has failed.
- Until then a ranking can be replaced, and an empty one withdraws. Rankings have no ties or repeats, and name only those who are in the match. Anyone who is removed later is skipped, unless their id is back by closing.
- Every pair on a couple's list has a post for both partners.
- A removed doctor's or hospital's id comes back only with the exact name and the account that it had when it was last removed, in this round or an earlier one. It has then lost its own ranking and its partner, but counts again in other people's rankings. Any other valid entry under that id gets 409 `id_used`, whether or not anyone ranked it. That doesn't cover regions, editing an entry that's in the match, or ids that were removed by a release without this rule.
- A hospital that seals nothing accepts nobody. A doctor or a couple that seals nothing stays unplaced.
- Two doctors are a couple while each names the other. Either may replace the joint ranking, which is deleted when they part. Parting ends both namings, so it takes both to be a couple again. Their own rankings don't count while they're a couple, and count again if either ends it or one is removed.
- One account may act for several doctors or hospitals. Removing an entry, or giving it to another account, deletes its ranking and parts its couple. A new account deletes the other partner's own ranking too.
- Sealing isn't encryption. Whoever can read the data folder can read the rankings.
- Joining under a name that has an `@` gets 400 `bad_name`, even if it's taken. Accounts that already have one still log in, and `PLANNER_NAME` may have one. If a planner enters such a name and it can't be used, the 400 says to join under one without an `@`.
- One address gets 600 sign-ups an hour. Behind a proxy, set `STET_BEHIND_PROXY=https`, or all callers count as one address.
- An account can't be deleted or renamed, and only a planner's password can be replaced. A planner can give its entries to a new one while the match is open.
- A start that gives an existing planner a different password replaces it, and ends their sessions. The same password changes nothing, except that it ends the sessions once of a planner whom a release without this rule added. An invalid or missing password is logged, and changes nothing. If a valid one can't be checked or saved, the server doesn't start.
- The largest match that the limits allow closes in 4 GB, whatever the length of its ids.
- Ids are 1 to 32 lower-case letters, digits or hyphens, names have up to 100 characters, and a cap is at most 1,000,000. A match has up to 500 regions, 2,000 hospitals and 20,000 doctors. A doctor ranks up to 100 hospitals, and a couple up to 200 pairs.

### Later rounds
- A next round opens whole or not at all. It has the regions and hospitals of the round before as they stood, and its unplaced doctors, whose couples are still couples. A naming that wasn't returned lapses, and it opens with no rankings.
- Asking for one gets the first of these that applies: 400 for its body, 404 for the match, and 409 `taken`, `no_result` or `has_next_round`. So asking again with the same id gets `taken`.
- A later round has `follows` wherever it has `stage`, which includes the reply to closing it. A match that follows none has no `follows`, `filled` or `earlier`. A later round has them even if they're 0 or empty.
- `cap` and `capacity` are totals for this round and the earlier ones, and `filled` is how many doctors the earlier ones placed there. A total below `filled` gets 409 `already_filled`, as does removing a hospital whose `filled` is above 0, or moving it to another region. Its name and account may still change. Its region can't be removed, and gets `in_use` as any with hospitals does.
- The id of a doctor whom an earlier round placed gets 409 `already_placed`, even if it was once removed. That doctor isn't in the later round, so can't be ranked or named there, and reads their posting from the round that placed them.
- An entry that's also invalid gets its 400 before any of these 409s.
- Only a round's own doctors can complain or be replaced, and `stable` speaks of them alone. Earlier doctors count towards the caps, also when a complaint and its ground are judged.
- In a report, `placements`, `unplaced` and `complaints` are the round's own, while `vacancies` and each region's `placed` count the earlier rounds too. `earlier` is in order of the doctors' ids, there and in a hospital's postings.
- The limits on regions, hospitals and doctors apply to each round, so doctors who were placed earlier don't count towards the 20,000.

### Keeping a ranking
- A hospital, a doctor or a couple can keep its ranking from the round just before, and not from an older one. That seals it in this round, without the doctors and hospitals that aren't in this round at that moment, or any pair that has such a hospital. Latecomers aren't added, and a full hospital isn't left out.
- It replaces any that was sealed in this round, even if nothing is left of it, and is then like any other. An empty ranking can be kept. The reply is 200, with the ranking as its GET now shows it.
- A request is first refused as a valid PUT of that ranking would be. After that it gets 409 `nothing_to_keep` if there's none to keep, as in a first round.
- It also gets `nothing_to_keep` if keeping would show the ranking to an account that can't read it in the round before. So a hospital or a doctor needs the account that it had when that round closed. A couple has to be the same two doctors, and each of their accounts has to have acted for one of them then.
- What happened in between doesn't matter. An entry that was removed and came back can still keep its ranking, and so can a couple that parted and formed again.
