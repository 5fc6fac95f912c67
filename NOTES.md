# Notes

## Open questions about the spec
- **Should every review have to name its `agent`?** It doesn't have to. So if a correction changes the agent while a reviewer is at work, and their line names nobody, the new agent gets that score. Requiring it would stop that, and would refuse the lines of senders who leave it out.
- **Should a call that was given up ever be asked for again?** Only after a later leg. So an archive that says 404 to everything while /health succeeds uses up every pool that's due, for good. The alternative is to ask again for a day or so before believing it.
- **What if a recording can't be played?** Anything but an empty file is taken for a recording, even a sign-in page, and a reviewer has no way to report one. It ends as missed, and isn't replaced. Checking for a WAV header would catch most, and a report would let reviewers steer the sample.
- **Should a mistake be able to make weeks final?** One start with too small a `retention_days`, or with a clock that's far ahead, closes them for good, and their calls are deleted or refused from then on. The alternative is to refuse such a start until it's confirmed.
- **May a call with a complaint still be drawn at random?** It may. Taking such calls out would let a complaint change the sample, and would lift the scores of the agents who get the most complaints. A call that is both drawn and complained about gets two separate reviews, and only the random one is scored.
- **May one reviewer get both of those reviews?** They may. The random review's row doesn't mention the complaint, but they could recognize the call. Preventing that would let a complaint decide who scores the agent.
- **Is a recording that nobody reviewed in time "unavailable"?** No. It stays in the sample as missed, and the evidence is thinner. Replacing it would let a reviewer choose the sample by ignoring calls, and would favor the languages that have reviewers.
- **May the worker's copy of a recording outlive the archive's?** No. Expiry is taken to be a retention policy, so the copy is deleted then, or sooner once it has been scored.
- **How late may a call arrive?** Until the last recording of its week has expired. The week's scores are then final, and later news of it is refused. An endless stream needs some such end. A call that arrives after its own recording has expired counts in the mix, but is unavailable, so the sample is the same in any order only for calls that arrive before they expire.
- **Should the next calls in line be fetched ahead, in case they're needed?** They aren't, so the order of arrival can still matter when a place comes free after the next in line has expired. That one is passed over, unless it was fetched before it was displaced. It takes an archive that keeps failing until recordings expire, a correction that moves a drawn call to another pool that late, or a call that arrives in its recording's last hours.
- **Can a call's last leg be reported after an earlier leg's week is final?** It's assumed not to be. A report is kept only while its call's week is open. So in that case, the call counts in both weeks, and someone whom only the earlier leg named may be given it to review. Preventing that would mean keeping who took part after a week is final.
- **Is the same score from the same reviewer, after theirs was made void, a new review or a repeat?** It's a repeat, and is refused, unless its line names the call's present `agent`. Otherwise a resent line, or a crash, would give one agent's score to another. The call goes to someone else if anyone may review it, so this only comes up for a sole reviewer.

## Rules that must always hold
1. The same seed and calls give me the same final sample, whatever order they arrive in and however often they're repeated.
2. A complaint never changes my random sample or my score.
3. Nobody reviews a call that they took part in, or one in a language that they don't speak.
4. A drawn call is replaced only if its recording can't be had, and then by the next in line.
5. My score is weighted by the calls that I really took, and is marked when it rests on little.
6. A crash or a power cut loses no call, complaint or review, and counts none twice.

## Other rules
- Two reports with one id are one call. The one that ended last gives the agent, type and language, and everyone named in either counts as having taken part.
- A score is void, and the call is reviewed again, if a later report changes its agent, or shows that its reviewer took part or doesn't speak its language.
- Ids and languages are 1 to 128 of `A-Z a-z 0-9 . _ - @`, beginning with a letter or a digit. Case is ignored for people and languages, but not for call ids or call types. Languages have to match whole, so `ar` isn't `ar-eg`.
- A call belongs to the week in which it ended. One that ends more than a day from now is refused.
- No recording is asked for within an hour of its call. One that was never found is asked for again if a later leg is reported.
- The sample is fetched from six hours after its week ends, or if it's sooner, from a day before the week's recordings begin to expire. A complaint's call doesn't wait for either. Those whose fetches have failed least go first, and among them, those that expire first.
- A late call can displace a sampled one. That review then leaves its queue and doesn't count, unless the call returns to the sample.
- A call goes to the eligible reviewer with the fewest waiting, counting the sample and complaints apart. Someone whose score for it is void comes last. If its reviewer leaves the list, it goes to another.
- The first score for a review stands. One that comes after the recording has expired is accepted until the week is final.
- Ids are written to the sheets as they are, so Excel may round one that's a long number. The queue's `recording` column has it whole.
- A week's scores and draw aren't published until it's over.
- All complaints about a call share one review. A complaint whose call never comes, or whose week is already final, is listed as unmatched until `retention_days` after the first about that call.
- No week becomes final while a file in the inbox can't be read.
- A desk refuses to start if `seed` or `calls_per_type` has changed, or a saved file is missing, cut short or can't be understood. A mistake in reviewers.json while it runs leaves the last good list in force.
