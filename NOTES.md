# Notes

## Open questions about the spec
- **May a call with a complaint still be drawn at random?** It may. Taking such calls out would let a complaint change the sample, and would lift the scores of the agents who get the most complaints. A call that is both drawn and complained about gets two separate reviews, and only the random one is scored.
- **Is a recording that nobody reviewed in time "unavailable"?** No. It stays in the sample as missed, and the evidence is thinner. Replacing it would let a reviewer choose the sample by ignoring calls, and would favor the languages that have reviewers.
- **May the worker's copy of a recording outlive the archive's?** No. Expiry is taken to be a retention policy, so the copy is deleted then, or sooner once it has been scored.
- **How late may a call arrive?** Until the last recording of its week has expired. The week's scores are then final, and later news of it is refused. An endless stream needs some such end.

## Rules that must always hold
1. The same seed and calls give me the same final sample, whatever order they arrive in and however often they're repeated.
2. A complaint never changes my random sample or my score.
3. Nobody reviews a call that they took part in, or one in a language that they don't speak.
4. A drawn call is replaced only if its recording can't be had, and then by the next in line.
5. My score is weighted by the calls that I really took, and is marked when it rests on little.
6. A crash or a power cut loses no call, complaint or review, and counts none twice.
