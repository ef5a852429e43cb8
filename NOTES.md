# Notes

## Open questions
- **What does a student get for a test that no runner can judge?** The spec only says that it mustn't
  cost points. It counts as passed, and the score is marked provisional until a later rejudge
  settles it. So a program that sends itself SIGKILL, which looks just like the system killing it,
  has provisional full marks until the coach deals with it.
- **How close is "close to the time limit"?** Within 30% on either side, unless the contest says
  otherwise.
- **Changed since when?** Since the standings were last published, and not since the last rejudge,
  so that a coach can fix tests in several goes and still see every change.
- **Which of a student's submissions counts?** The best one for each problem. Groups aren't combined
  across submissions.

## Rules that must always hold
1. Skipping a test never changes my score: I get what running every test would have given me.
2. An old result is reused only if my submission, the test and the limits are unchanged.
3. A runner's own failure never costs me points.
4. If my run was close to the time limit, the one that counts had the machine to itself.
5. No test is run unless its result could still change a score.
6. If my score changed, the report says why.
