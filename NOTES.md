# Notes

## Open questions about the spec

- **Which frame is "where the retake begins"?** It's taken to be the first frame that the retake
  replaces. A retake of frames 10 to 20 has to open as frame 10 did, and not as frame 9 did, since
  a puppet rightly moves between two frames.
- **Should a retake also match where it ends?** The spec names only its beginning, so only its first
  frame is compared. The later frames and the join at the end are for the supervisor to judge.
- **May a supervisor overrule a mismatch,** as when a puppet is broken for good? The spec gives no
  exception, so there is none. Such a shot is filmed again as a new shot.
- **Who hands out tokens?** The spec doesn't say. An admin does, whose own token is a setting.

## What must always hold

1. No puppet, set or face is in two shots on the same day, even if two coordinators ask at once.
2. A frame is only logged with items that its shot has reserved for that day.
3. A retake isn't approved unless it begins as the frame that it replaces did, and a refusal says
   what differs.
4. A frame that has been logged is never changed or lost, and only an approved retake replaces it.
5. Only coordinators reserve, only animators log frames and only supervisors approve. Someone
   without a current token can do nothing.
