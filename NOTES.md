# Notes

## Open questions about the spec
- **How was the room before the escape?** The brief gives only the scene that's found. We begin with
  that same scene, the thief inside it and the ice whole, so he has to undo whatever is in his way
  and then restore it.
- **Can a scene have both the ice and the puddle?** We take the puddle to be what's left of the ice.
  With a puddle, the ice's place is where it began. With none, the ice has to be found whole.
- **What may she assume?** No object, but any quality that the writer hasn't ruled out: that a window
  is wide enough, or that a lock is a spring lock. A keyhole or a gap counts as an object.

## Rules that must always hold
1. Every escape that she proposes can be carried out, one step after another.
2. It ends with the thief outside and the scene exactly as I described it, puddle included.
3. She uses only objects that I have mentioned.
4. She sends the most boring method that she finds, so I get the detective's speech only when
   nothing dull turned up.
5. When she finds nothing, she never tells me that the room is impossible.
6. She takes each sentence whole, or tells me that she couldn't and leaves the room as it was.
