# Notes

## Open questions about the spec

- **When is a step one that he "has already experienced"?** If every detail had to match, nothing
  could be spliced and nothing could surprise him. So it's the same action, in the same place, under
  the circumstances that he has seen matter to it, and in front of no dog that he hasn't done it in
  front of. The clock, the bag and faraway gates count only once he has seen them matter.
- **What is a surprise?** A step that goes differently from how he remembers it, or a sight that he
  has never seen. A pleasant one halts a shortcut too.
- **Can the loop end?** The spec doesn't say. Here it ends, and so does the program, when the
  sausage is handed over in the church porch by nine.
- **Does his memory outlive the program?** The spec asks for no saving, so it doesn't.

## Rules that must always hold

1. A shortcut uses only steps that the postman has already experienced.
2. A shortcut leaves me exactly where typing its steps would have, with the same memories.
3. A shortcut halts at the first surprise and hands back control, and it halts for nothing else.
4. Being cornered, and nothing else, restarts the morning, and everything but his memory resets
   exactly. What he remembers never changes what an action does.
5. He never forgets, so the same thing never surprises him twice.
6. If his experience holds a way to what I asked for, he finds it. If it doesn't, asking costs
   nothing.
7. The morning can be won, and each of the eleven dogs can corner him.
