# call-draw

Draws a fair sample of finished calls for team leaders to review. See SPEC.md and NOTES.md.
