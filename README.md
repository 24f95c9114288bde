# catchnotes

Fills in the answers in a fishing cooperative's trip notes, and leaves the written story intact.
