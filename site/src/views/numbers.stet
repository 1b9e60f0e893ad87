// What a number field says when it refuses an entry.
