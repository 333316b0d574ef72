# Notes

## Open questions
- SPEC.md doesn't include the student's parser, so its style is a guess: recursive descent that looks
  at tokens and then commits. Other styles are read as far as they can be, and the rest becomes notes.
- SPEC.md doesn't say what "tokens" covers. Here a test of a token's kind or text against names that
  are written in the file is grammar. Any other question about a token, such as `peek().isalpha()`, is
  a note.

## Rules that must always hold
1. Alternatives are printed in the order in which the parser tries them.
2. Every example can be derived from the printed grammar.
3. A condition that depends on anything besides tokens appears as a note, and is never silently dropped.
4. The grammar leaves out nothing that the parser accepts.
5. An alternative is only called unreachable if no input reaches it.
6. The parser is only read. It's never run or changed.
