# Notes

## Open questions
- **May a page take a title that links are already waiting for?** If a note has `[[Sleep]]` and there's no such page, renaming another page to Sleep would make that link reach a page that it didn't reach before. SPEC.md says that every link reaches the same page afterward, so the rename is refused, and the message names the note.
- **Should a rename change a first line such as `# Old title`?** It doesn't. That's a heading, which links may reach, and SPEC.md only speaks of renaming pages.

## Rules that must always hold
1. After a rename, every link reaches the same page or heading as before.
2. After a rename, every note reads as it did: each link keeps its wording, and nothing outside the links changes.
3. A rename that would collide with another title is refused, and no file changes until I accept the preview.
4. Where titles overlap in a mention, the longest one is suggested.
5. Nothing that I wrote is lost, whether I typed it here or in another editor.
6. A rename that's cut short by a crash or a full disk either hasn't begun or gets finished.
