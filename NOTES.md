# Notes

## Rules that always hold

### Who may see and do what
- A visitor can only join, sign in or reset a password. Anyone may join, as a writer.
- A writer reads the rules and the approved exceptions, checks drafts, and proposes exceptions. She sees her own proposals, and may withdraw one that's still waiting.
- Only an editor changes the rules or the exceptions, decides proposals, and sees the conflicts between rules. She may approve her own proposal, since she could add the exception directly. Editors can invite and disable writers.
- An admin is an editor who also gives out roles.

### Checking a draft
- Where rules overlap, the longest matching phrase wins, whether or not it waits, and whatever the writer picks. Its length is the number of characters in the rule's wording, where an accented letter is one, and an invisible character is none. Of two that are as long, the earlier in the draft wins.
- Text inside an approved exception is never altered, whatever the writer picks. That holds against every rule, even one that waits, or a longer one that only partly overlaps it. It holds for an "a" or "an" that no longer suits the correction after it, and where just a number is joined to the exception's last letter, as in "Manpower Group12,13".
- A match waits if its rule has several recommended wordings or none, or if any of it is in a quotation. It's never changed in the copy unless she picks a wording for it, and then it becomes that wording.
- The corrected copy differs from the draft only at the matches that the writer is shown, and at their articles. An article changes only together with the correction straight after it, and she's shown that it does. So if she keeps every match, she gets back exactly her draft.
- A choice is a pick, or keeping a match as written. An edit on just one side of a match never costs its choice, even if it's an Undo or a Redo. A choice never passes to a match that she didn't make it for, beyond the guess in README.md.

### Privacy
- A draft and its choices stay in the writer's browser. They're never sent to the server, stored on her device or shown to anyone else, and they change nobody else's results.
- A proposal carries only the rule, the phrase and the note that she confirmed. Editors see it, and no other writer can. Approval makes just the phrase public.

### The word list
- A proposed exception changes nobody's results, including its writer's, until an editor approves it.
- Nobody proposes in someone else's name, or rewords a proposal once it's sent. It's decided once, and is only marked approved if its phrase is then an exception.
- No wording has two rules, and no phrase is an exception twice.
- Editors are shown every recommended wording that would trip another rule, even a rule whose matches wait, and are told which wording it is. Quotation marks in a wording hide no conflict.

## Other rules that a user would notice
SPEC.md and README.md give the rest.

### Matching
- A rule or an exception matches whole words, which are told apart by spaces and punctuation. So "chairman" is found in "chairman's" and "vice-chairman", but not in "chairmen", and "Manpower Group" doesn't protect "Manpower Groups". Languages that are written without spaces aren't supported.
- Capitals, the width of a space, single line breaks, curly quotes and invisible characters make no difference, so "US" → "U.S." also corrects "let us go". Accents, hyphens and a missing space do, so "J.P. Morgan" isn't "J. P. Morgan". Nothing matches across a blank line.
- No rule matches across a heading's end or a cell's edge, or begins with a contraction's ending, or takes only part of an address, or only some letters of initials such as "U.S.S.R." One whose wording has the apostrophe, such as "'ve", or the whole address does apply. None of this limits an exception.
- A match that's ruled out in that way, or has lost to a longer one or to an exception, doesn't hide a shorter one.
- A line break after a word's hyphen ends no heading. It counts as no space, unless the next word is "and", "or" or "to" on its own. An exception also holds where it stands for one, so "Vice- Chairman" protects those words wrapped after "Vice-".
- An email address ends with its domain. So does a web address that's only known by its ".com" or the like, unless a "/" follows, and its words may be joined by dots or hyphens. Otherwise a web address runs to the next space, double quotation mark, angle bracket or em dash, less the sentence's punctuation. A comma or a semicolon ends it straight after its domain or its port, but not in its path.
- No match is shown where the text already reads as one of its rule's wordings would, once that has its capital and any full stop that's kept.

### Choosing
- A waiting match looks different from a corrected one in both tabs, and not by color alone. Its note gives the reason, says if it's in a quotation, and offers each wording, fitted as a correction is.
- Picking a wording undoes keeping the match, and the other way round. If she takes back her choice, the match waits again.
- If an editor removes or rewords the picked wording, or removes its rule, the pick is forgotten, even if that's put back.
- The count of matches says how many still wait, if any do. So does the message after copying, which isn't prevented.

### Correcting
- A draft is corrected once, so a correction isn't corrected again. Grammar around it isn't mended, apart from its article.
- A word with a capital inside it, such as "iPhone", gets no first one. A rule may change only capitals, and then allows one at a sentence's start.
- In deciding whether an abbreviation's stop is kept, a hyphen ends a word, so "In-house" counts as "In".
- Where the draft's full stop serves for a correction's own, the note still shows the whole wording.
- Where a match's last stop is the first dot of an ellipsis, all three stay. "USA" → "U.S." turns "USA..." into "U.S...".
- A word that replaces a sign gets a space wherever it would run into a word, an address or another correction, so "R&D" becomes "R and D". Straight after another match, it gets that space if any wording of that match would need it, whatever she decides there.

### Articles
- An article, in any capitals, begins a line, or follows a space, an em dash, one of ( [ { <, or an opening quotation mark. Those marks are “ ‘ „ ‚ « ‹, and a straight " or ' that doesn't come straight after a word or one of . , ! ? ) ] }. So the "A" of a wrapped "Class-A" is none, and nor is the end of an address.
- Only spaces lie between an article and its match, and perhaps one line break if the match begins with a small letter.
- "A" becomes "An", or "AN" if neither the match nor its correction has a small letter. "An" and "AN" become "A".
- The article's change is part of the correction, and isn't counted as a match. It follows the wording that she picks. While it's changed, both tabs mark it with its match, and the note reads "a prior → an earlier".

### Proposals and exceptions
- "False alarm" offers the words around any match, and shows the signs that stand between them.
- A proposed phrase has the rule's wording in it and is longer. It can't already be an exception, or be waiting under her name.
- A writer can have 50 proposals waiting, and may propose a declined phrase again.
- Approving or adding an exception approves every waiting proposal of that phrase. Declining answers only the one.
- Removing an exception leaves its proposal marked "Approved, since removed".
- Editors see all the waiting proposals, and the latest 20 that were decided.

### Rules
- A wording or a phrase has up to 120 characters, a reason 600, and a note or a reply 300. Every rule has a reason.
- A rule has up to five recommended wordings, in the editor's order. With none, it only advises. It's refused if one is spelled just like another of them, or like the one to avoid. A wording that's left empty is skipped, in the form or in a spreadsheet.
- The Word list shows and searches all of a rule's wordings. It breaks a word only if that's wider than its column.
- A spreadsheet's row has the wording to avoid, the first recommended wording, the reason, and then any further wordings, one to a column. Pasting skips any wording that already has a rule. Copying the list and pasting it into an empty one gives the same rules.

### Conflicts
- A conflict is a warning, and doesn't stop a save.
- A recommended wording, a proposal or an exception is judged by itself, as it's spelled, in the middle of a sentence. So "previous" → "prior" doesn't conflict with "prior to" → "before". A full stop inside one hides no match, so "Doctor" → "Dr." conflicts with "Dr." → "Dr". Where its match would wait, editors are told that it's left to the writer.
- An editor who approves a proposal, or allows a recommended wording as an exception, is first told of any rule that this would switch off.

### Drafts and accounts
- A draft and its choices last while she moves between screens. A reload or a closed tab loses them, so on any screen the browser asks first. Signing out clears them in each of her tabs, without asking.
- When her session ends, they're hidden until she signs in again, in any tab, even after resetting her password there. They're cleared if anyone else signs in.
- After a reset or an invitation, "Sign in with it" only signs someone out if they're still signed in on that browser. The page then names them first, and says that their drafts will go.
- Names needn't be unique, and calls have no limit beyond Stet's own, since an editor can disable a writer.
