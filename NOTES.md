# Notes

## Rules that always hold

### Who may see and do what
- A visitor can only join, sign in or reset a password. Anyone may join, as a writer, and can then read the word list.
- A writer reads the rules and the approved exceptions, checks drafts, and proposes exceptions. She sees her own proposals, and may withdraw one that's still waiting.
- An editor also adds, edits and removes rules, adds and removes exceptions, sees the proposals, approves or declines them, and sees the conflicts between rules. Editors can invite and disable writers.
- An editor may approve her own proposal, since she could add the exception directly.
- An admin is an editor who also gives out roles.

### Checking a draft
- Where rules overlap, the longest matching phrase wins. Its length is the number of characters in the rule's wording, where an accented letter is one, and an invisible character is none. Of two that are as long, the earlier in the draft wins.
- Text inside an approved exception is never altered, even an "a" or "an" that no longer suits the correction after it.
- Both hold whatever the writer picks. A waiting match competes by length like any other, and an exception silences it.
- A match waits if its rule has several recommended wordings or none, or if any of it is in a quotation. It's never changed in the copy unless she picks a wording for it, and then it becomes that wording.
- An exception holds against every rule, and not just the one that was reported. That includes a longer one that only partly overlaps it.
- An exception that ends in a letter also holds where just a number is joined to its end, as in "Manpower Group12,13". It doesn't protect "Manpower Groups", and a rule still matches only whole words.
- An exception doesn't have to match capitals, so "Manpower Group" also protects "manpower group".
- The corrected copy differs from the draft only at the matches that the writer is shown, and at their articles.
- An article changes only together with the correction straight after it, and the writer is shown that it does.
- If she keeps every match, she gets back exactly her draft.
- An edit on just one side of a match never costs its choice, even if it's an Undo or a Redo. A choice is a pick, or keeping the match as written.
- A choice never passes to a match that she didn't make it for, beyond the guess in README.md.

### Privacy
- A draft stays private. It's checked in the writer's browser, and is never sent to the server, stored on her device, or shown to anyone else.
- Her choices are as private as her draft, and change nobody else's results.
- A proposal carries only the rule, the phrase and the note that she confirmed. No other writer can see it. Approval makes just the phrase public.

### The word list
- Only an editor changes the rules or the exceptions.
- A proposed exception changes nobody's results, including its writer's, until an editor approves it.
- Nobody proposes in someone else's name, or rewords a proposal once it's sent.
- A proposal is decided once, by an editor, and is only marked approved if its phrase is then an exception.
- No wording has two rules, and no phrase is an exception twice.
- Editors are shown every recommended wording that would trip another rule, even a rule whose matches wait, and are told which wording it is. Quotation marks in a wording hide no conflict.

## Other rules that a user would notice

### Matching
- A phrase matches whole words. Capitals, the width of a space, single line breaks, curly quotes and invisible characters make no difference, except as the next two lines say. Accents, hyphens and a missing space do, so "J.P. Morgan" isn't "J. P. Morgan".
- No rule's match, and no article, reaches across a tab, a form feed or a paragraph separator (U+2029), except a tab that indents a line. A shorter rule can then match on either side. An exception holds across them.
- A rule doesn't match across a line break if the next line begins with a capital that its wording doesn't have there, unless the line is wrapped at a word's hyphen. A shorter rule can then match on either line. An exception holds across any single break.
- A line break after a word's hyphen counts as no space, unless the next word is "and", "or" or "to" on its own. But an exception holds wherever a line is wrapped at one of its spaces, so "Vice- Chairman" protects those words wrapped after "Vice-".
- No phrase, whether a rule's or an exception's, matches across a blank line.
- Writing a rule in capitals doesn't make it match only capitals, so "US" → "U.S." also corrects "let us go".
- A rule finds "chairman" in "chairman's" and "vice-chairman", but not "chairmen". Each other form needs its own rule.
- No match begins straight after an apostrophe that joins an ending to its word, so "re" isn't found in "we're". A rule whose wording has that apostrophe, such as "'ve", still applies.
- Where single letters are joined by stops, with no spaces, a rule matches all of those letters or none, so "U.S." → "US" leaves "U.S.S.R." alone.
- Words are told apart by spaces and punctuation, so languages that are written without spaces aren't supported.
- No rule matches part of an address, though one for a whole address applies. A web address begins with http://, https:// or www. An email address ends with its domain. A web address runs to the next space, double quotation mark, angle bracket or em dash, less the sentence's punctuation. A comma or a semicolon ends it straight after its domain or its port, but not in its path.
- Words that are joined by dots or hyphens are a web address too, if a word straight after a dot is com, org, net, gov, edu, co or io, in small letters. It ends with its domain, unless a "/" follows, and then it runs on as the others do. An exception may begin or end inside one.
- A match that has lost to a longer one, or to an exception, doesn't hide a shorter one beside it.
- A rule doesn't match inside any of its own recommended wordings, so "Covid" → "Covid-19" leaves "Covid-19" alone. No match is shown where the text already reads as one of them would.

### Deciding
- A quotation opens at “, or at a straight " that begins a line or follows a space or one of ( [ { <. It runs through the next ”, or the next straight " that isn't so placed, and its marks are part of it. It never passes a blank line. Single marks don't count.
- A waiting match looks different from a corrected one in both tabs, and not by color alone. Its note gives the reason, says if it's in a quotation, and offers each wording, fitted as a correction is.
- She picks a wording or keeps the match as written, and either undoes the other. If she takes back her choice, the match waits again.
- A pick lasts as a kept match does. If an editor removes or rewords the picked wording, the pick is forgotten, even if that wording is put back. Reordering the wordings changes nothing.
- The count of matches says how many still wait, if any do. So does the message after copying, which isn't prevented.
- "False alarm" works on any match.

### Correcting
- A draft is corrected once, so a correction isn't corrected again. Grammar around it isn't mended, apart from its article.
- A correction keeps a first capital, or all capitals, that the writer added. A word with a capital inside it, such as "iPhone", gets no first one. A capital that's in the rule's own wording is kept only at a sentence's start, where a match that begins with a digit gets one too. A rule may change only capitals, and then allows one at a sentence's start. README.md says where that's taken to be.
- README.md says when an abbreviation's full stop is kept. If keeping it leaves the text as she wrote it, no match is shown. A hyphen ends a word there as it does in matching, so "In-house" counts as "In".
- Where the recommended wording ends in a full stop and the draft has one straight after the match, the draft's serves for both. If another correction removes that stop or supplies one, there's still just one. The match's note shows the whole wording.
- A match that ends in three dots gets no full stop added. Where a match's last stop is the first of exactly three dots, all three stay, and so no match begins at the second or the third. "USA" → "U.S." turns "USA..." into "U.S...".
- A word that replaces a sign gets a space wherever it would run into a word, an address or another correction, so "R&D" becomes "R and D". Straight after another match, it gets that space if any wording of that match would need it, whatever she decides there.
- While she has a draft, on whichever screen, the browser asks before a reload or a closed tab. Moving between screens asks nothing. Nor does signing out, which clears the draft in each of her tabs.
- A writer can keep any match as she wrote it. That affects only her own copy, and goes with the draft when she reloads the page. It goes when the match itself changes, and Undo doesn't bring it back.

### Articles
- A match's article is the word "a" or "an", in any capitals, straight before it. It begins a line, or follows a space, an em dash, one of ( [ { <, or an opening quotation mark. Only spaces lie between it and the match, and perhaps one line break if the match begins with a small letter.
- The opening marks are “ ‘ „ ‚ « ‹, and a straight " or ' that doesn't come straight after a word or one of . , ! ? ) ] }.
- It's left alone if it's in an exception, another match or an address, or if it ends a word that's wrapped at its hyphen, as "Class-A" may be. So with "such a" → "a", `such a prior claim` becomes `a earlier claim`.
- "a" becomes "an" if the match begins with a consonant, and its correction with a, e, i or o. "an" becomes "a" if the match begins with a, e, i, o or u, and its correction with a consonant. Otherwise it stays. A consonant is a letter from b to z other than e, i, o and u, and capitals make no difference.
- "A" becomes "An", or "AN" if neither the match nor its correction has a small letter. "An" and "AN" become "A".
- The article's change is part of the correction, and isn't counted as a match. It follows the wording that she picks, and goes if she keeps the match. Editing the article doesn't undo her choice.
- While it's changed, both tabs mark it with its match, and the note reads "a prior → an earlier".

### Proposals and exceptions
- "Propose an exception" offers the words around the match, and shows the signs that stand between them.
- A proposed phrase has the rule's wording in it and is longer. It can't already be an exception, or be waiting under her name.
- A writer can have 50 proposals waiting, and may propose a declined phrase again.
- Approving or adding an exception approves every waiting proposal of that phrase. Declining answers only the one.
- Removing an exception leaves its proposal marked "Approved, since removed". Removing a rule leaves its exceptions and proposals.
- Editors see all the waiting proposals, and the latest 20 that were decided.

### Rules
- A wording or a phrase has up to 120 characters, a reason 600, and a note or a reply 300. Every rule has a reason.
- A rule has up to five recommended wordings, in the editor's order. With none, it only advises. It's refused if one is spelled just like another of them, or like the one to avoid. The form skips a wording that's left empty.
- The Word list shows and searches all of a rule's wordings. It breaks a word only if that's wider than its column.
- A spreadsheet's row has the wording to avoid, the first recommended wording, the reason, and then any further wordings, one to a column. Empty wording cells are skipped. Copying the list and pasting it into an empty one gives the same rules.
- A conflict is a warning, and doesn't stop a save. A rule that can never apply, because its wording has an exception in it, counts as one too. The count takes a rule once, however many of its wordings trip, and once more if it's also never flagged.
- It's no conflict if a recommended wording only trips a rule together with the words around it, as "previous" → "prior" does with "prior to" → "before".
- A recommended wording, a proposal or an exception is judged as it's spelled, in the middle of a sentence, and a full stop inside one hides no match. So "Doctor" → "Dr." conflicts with "Dr." → "Dr".
- An editor who approves a proposal, or allows a recommended wording as an exception, is first told of any rule that this would switch off.
- Where a recommended wording or a proposal has a match that would wait, editors are told that it's left to the writer.
- Pasting several rules skips any wording that already has one.

### Accounts
- When her session ends, her draft and her choices are hidden until she signs in again, in any tab, even after resetting her password there. They're cleared if anyone else signs in.
- After a reset or an invitation, "Sign in with it" only signs someone out if they're still signed in on that browser. The page then names them first, and says that their drafts will go.
- Names needn't be unique, and calls have no limit beyond Stet's own, since an editor can disable a writer.
