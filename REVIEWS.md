# Reviews

Of the bugs below, two are still open: the first review's 5, where marks slip off their words, and the second's 4, where an editor is wrongly told that her text may be lost. The others are fixed, and so is the gap about U+2029.

## 2027-01-08, at 3d70710

I ran the built server, and used its page in Chromium with real keys and clicks. Unless a case gives its own rule, the list is the common rules. ⏎ is a line break, and ⇥ is a tab.

These went right: a stranger, a writer and an editor calling above their roles; 2,500 rules and 500 exceptions of odd characters; killing the server with a draft open; a second person signing in after a session ends; two editors in one rule's form; double clicks on Approve, Withdraw and Remove; spreadsheet rows with stray quotation marks; and typing around a kept match with emoji or an input method. With 5,000 rules, a draft of 100,000 words and 10,000 matches took 13 s to appear, and 4 s a key. I saw no panic, no way past a role, and no proved rule broken.

### Bugs, worst first

1. **"Keep as written" and picks are lost though their match never changed, and the copy then alters the name.**
   - Input: in `Hi. We hired Manpower. Bye.`, keep "Manpower". Select all, and paste the revised draft `Hello. We hired Manpower. Thanks.`
   - Right: `Hello. We hired Manpower. Thanks.` NOTES.md says that a match "stays kept as she edits around it, until the match itself changes", and that a pick lasts as long.
   - Got: `Hello. We hired Staff. Thanks.`, with no warning. A picked match between the two changes waits again, and Undo brings neither choice back.
   - Undo does the same by itself. In `We hired Manpower for the job.`, keep the match, put the caret straight after it, and press Ctrl+Delete and then Ctrl+Z. The draft is as it was, and the copy is `We hired Staff for the job.` It also happens on undoing a drag of a word from one side of a kept match to the other.
2. **A correction gets a capital in the middle of a sentence.**
   - Input: `Call Acme Inc. ASAP.`, `Please reply by 5 p.m. ASAP.` or `Please send the report⏎ASAP.`
   - Right: "as soon as possible", as it is elsewhere in a sentence. The capitals are the rule's own, and NOTES.md keeps only those "that the writer added". README.md gives no such limit.
   - Got: `Call Acme Inc. As soon as possible.`, and the same capital in the other two. Likewise `The U.S. Internet market grew.` gets no match, though "Internet" is in mid-sentence.
3. **A corrected sentence begins with a small letter.**
   - Input: `1) Internet access is down.` Or, with "1st" → "first" and "10" → "ten", `We won. 1st prize is a trip. 10 people came.`
   - Right: no match in the first, as with `1. Internet access is down.`, since NOTES.md allows a capital at a sentence's start. "First" and "Ten" in the second, since the rule's form promises that "A correction gets a capital where it needs one."
   - Got: `1) internet access is down.` and `We won. first prize is a trip. ten people came.`
4. **A table's cell is taken for the next cell's article.**
   - Input: a pasted table, `Grade⇥Step⏎A⇥Prior approval⏎B⇥None`.
   - Right: `A⇥Earlier approval`. NOTES.md and the ticket say that only spaces, and perhaps a line break, lie between an article and its match.
   - Got: `An⇥Earlier approval`.
5. **The marks in "Your draft" can slip off their words.**
   - Input: `longer R&D whitelist "prior R&D R&D to" utilize order`, in a window that's 390 pixels wide, with Liberation Serif and a scroll bar.
   - Right: mark 5 is on the last "&", and mark 6 on "utilize".
   - Got: mark 5 is on the closing quotation mark, and mark 6 on "order". In a long paragraph the later marks slip too. The notes and the copy are right. It happened in 19 of 150 drafts that were thick with matches, at widths from 375 to 1,280, and in 1 of 120 of ordinary prose.

### For the owner to decide

README.md or NOTES.md names these gaps. I tried each, and each puts a mistake in the copy unless she spots it.
- **A speaker's words are rewritten** in `‘We need more manpower,’ he said.`, in `He said—"more manpower"`, and after an inner quotation, as in `“They call it “the plan” and want manpower.”` A house that quotes with single marks gets no protection at all.
- **An approved name is altered.** With "Manpower Group" approved, `Manpower Group's1` and `Manpower Groupᵃ` become "Staff Group…". With "Manpower How-to" approved, `Manpower How-⏎to guide` becomes `Staff How-⏎to guide`.
- **A letter becomes "An".** `In Part A prior claims are listed.` becomes `In Part An earlier claims are listed.`, and `Q & A whitelist` becomes `Q and An allowlist`.
- **An article is made or left wrong:** `an one-off fee` from "single" → "one-off", `a update` from "patch" → "update", and `a earlier claim` from "such a" → "a".
- **Addresses are broken.** `manpower.de` and `manpower.ac.uk` become `staff.de` and `staff.ac.uk`, and `acme.org?a=1&b=2` becomes `acme.org?a=1 and b=2`.
- **A sentence loses its stop.** With "etc." → "and so on", that happens in `Bring pens, etc. Visitors sign in.` and in `(Bring pens, etc.)`.
- **A rule takes a word that isn't its own.** `a prior to-do list` becomes `a before-do list`. With "US" → "U.S.", `let us go` becomes `let U.S. go`.

Neither file names these:
- File names and handles are corrected, so `manpower.pdf` and `@manpower` become `staff.pdf` and `@staff`.
- Unicode's paragraph separator (U+2029) and a vertical tab count as spaces. So `It was prior`, two separators and `To begin, go.` become `It was before begin, go.`
- Clearing the draft by mistake and pressing Ctrl+Z brings back the text, but not what she had kept.
- A paste of rules over 2 MB, such as 5,000 with long reasons, is refused with "the request is too large". A list of that size has to be pasted back in parts.

## 2027-01-08, a second look, at 0134113

The code is as the first review found it, so its bugs still stand, and I don't repeat them. I used the built server and its page in Chromium, and looked at accounts, the editors' screens, and other kinds of rule and text.

These went right: a draft through a promotion, a demotion, a change of password, and being disabled and enabled; signing out with two tabs, with the server down, and then pressing Back; inviting a member's address, and listing 132 people; approving, declining and withdrawing one proposal at once, 25 times, and then killing the server; copying and pasting back rules that look like formulas, such as "+" and "'=x"; searching for signs and accents; two editors reordering and removing one rule's wordings; and drafts with a NUL, right-to-left text, 50,000 dots or a 400 KB link. With 5,000 rules, the rule's form took 0.1 s a key. If nearly all of their 25,000 wordings trip, it took 0.4 s, and Conflicts took 19 s to open. I saw no panic.

### Bugs, worst first

1. **A rule matches the end of a contraction, and the copy gets a word that doesn't exist.**
   - Input: with "re" → "about", `We're late, and they’re sorry. I wrote re your claim.`
   - Right: one match, and `We're late, and they’re sorry. I wrote about your claim.` NOTES.md says that "A phrase matches whole words", and the "re" of "We're" isn't one.
   - Got: three matches, and `We'about late, and they’about sorry. I wrote about your claim.` Likewise "s" → "seconds" and "d" → "days" give `It'seconds` and `He'days`. Editors are also shown a false conflict, in which a recommended "we're" becomes "we'about".
2. **Resetting a password wipes the draft in another tab, without asking.**
   - Input: a writer has a draft open, and her session ends. She has forgotten her password, so in a second tab she asks for a link, opens it, sets a password, and presses "Sign in with it".
   - Right: she signs in and has her draft, as she does if she signs in from either tab with a password that she remembers. NOTES.md says that the browser asks before a draft is lost, except on signing out, and she didn't ask to sign out.
   - Got: that button reloads the first tab with no question, and the draft and her choices are gone. They were still there until she pressed it.
3. **A match runs across a table's cells, and the copy loses a column.**
   - Input: a pasted table, `Item⇥Prior⇥To date⏎Rent⇥100⇥250`.
   - Right: three headings over three columns. "Prior" and "To date" are two cells, and no phrase. NOTES.md lets "the width of a space" make no difference, but names no tab.
   - Got: `Item⇥Before date⏎Rent⇥100⇥250`, so 100 is under the wrong heading, and 250 has none.
4. **An editor is wrongly told that her text may be lost.**
   - Input: in "Add a rule", avoid "whilst", leave the first wording empty, add "whilst" as the second, give a reason, and save. That's rightly refused. Change the wording to "while", and save again.
   - Right: just the refusal, and then "The rule has been added." Nothing that she typed ever left the form.
   - Got: also "This page has changed, and your text may not have been saved. You had typed: “whilst”". It stays after the rule is saved, and follows her to other screens.

### For the owner to decide

README.md or NOTES.md names these, or they follow from a rule there. Each puts a mistake in the copy.
- **A full stop is put in mid-sentence.** With rules for "Mr.", "U.S." and "e.g.", `Mr. A. Smith runs the U.S. IT sector, e.g.⏎servers` becomes `Mister. A. Smith runs the US. IT sector, for example.⏎servers`.
- **A footnote costs a sentence its stop.** With "etc." → "and so on", `Pens etc.[1] Then we` becomes `Pens and so on[1] Then we`, and so with `etc.¹`.
- **Capitals go wrong both ways.** If an editor types "tv" → "television" in small letters, `We watch TV.` becomes `We watch TELEVISION.` And `PLEASE REPLY ASAP. TERMS & CONDITIONS` becomes `PLEASE REPLY as soon as possible. TERMS and CONDITIONS`.
- **Spaces around signs.** `$5&$10` becomes `$5 and$10`. With "per cent" → "%", `5 per cent` becomes `5 %`.

Neither file names these:
- A rule's outer spaces are dropped without a word. So " - " → " – " is saved as a rule for every hyphen, and gives `well–known` and `2027–01–08`.
- At a sentence's start, "False alarm" suggests only the end of a name: "&T" for `AT&T is big.`, and "& Sons" for `Smith & Sons sells pens.` Both can be sent and approved. While "&T" waits, `We use AT&T.` has no "False alarm" button, so she can't propose the whole name there.
- Moving a sentence by cut and paste loses its "Keep as written". And a new draft that's pasted over the old one inherits that, if both begin with the same match.
- After a deploy that makes an open page out of date, a writer who follows a link can't get back to her draft's screen without a reload, which clears it. The browser does ask first. I saw this by renaming a query in a copy of the server.
