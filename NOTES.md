# Notes

## Open questions
The brief leaves these open. Each says what the app does today.

- **May anyone join?** Yes, as a writer, and they can then read the word list. If the list is confidential, turn that off in share/joining.stet.
- **Does an exception have to match capitals?** No. "Manpower Group" also protects "manpower group", since a missed match does less harm than an altered name.
- **Does an exception hold against every rule, or just the one that was reported?** Every rule, including a longer one that only partly overlaps it.
- **May an editor approve her own proposal?** Yes, since she could add the exception directly.

## Rules that always hold

### Who may see and do what
- A visitor can only join, sign in or reset a password.
- A writer reads the rules and the approved exceptions, checks drafts, and proposes exceptions. She sees her own proposals, and may withdraw one that's still waiting.
- An editor also adds, edits and removes rules, adds and removes exceptions, sees every proposal, approves or declines it, and sees the conflicts between rules. Editors can invite and disable writers.
- An admin is an editor who also gives out roles.

### Checking a draft
- Where rules overlap, the longest matching phrase wins.
- Text inside an approved exception is never altered.
- The corrected copy differs from the draft only at the matches that the writer is shown.

### Privacy
- A draft stays private. It's checked in the writer's browser, and is never sent to the server or stored on her device.
- A proposal carries only the rule, the phrase and the note that she confirmed. No other writer can see it, or tell that it exists. Approval makes just the phrase public.

### The word list
- Only an editor changes the rules or the exceptions.
- A proposed exception changes nobody's results, including its writer's, until an editor approves it.
- Nobody proposes in someone else's name, or rewords a proposal once it's sent.
- A proposal is decided once, by an editor, and is only marked approved if its phrase is then an exception.
- No wording has two rules, and no phrase is an exception twice.
- Editors are shown every rule whose recommended wording would trip another rule.
