# Reviews

## 2027-01-08, at 4217472 (after "Take back a no")

One bug, which needs an edit to the roster. I found none with today's roster, or in taking back a no.

### What I tried

All of this was on the built page, in Chromium.

- About 4,100 random steps over 30 terms, against a separate model written from README.md. They had 409 drafts, 129 of them follow-ups, and 244 nos taken back, among cancels, restores, opt-outs, changes of allowance and reloads. Every stage, button and allowance on Requests matched, and so did each first route's score and length.
- Double clicks and repeated Enter on "Take back", Back while a question is open, two tabs, full storage, unreadable saved text, 25 odd addresses, and a window 360 wide.
- Saving under today's roster, and then building with a member added, removed, marked opted out, given a job, or given other years. A tab that was left open on the old roster lost none of the new tab's work: it said that its own change couldn't be saved.
- A roster of 300, where the four screens that I timed opened within half a second. A term of 1,503 requests opened in 2 s, and took back a no in 0.7 s.

### Bugs

**1. Someone who left a group and came back gets scores that are too low, and that differ between screens.**

Input: in members.csv, give Hugo Delacroix a year away in 2023, and run `stet build`, which passes with no warning. His stints become:

    library 2003-2006; juniper 2008-2013; mill 2014-2022; mill 2024-2026; choir 2016-2022; choir 2024-2026

SPEC.md judges a tie by "the years shared", and README.md scores it "for *y* shared years in a group of *n*". It doesn't say that a member may have only one stint in a group.

| Where | Right answer | What the page did |
|-|-|-|
| Hugo's profile, Odile | 50, for six shared years in a choir of 60 | 34 |
| Hugo's profile, Greta | 79, for 2022, 2024 and 2025 in a bakery of 8 | 72 |
| /groups/mill?who=hugo-delacroix, Greta | The same as on his profile | 56 |
| Groups, Old Mill Bakery | 4 in the network | "5 in the network" |
| Draft Maya → Poppy → Greta → Rafael, record Poppy's yes and Greta's no, and carry on from Poppy | First, Maya → Poppy → Hugo → Odile → Rafael, at 50 | Maya → Poppy → Nell → Walter → Rafael is "Strongest", at 46. Hugo's route isn't offered. |

One test, "nobody has two stints in one group", forbids such a roster. But README.md says just to edit the file and build, and to expect tests to need updating afterward.

### For the owner to decide

README.md names each of these, so I don't count them as bugs. I saw each one happen.

1. **Should correcting someone's years clear the whole term?** Draft Maya → Poppy → Greta → Rafael and call it off, and draft a route for Samir. Then change Poppy's `buttery 2020-2024` to `buttery 2020-2022`, and build. Every request is gone, even Samir's, and the notice says only that they "couldn't be read". Putting the years back brings the term back, but only until the officer's next change. "Changing the roster" doesn't warn of this.
2. **Should removing one member clear it?** Record Greta's no in that chain, and remove Rafael's row. The term is cleared as the page opens, and Maya is offered routes to Greta again. Putting his row back doesn't bring the term back.
3. **Should "Take back" cancel the letter that it was pressed on?** After Greta's no, draft another route to Rafael, or opt Poppy out. Taking back the no then leaves Greta's letter "Canceled", with no Restore, so her yes can't be recorded. The ticket says that it waits again. The page warns only afterward, and the no can't be put back either, so she's open to being asked for Maya again.
4. **Should an answered follow-up block taking back a no?** Carry on from Poppy, record her yes, and call the rest off. Greta's no can't be taken back until Poppy's real yes is canceled, which refunds a favor that she agreed to.
5. **Is the exception to "exactly as they were" acceptable?** With twins that the first release saved, one broken and one under way, a no that's taken straight back turns "Under way" into "Called off".

Two tabs that save in the same millisecond do lose a change, as README.md says, but it took a timer to do that.
